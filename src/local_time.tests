fn shown(text: Str) -> Text? { parse(text).map(moment => show(moment)) }

test "reads local times as machines and spreadsheets write them" {
  expect shown("2027-01-05 07:30:15") == "2027-01-05 07:30:15"
  expect shown("2027-01-05T07:30") == "2027-01-05 07:30:00"
  expect shown("2027-01-05 7:30") == "2027-01-05 07:30:00"
}

test "a time with an offset becomes Korean time" {
  expect shown("2027-01-05T07:30:00+09:00") == "2027-01-05 07:30:00"
  expect shown("2027-01-04T22:30:00Z") == "2027-01-05 07:30:00"
}

test "refuses what isn't a date and a time" {
  expect parse(each("", "2027-01-05", "2027-02-30 07:30", "2027-01-05 25:00", "07:30")) is none
}

test "a month ends at midnight in Korea" {
  expect "{month_of(try parse(each("2026-12-31 23:59:59", "2026-12-31T14:59:59Z")))}" == "2026-12"
  expect "{month_of(try parse(each("2027-01-01 00:00", "2026-12-31T15:00:00Z")))}" == "2027-01"
}
