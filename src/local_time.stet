// Times on the complex's clocks. Korea has no daylight saving, so a local time is kept as the
// Moment at which UTC shows the same date and time.

import time

const korea_offset = 9h

// Reads "2027-01-05 07:30", with optional seconds, or an RFC 3339 time with an offset.
pub fn parse(text: Str) -> Moment? {
  if time.parse(text) is some(moment) { return moment + korea_offset }

  (day, rest) = text.cut(if text.has('T') { 'T' } else { ' ' })
  clock = try rest
  date = try time.Date.parse(day)

  // Excel drops the zero from an hour before ten.
  padding = if clock.find(':') == 1 { "0" } else { "" }
  date.at(try time.TimeOfDay.parse("{padding}{clock}"))
}

pub fn show(moment: Moment) -> Text {
  clock = time.time_of_day(moment)
  parts = [Int(clock.hour), Int(clock.minute), Int(clock.second)].map(part => part.zero_pad(2))
  "{time.date(moment)} {parts.join(":")}"
}

pub fn month_of(moment: Moment) -> time.YearMonth { time.date(moment).year_month() }
