const deposits_header = "bin,time,card,before_g,after_g\n"
const emptyings_header = "bin,time,hauler_g\n"

fn at(text: Str) -> Moment { local_time.parse(text) else panic("that's a time") }

fn deposit_problem(row: Str) -> Text {
  _ = read_deposits(deposits_header + row) catch BadRow(e) { return "{e.row}: {e.problem}" }
  "accepted"
}

test "finds columns by name in a file that a spreadsheet saved" {
  text = "\u{feff}Card, Bin ,note,after_g,before_g,time\r\n,,,,,\r\n\r\n"
    + "1203호, 101동 ,\"a, b\",750,-20,2027-01-05 7:30\r\n"
  time = at("2027-01-05 07:30")
  expect read_deposits(text)
    == [Deposit { row: 4, bin: "101동", time, card: "1203호", before: -20, after: 750 }]
}

test "a name is the same with any kind of space around it" {
  space = each(" ", "\u{a0}", "\u{3000}")
  deposits = read_deposits(
    "bin{space},time,card,before_g,after_g\n101동{space},2027-01-05 07:30,{space}c,0,1\n{space},,,,\n"
  )
  expect deposits.map(deposit => (deposit.bin, deposit.card)) == [("101동", "c")]
}

test "weights are read to the gram" (before: Reading, after: Reading) {
  deposits = read_deposits("{deposits_header}A,2027-01-05 07:30,c,{before},{after}")
  expect deposits.map(deposit => deposit.grams()) == [after - before]
}

test "a weight that isn't whole grams is refused, not rounded" {
  weight = each("1.5", "1.250", "1e3", "\"1,250\"", "2kg", "")
  expect deposit_problem("A,2027-01-05 07:30,c,0,{weight}")
    == "2: after_g must be a whole number of grams, such as 1250"
}

test "a bad deposit says where and why" {
  expect deposit_problem("A,2027-01-05 07:30, ,0,1") == "2: card is blank"
  expect deposit_problem("A,2027-01-05 07:30,c,1000000001,1")
    == "2: before_g is beyond 1,000,000,000 g"
  expect deposit_problem("\nA,2027-01-05,c,0,1").starts_with("3: time must look like")
  expect read_deposits(emptyings_header) fails BadRow { row: 1, .. }
  expect read_deposits(deposits_header + "A,2027-01-05 07:30,c,0") fails csv.ParseError { .. }
}

test "the hauler's weight may be blank, which 0 is too, but not negative" {
  emptyings = read_emptyings(
    emptyings_header + "A,2027-01-05 06:00,\nB,2027-01-05 06:00,0\nC,2027-01-05 06:00,1"
  )
  expect emptyings.map(emptying => emptying.hauled) == [none, none, 1]
  expect read_emptyings(emptyings_header + "A,2027-01-05 06:00,-1") fails BadRow { row: 2, .. }
}

test "a bin can't be emptied twice at one time" {
  text = emptyings_header + "A,2027-01-05 06:00,100\nA,2027-01-05 06:00:00,200"
  expect read_emptyings(text) fails BadRow {
    row: 3,
    problem: "row 2 already empties this bin at this time",
  }
}

type Line = deposit | blank | cleared | deposit_with_a_long_note

// The review list knows a deposit by its row, so two with one number would be listed as one.
test "each deposit has the row that a spreadsheet shows, and none is lost" (lines: List<Line>) {
  ending = each("\n", "\r\n")
  var text = "bin,time,card,before_g,after_g,note{ending}", rows = List<Int>()
  for number, line in lines {
    text.add(match line {
      :deposit => "A,2027-01-05 07:30,c,0,1,"
      :blank => ""
      :cleared => ",,,,,"
      :deposit_with_a_long_note => "A,2027-01-05 07:30,c,0,1,\"two{ending}lines\""
    })

    text.add(ending)
    if line is :deposit | :deposit_with_a_long_note { rows.push(number + 2) }
  }

  expect read_deposits(text).map(deposit => Int(deposit.row)) == rows
}
