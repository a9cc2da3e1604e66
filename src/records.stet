// The manager's two files, and the records in them.

import csv
import unicode
import ./local_time

// A thousand tonnes. It's far beyond any bin, and keeps sums of weights from overflowing.
pub const max_grams = 1_000_000_000

// A scale whose zero has drifted can read below zero.
pub type Reading = Int where -max_grams <= it <= max_grams
pub type Grams = Int where 0 <= it <= max_grams

// A hauler who writes 0 weighed nothing, as on a day off.
pub type HauledGrams = Int where 1 <= it <= max_grams

// `row` is the number that a spreadsheet shows beside the record. It identifies a deposit, since
// a repeated one may be the same in every other way.
pub data Deposit { row: Size, bin: Text, time: Moment, card: Text, before: Reading, after: Reading }

// `hauled` is none if the hauler didn't weigh the load.
pub data Emptying { row: Size, bin: Text, time: Moment, hauled: HauledGrams? }

pub data BadRow { row: Size, problem: Text }

// How far the reading rose, which is negative if it fell.
pub fn Deposit.grams(self) -> Int { @after - @before }

// The weight that billing starts from. A reading that fell earns no refund.
pub fn Deposit.recorded(self) -> Int { max(@grams(), 0) }

pub fn read_deposits(text: Str) -> List<Deposit> {
  var reader = open_table(text, ["bin", "time", "card", "before_g", "after_g"])
  var deposits = List<Deposit>()
  while reader.next() {
    if is_blank_row(reader) { continue }
    deposits.push(Deposit {
      row: reader.row_number,
      bin: name_cell(reader, "bin"),
      time: time_cell(reader),
      card: name_cell(reader, "card"),
      before: reading_cell(reader, "before_g"),
      after: reading_cell(reader, "after_g"),
    })
  }

  deposits
}

pub fn read_emptyings(text: Str) -> List<Emptying> {
  var reader = open_table(text, ["bin", "time", "hauler_g"])
  var emptyings = List<Emptying>(), rows = Map<(Text, Moment), Size>()
  while reader.next() {
    if is_blank_row(reader) { continue }
    emptying = Emptying {
      row: reader.row_number,
      bin: name_cell(reader, "bin"),
      time: time_cell(reader),
      hauled: hauled_cell(reader),
    }

    // Nothing says which of the two weights to believe.
    if rows.get((emptying.bin, emptying.time)) is some(earlier) {
      fail bad_row(reader, "row {earlier} already empties this bin at this time")
    }

    rows[(emptying.bin, emptying.time)] = emptying.row
    emptyings.push(emptying)
  }

  emptyings
}

fn open_table(text: Str, columns: [Str]) -> csv.Reader {
  var reader = csv.named_reader(text, ',')
  reader.rename_columns(name => unicode.trim(name).lower_ascii())
  for column in columns {
    if not reader.names.any(name => name == column) {
      fail BadRow { row: 1, problem: "no column is named {column} (needs {columns.join(", ")})" }
    }
  }

  reader
}

// A spreadsheet saves a row that was cleared as a line of commas.
fn is_blank_row(reader: csv.Reader) -> Bool {
  reader.row.all(text => unicode.trim(text).is_empty())
}

fn bad_row(reader: csv.Reader, problem: Str) -> BadRow {
  BadRow { row: reader.row_number, problem }
}

fn cell(reader: csv.Reader, column: Str) -> Text {
  text = reader.get(column) else panic("open_table found every column")
  unicode.trim(text)
}

fn name_cell(reader: csv.Reader, column: Str) -> Text {
  name = cell(reader, column)
  if name.is_empty() { fail bad_row(reader, "{column} is blank") }
  name
}

fn time_cell(reader: csv.Reader) -> Moment {
  local_time.parse(cell(reader, "time"))
    else fail bad_row(reader, "time must look like 2027-01-05 07:30 or 2027-01-05 07:30:15")
}

fn reading_cell(reader: csv.Reader, column: Str) -> Reading {
  grams = cell(reader, column).to_int()
    else fail bad_row(reader, "{column} must be a whole number of grams, such as 1250")
  Reading.of(grams) else fail bad_row(reader, "{column} is beyond {max_grams.with_commas()} g")
}

fn hauled_cell(reader: csv.Reader) -> HauledGrams? {
  if cell(reader, "hauler_g").is_empty() { return none }
  grams = reading_cell(reader, "hauler_g")
  if grams < 0 { fail bad_row(reader, "hauler_g is below zero") }
  HauledGrams.of(grams)
}
