import cli
import csv
import io
import system
import time { YearMonth }
import unicode
import ./audit
import ./billing
import ./bills { Price }
import ./limits { CreepGrams, Limits, Percent, Several }
import ./records { BadRow, Grams }
import ./report { Listing }
import ./review

const defaults = Limits {}

// Finds food waste bins with faulty scales, and lists the charges that deserve review.
data Options {
  deposits: cli.File,  // CSV with the columns bin, time, card, before_g, after_g
  emptyings: cli.File,  // CSV with the columns bin, time, hauler_g
  csv: Bool,  // print only the charges to review, the bills or the statement, as CSV
  bill: Price?,  // list each card's bill in place of the charges, at this many won a kg
  month: YearMonth?,  // bill only the deposits of this month, such as 2026-12
  card: Text?,  // list this card's statement in place of the bills
  waive: List<Int>,  // bill nothing for the charge in this row of the review list
  heavy_grams: Grams = defaults.heavy_grams,  // a deposit of this much is unusually heavy
  repeat_seconds: Seconds = defaults.repeat_window.seconds(),  // how soon a card's tap may repeat
  creep_grams: CreepGrams = defaults.creep_grams,  // how far an empty weight must creep
  tolerance_percent: Percent = defaults.tolerance_percent,  // a load may be this % off the hauler
  tolerance_grams: Grams = defaults.tolerance_grams,  // or this many grams, if that's more
  run_length: Several = defaults.run_length,  // how many emptyings in a row make a bias
}
  where month is none or bill is not none, "--month needs --bill",
    card is none or bill is not none, "--card needs --bill",
    waive.is_empty() or bill is not none, "--waive needs --bill"

Options is cli.Cli {
  deposits as "DEPOSITS",
  emptyings as "EMPTYINGS",
  bill as "--bill N",
  month as "--month YYYY-MM",
  card as "--card NAME",
  waive as "--waive ROW"
}

type Seconds = Int where it >= 0

fn Options.limits(self) -> Limits {
  Limits {
    heavy_grams: @heavy_grams,
    repeat_window: Duration.from_seconds(@repeat_seconds),
    creep_grams: @creep_grams,
    tolerance_percent: @tolerance_percent,
    tolerance_grams: @tolerance_grams,
    run_length: @run_length,
  }
}

const exit_all_clear: u8 = 0
const exit_needs_review: u8 = 1
const exit_bad_input: u8 = 2
const exit_output_lost: u8 = 3

type BadFile { name: Text, problem: Text }

fn read_records<T: Owned>(
  path: Path,
  name: Str,
  parse: fn(Str) -> T fails BadRow | csv.ParseError,
) -> T {
  parse(io.read_text(path)) catch e {
    problem = match e {
      // Excel on a Korean computer saves plain "CSV" in CP949.
      io.Error { reason: :not_utf8, .. } => "it isn't UTF-8. In Excel, save it as CSV UTF-8"
      io.Error(cause) => "{cause.reason}"
      csv.ParseError(cause) => "line {cause.line}: {cause.kind.message()}"
      BadRow(bad) => "row {bad.row}: {bad.problem}"
    }

    fail BadFile { name, problem }
  }
}

fn audit_files(options: Options) -> audit.Audit {
  claim if succeeds { result.lists_every_fault(options.limits()) }

  deposits = read_records(options.deposits.path(), options.deposits.text(), records.read_deposits)
  emptyings =
    read_records(options.emptyings.path(), options.emptyings.text(), records.read_emptyings)

  // An export that came out empty mustn't pass for a month without faults.
  if deposits.is_empty() {
    fail BadFile { name: options.deposits.text(), problem: "it has no deposits to check" }
  }

  audit.run(deposits, emptyings, options.limits())
}

// These options, as the user gave them, leave no deposit to bill.
type NothingToBill { options: Text }

fn nothing_to_bill(options: Options) -> NothingToBill {
  var given = List<Text>()
  if options.card is some(card) { given.push("--card {card}") }
  if options.month is some(month) { given.push("--month {month}") }
  NothingToBill { options: given.join(" with ") }
}

// Only a charge that's on the review list can be waived.
type NotListed { row: Int }

fn listing_for(outcome: audit.Audit, options: Options) -> Listing {
  proved require outcome.lists_every_fault(options.limits())

  // A waiver is refused just if its row isn't on the review list.
  claim if options.bill is not none {
    (fails NotListed) == any row in options.waive { not review.has_row(outcome.charges, row) }
  }

  // A statement marks just the waived deposits, and charges nothing for them.
  claim if succeeds and result is :statement(shown, _) {
    every item in shown.items { item.honors(Set.of(options.waive)) }
  }

  price = options.bill else return :charges
  if review.first_unlisted(outcome.charges, options.waive) is some(row) { fail NotListed { row } }
  items =
    bills.in_month(billing.itemize(outcome, Set.of(options.waive), options.limits()), options.month)
  if items.is_empty() { fail nothing_to_bill(options) }
  card = options.card else return :bills(bills.for_each_card(items, price), price)
  statement = bills.statement(items, unicode.trim(card), price) else fail nothing_to_bill(options)
  :statement(statement, price)
}

fn main() -> u8 {
  options = cli.read<Options>("scalecheck") catch e { return cli.report(e) }
  outcome = audit_files(options) catch e {
    message = system.unquoted_line("{e.name}: {e.problem}")
    return io.report(exit_bad_input, "scalecheck: {message}")
  }

  listing = listing_for(outcome, options) catch e {
    message = match e {
      NothingToBill(nothing) => "{nothing.options} leaves no deposit to bill"
      NotListed(unlisted) => "--waive: row {unlisted.row} isn't on the review list"
    }

    return io.report(exit_bad_input, "scalecheck: {system.unquoted_line(message)}")
  }

  text = if options.csv {
    report.as_csv(outcome, listing)
  } else {
    report.as_text(outcome, listing)
  }

  io.with_stdout(add => add(text)) catch e {
    return io.report(exit_output_lost, "scalecheck: the report is incomplete: {e}")
  }

  if options.csv {
    caveats = report.caveats(outcome)
    if not caveats.is_empty() { io.print_error(caveats) }
  }

  if outcome.charges.is_empty() { exit_all_clear } else { exit_needs_review }
}
