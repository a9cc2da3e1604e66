// Words an audit for the manager.

import csv
import printf
import unicode
import ./audit { Audit, BinAudit }
import ./billing { Item }
import ./bills { Bill, Price, Statement }
import ./findings { Bias, Finding, Reason }
import ./local_time
import ./review { Charge }

// What a report ends with, and all that its CSV has.
pub type Listing = charges | bills(List<Bill>, Price) | statement(Statement, Price)

pub fn as_text(audit: Audit, listing: Listing) -> Text {
  var sections: List<Text> = [summary(audit)]
  if audit.bins.any(bin => bin.findings.size > 0) {
    sections.push(faults_section("Suspect bins and periods", audit, bin => bin.findings))
  }

  sections += caveat_sections(audit)
  match listing {
    :charges => if audit.charges.size > 0 { sections.push(charges_section(audit.charges)) }
    :bills(all, price) => sections.push(bills_section(all) + total_line(all, price))
    :statement(one, price) => sections.push(statement_section(one) + total_line([one.bill], price))
  }

  sections.join("\n")
}

// The listing alone, for a spreadsheet.
pub fn as_csv(audit: Audit, listing: Listing) -> Text {
  sheet = match listing {
    :charges => charges_sheet(audit.charges)
    :bills(all, _) => bills_sheet(all)
    :statement(one, _) => statement_sheet(one)
  }

  // Without this mark, Excel garbles Korean names.
  "\u{feff}{sheet}"
}

fn charges_sheet(charges: [Charge]) -> Text {
  var sheet = csv.Writer.for_people(',', [:general, :words, :general, :words])
  sheet.write_row(["row", "bin", "time", "card", "before_g", "after_g", "charged_g", "why"])
  for charge in charges {
    deposit = charge.deposit
    sheet.write_row([
      "{deposit.row}",
      deposit.bin,
      local_time.show(deposit.time),
      deposit.card,
      "{deposit.before}",
      "{deposit.after}",
      "{deposit.grams()}",
      why(charge.reasons),
    ])
  }

  sheet.take_text()
}

fn bills_sheet(all: [Bill]) -> Text {
  var sheet = csv.Writer.for_people(',', [:words])
  sheet.write_row(["card", "deposits", "to_review", "recorded_g", "taken_off_g", "billed_g", "won"])
  for bill in all {
    sheet.write_row([
      bill.card,
      "{bill.deposits}",
      "{bill.to_review}",
      "{bill.recorded}",
      "{bill.taken_off()}",
      "{bill.billed}",
      "{bill.won}",
    ])
  }

  sheet.take_text()
}

fn statement_sheet(statement: Statement) -> Text {
  var sheet = csv.Writer.for_people(',', [:general, :words])
  sheet.write_row(["row", "bin", "time", "recorded_g", "billed_g", "why"])
  for item in statement.items {
    deposit = item.deposit
    sheet.write_row([
      "{deposit.row}",
      deposit.bin,
      local_time.show(deposit.time),
      "{deposit.recorded()}",
      "{item.billed}",
      why_billed(item),
    ])
  }

  sheet.take_text()
}

// What was held back or couldn't be compared, which a spreadsheet has no place for.
pub fn caveats(audit: Audit) -> Text {
  ([bias_warning(audit)] + caveat_sections(audit)).join("\n").trim()
}

fn caveat_sections(audit: Audit) -> List<Text> {
  var sections = List<Text>()
  if audit.bins.any(bin => bin.held_back.size > 0) {
    sections.push(faults_section("Held back by a heavy deposit", audit, bin => bin.held_back))
  }

  if audit.bins.any(bin => bin.coverage.skipped.size > 0) { sections.push(skipped_section(audit)) }
  sections
}

fn summary(audit: Audit) -> Text {
  deposits = audit.bins.sum(bin => bin.loads.sum(load => load.deposits.size)).with_noun("deposit")
  suspects = audit.bins.count(bin => bin.findings.size > 0).with_noun("suspect bin")
  charges = audit.charges.size.with_noun("charge")
  bins = audit.bins.size.with_noun("bin")
  "Checked {deposits} in {bins}: {suspects}, {charges} to review.\n{bias_warning(audit)}"
}

fn bias_warning(audit: Audit) -> Text {
  untested = audit.bins.filter(bin => not bin.coverage.could_show_bias).map(bin => bin.name)
  if untested.is_empty() { return "" }

  names = printf.replace_control_chars(untested.join(", "))
  "Too few emptyings in a row could be compared to look for a bias in: {names}\n"
}

fn faults_section(title: Str, audit: Audit, faults_of: fn(BinAudit) -> [Finding]) -> Text {
  var rows: List<List<Text>> = [["Bin", "From", "To", "Fault", "Evidence"]]
  for bin in audit.bins {
    for finding in faults_of(bin) {
      rows.push([
        bin.name,
        local_time.show(finding.start()),
        local_time.show(finding.end()),
        finding.reason().label,
        evidence(finding),
      ])
    }
  }

  "{title}\n{unicode.format_table(rows, [])}"
}

fn evidence(finding: Finding) -> Text {
  count = finding.deposits.size
  charged = finding.deposits.sum(deposit => deposit.grams())
  match finding.fault {
    :repeated => "{count.with_noun("repeat")} charged {grams(charged)} again"
    :stuck => "{count.with_noun("deposit")} in a row on a frozen reading, charged {grams(charged)}"
    :creep(from, to) => "the empty bin went from {grams(from)} to {grams(to)}"
    :bias(bias) => bias_evidence(bias)
  }
}

fn bias_evidence(bias: Bias) -> Text {
  totals = "{bias.emptyings} emptyings charged {grams(bias.charged)}, hauled {grams(bias.hauled)}"
  percent = (bias.charged - bias.hauled).mul_div(100, bias.hauled, :half_even)
    else panic("a hauler's weight is above zero")
  "{totals} ({if percent > 0 { "+" } else { "" }}{percent}%)"
}

fn skipped_section(audit: Audit) -> Text {
  var rows: List<List<Text>> = [["Bin", "Loads", "Deposits", "Why"]]
  for bin in audit.bins {
    for skipped in bin.coverage.skipped {
      rows.push([bin.name, "{skipped.loads}", "{skipped.deposits}", skipped.gap.label])
    }
  }

  "Not compared with the hauler\n{unicode.format_table(rows, [:left, :right, :right])}"
}

fn charges_section(charges: [Charge]) -> Text {
  var rows: List<List<Text>> = [["Row", "Bin", "Time", "Card", "Weight", "Why"]]
  for charge in charges {
    deposit = charge.deposit
    rows.push([
      "{deposit.row}",
      deposit.bin,
      local_time.show(deposit.time),
      deposit.card,
      grams(deposit.grams()),
      why(charge.reasons),
    ])
  }

  "Charges to review\n{unicode.format_table(rows, [:right, :left, :left, :left, :right])}"
}

fn bills_section(all: [Bill]) -> Text {
  var rows: List<List<Text>> = [
    ["Card", "Deposits", "To review", "Recorded", "Taken off", "Billed", "Won"],
  ]
  for bill in all {
    rows.push([
      bill.card,
      "{bill.deposits}",
      "{bill.to_review}",
      grams(bill.recorded),
      grams(bill.taken_off()),
      grams(bill.billed),
      bill.won.with_commas(),
    ])
  }

  "Bills\n{unicode.format_table(rows, [:left, :right, :right, :right, :right, :right, :right])}"
}

fn statement_section(statement: Statement) -> Text {
  var rows: List<List<Text>> = [["Row", "Bin", "Time", "Recorded", "Billed", "Why"]]
  for item in statement.items {
    deposit = item.deposit
    rows.push([
      "{deposit.row}",
      deposit.bin,
      local_time.show(deposit.time),
      grams(deposit.recorded()),
      grams(item.billed),
      why_billed(item),
    ])
  }

  card = printf.replace_control_chars(statement.bill.card)
  "Statement for {card}\n{unicode.format_table(rows, [:right, :left, :left, :right, :right])}"
}

fn total_line(all: [Bill], price: Price) -> Text {
  billed = grams(all.sum(bill => bill.billed))
  recorded = grams(all.sum(bill => bill.recorded))
  won = all.sum(bill => bill.won).with_commas()
  "Total: {billed} billed of {recorded} recorded, {won} won at {price.with_commas()} won a kg.\n"
}

fn why(reasons: [Reason]) -> Text { reasons.map(reason => reason.label).join("; ") }

// A waived deposit is on the review list, so it has a reason for "waived" to follow.
fn why_billed(item: Item) -> Text {
  if item.is_waived { "{why(item.reasons)}; waived" } else { why(item.reasons) }
}

fn grams(weight: Int) -> Text { "{weight.with_commas()} g" }
