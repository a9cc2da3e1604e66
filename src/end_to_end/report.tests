// What the report and its CSV list, and what they say couldn't be checked.
import server/scenarios { CommandResult }
import ../main { check, with_tool }
import ./samples { charges_header, one_deposit, one_emptying }

test "a name can't send commands to the terminal" with scenarios {
  with_tool(() => {
    report = check("\u{1b}c,2027-01-05 07:30,\u{1b}[2J,0,20000\n", one_emptying).stdout
    expect report.contains("[2J") and not report.contains("\u{1b}")
  })
}

test "a bin whose name differs between the files doesn't pass for checked" with scenarios {
  with_tool(() => {
    expect check(one_deposit, "a,2027-01-04 06:00,900\na,2027-01-06 06:00,800\n").stdout == """
      Checked 1 deposit in 2 bins: 0 suspect bins, 0 charges to review.
      Too few emptyings in a row could be compared to look for a bias in: A, a

      Not compared with the hauler
      Bin  Loads  Deposits  Why
      A        1         1  no emptying is recorded after them
      a        1         0  no deposits are recorded

      """
  })
}

test "--csv lists the charges for a spreadsheet, which won't run or convert a name" with scenarios {
  with_tool(() => {
    too_few = "Too few emptyings in a row could be compared to look for a bias in:"
    expect check(one_deposit, one_emptying, "--csv")
      == CommandResult { stdout: charges_header, stderr: "{too_few} A\n" }

    deposits = "101동,2027-01-05 07:30,=1+1,0,20000\n101동,2027-01-05 07:40,3-4,20000,19000\n"

    // The writer quotes a whole row if any cell has a sign such as = or -.
    rows = [
      `"2","101동","2027-01-05 07:30:00","'=1+1","0","20000","20000","unusually heavy"`,
      `"3","101동","2027-01-05 07:40:00","'3-4","20000","19000","-1000","reading fell"`,
    ]
    expect check(deposits, one_emptying, "--csv") == CommandResult {
      exit_code: 1,
      stdout: "{charges_header}{rows[0]}\r\n{rows[1]}\r\n",
      stderr: """
        {too_few} 101동, A

        Not compared with the hauler
        Bin    Loads  Deposits  Why
        101동      1         2  no emptying is recorded after them

        """,
    }
  })
}

test "--csv doesn't pass off a bin that couldn't be checked as fine" with scenarios {
  with_tool(() => {
    expect check(one_deposit, "", "--csv").stderr == """
      Too few emptyings in a row could be compared to look for a bias in: A

      Not compared with the hauler
      Bin  Loads  Deposits  Why
      A        1         1  no emptying is recorded after them

      """
  })
}

type Haul = weighed | unweighed | unlogged

test "--csv owns up to just what the text report couldn't check" with scenarios {
  var deposits = "", emptyings = ""
  for day, haul in [each(Haul.all), each(Haul.all), each(Haul.all), Haul.weighed] {
    deposits.add("A,2027-01-0{day + 1} 07:30,c,{day * 20},{day * 20 + 800}\n")
    hauled = if haul == :weighed { "800" } else { "" }
    if haul != :unlogged { emptyings.add("A,2027-01-0{day + 1} 20:00,{hauled}\n") }
  }

  with_tool(() => {
    // The scale is sound, so that's all that comes between the report's first line and its charges.
    // A day's only bag is listed as gone if its emptying isn't logged.
    report = check(deposits, emptyings).stdout
    unchecked = report.cut_text("\nCharges to review").0.cut('\n').1 else ""
    expect check(deposits, emptyings, "--csv").stderr == unchecked.trim_start()
  })
}

// A bin with one deposit on each of four days, and the reason that they're listed with.
table Scale | reason: Str {
  healthy   | ""
  heavy     | "unusually heavy"
  falling   | "reading fell"
  stuck     | "stuck reading"
  creeping  | "creeping empty weight"
  high      | "reads high"
  low       | "reads low"
}

// Returns the readings before and after, and the hauler's weight.
fn day_at(scale: Scale, day: Int) -> (Int, Int, Int) {
  match scale {
    :healthy => (0, 2000, 2000)
    :heavy => (0, 10_000, 10_000)
    :falling => (20, 0, 0)
    :stuck => (70, 70, 900)
    :creeping => (day * 200, day * 200 + 2000, 2000)
    :high => (0, 2501, 2000)
    :low => (0, 1499, 2000)
  }
}

test "both reports list just the charges of each faulty bin, whatever the other bins hold"
    with scenarios {
  scales = [each(Scale.all), each(Scale.all), Scale.healthy, Scale.high]
  var deposits = "", emptyings = "", expected = List<(Int, Int, Str)>()
  for bin in 0..scales.size { emptyings.add("B{bin},2027-01-01 06:00,\n") }

  // The bins' rows are interleaved, as in a real export.
  for day in 0..4 {
    for bin, scale in scales {
      (before, after, hauled) = day_at(scale, day)
      deposits.add("B{bin},2027-01-0{day + 1} 07:30,c,{before},{after}\n")
      emptyings.add("B{bin},2027-01-0{day + 1} 20:00,{hauled}\n")
      if scale != :healthy {
        expected.push((bin, day * scales.size + bin + 2, scale.reason))
      }
    }
  }

  listed = expected.sorted().map(((_, row, reason)) => "{row} {reason}")
  with_tool(() => {
    sheet = check(deposits, emptyings, "--csv")
    expect sheet.exit_code == 1
    expect sheet.stdout.replace("\"", "")
        .lines()[1..]
        .map(line => "{line.cut(',').0} {line.cut_last(',').1 else ""}")
      == listed

    report = check(deposits, emptyings)
    expect report.exit_code == 1
    charges = report.stdout.cut_text("Charges to review\n").1 else ""
    expect charges.lines()[1..]
        .map(line => "{line.trim().cut(' ').0} {line.cut_text(" g  ").1 else ""}")
      == listed
  })
}

test "a hauler's days off don't condemn a scale" with scenarios {
  deposits = """
    A,2026-12-01 08:00:00,p,0,2000
    A,2026-12-02 08:00:00,p,2000,4100
    A,2026-12-03 08:00:00,p,4100,6000
    A,2026-12-04 08:00:00,p,6000,8200

    """
  emptyings = """
    A,2026-12-01 05:00:00,
    A,2026-12-02 05:00:00,0
    A,2026-12-03 05:00:00,0
    A,2026-12-04 05:00:00,0
    A,2026-12-05 05:00:00,8200

    """
  with_tool(() => {
    expect check(deposits, emptyings) == CommandResult {
      stdout: """
        Checked 4 deposits in 1 bin: 0 suspect bins, 0 charges to review.
        Too few emptyings in a row could be compared to look for a bias in: A

        Not compared with the hauler
        Bin  Loads  Deposits  Why
        A        3         3  the hauler gave no weight

        """,
    }
  })
}

test "the report is the same whether a hauler's weight is 0 or blank" with scenarios {
  zero = each("0", "-00")
  var deposits = "", zeros = "", blanks = ""
  for day, is_weighed in [each(true, false), each(true, false), each(true, false), false] {
    deposits.add("A,2027-01-0{day + 1} 07:30,c,0,2000\n")
    zeros.add("A,2027-01-0{day + 1} 20:00,{if is_weighed { "1000" } else { zero }}\n")
    blanks.add("A,2027-01-0{day + 1} 20:00,{if is_weighed { "1000" } else { "" }}\n")
  }

  with_tool(() => { expect check(deposits, zeros) == check(deposits, blanks) })
}
