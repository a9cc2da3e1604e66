// These tests run the real main on a simulated machine.
import server/scenarios { CommandResult, run_command, write_file }
import ./end_to_end/samples {
  bills_header, charges_header, held_back_deposits, held_back_emptyings, one_deposit, one_emptying,
  sound_deposits, sound_emptyings,
}

const deposits_header = "bin,time,card,before_g,after_g\n"
const emptyings_header = "bin,time,hauler_g\n"

pub fn with_tool(scene: fn()) { scenarios.run(main, autostart: false, scene) }

pub fn check(deposits: Str, emptyings: Str, options: Str = "") -> CommandResult {
  write_file("d.csv", deposits_header + deposits)
  write_file("e.csv", emptyings_header + emptyings)
  run_command("d.csv e.csv {options}")
}

pub fn refusal(message: Str) -> CommandResult {
  CommandResult { exit_code: 2, stderr: "scalecheck: {message}\n" }
}

// Expects no report, and a message that names what's at fault.
pub fn expect_refusal(options: Str, culprit: Str) {
  outcome = check(sound_deposits, sound_emptyings, options)
  expect outcome.exit_code == 2 and outcome.stdout == ""
  expect outcome.stderr.cut('\n').0.contains(culprit)
}

// Returns the lines of `--bill 130 --csv` after its header, for files with something to review.
pub fn sheet_of_bills(deposits: Str, emptyings: Str) -> Text {
  sheet = check(deposits, emptyings, "--bill 130 --csv")
  expect sheet.exit_code == 1
  expect sheet.stdout.starts_with(bills_header)
  sheet.stdout.trim_prefix(bills_header).replace("\r\n", "\n")
}

test "sound records give one line, and exit with 0" with scenarios {
  with_tool(() => {
    days = [1, 2, 3]
    deposits = days.map(day => "A,2027-01-0{day} 07:30,1203,0,800\n").join("")
    emptyings = days.map(day => "A,2027-01-0{day} 20:00,790\n").join("")
    expect check(deposits, emptyings) == CommandResult {
      stdout: "Checked 3 deposits in 1 bin: 0 suspect bins, 0 charges to review.\n",
    }
  })
}

test "a fault is reported with its period and its charges, and exits with 1" with scenarios {
  with_tool(() => {
    expect check(one_deposit + "A,2027-01-05 07:30:02,1203,0,800\n", one_emptying)
      == CommandResult {
        exit_code: 1,
        stdout: """
          Checked 2 deposits in 1 bin: 1 suspect bin, 1 charge to review.
          Too few emptyings in a row could be compared to look for a bias in: A

          Suspect bins and periods
          Bin  From                 To                   Fault             Evidence
          A    2027-01-05 07:30:02  2027-01-05 07:30:02  repeated deposit  1 repeat charged 800 g again

          Charges to review
          Row  Bin  Time                 Card  Weight  Why
            3  A    2027-01-05 07:30:02  1203   800 g  repeated deposit

          """,
      }
  })
}

test "options move the limits for repeats and heavy deposits" with scenarios {
  with_tool(() => {
    deposits = one_deposit + "A,2027-01-05 07:32,1203,800,1600\n"
    emptyings = "A,2027-01-06 06:00,1600\n"
    expect check(deposits, emptyings).exit_code == 0
    expect check(deposits, emptyings, "--repeat-seconds 120").stdout.contains("repeated deposit")
    expect check(deposits, emptyings, "--heavy-grams 800").stdout.contains("0 suspect bins, 2 ch")
    expect check(deposits, emptyings, "--heavy-grams -1").exit_code == 2
  })
}

test "bad input prints no report, and says where it is" with scenarios {
  with_tool(() => {
    expect check(one_deposit, "A,2027-01-06 06:00,0.8\n")
      == refusal("e.csv: row 2: hauler_g must be a whole number of grams, such as 1250")
    expect check("", one_emptying) == refusal("d.csv: it has no deposits to check")
    expect check("A,\"x\n", one_emptying).stderr.starts_with("scalecheck: d.csv: line 2: ")
    expect run_command("none.csv e.csv") == refusal("none.csv: no such file or folder")

    write_file("d.csv", [0xb5, 0xbf])
    expect run_command("d.csv e.csv")
      == refusal("d.csv: it isn't UTF-8. In Excel, save it as CSV UTF-8")
  })
}

test "a name can't send commands to the terminal" with scenarios {
  with_tool(() => {
    report = check("\u{1b}c,2027-01-05 07:30,\u{1b}[2J,0,20000\n", one_emptying).stdout
    expect report.contains("[2J") and not report.contains("\u{1b}")
  })
}

test "--creep-grams moves the limit for a creeping empty weight" with scenarios {
  with_tool(() => {
    days = [1, 2, 3, 4]
    deposits = days.map(day => "A,2027-01-0{day} 07:30,1203,{day * 100},900\n").join("")
    emptyings = days.map(day => "A,2027-01-0{day} 06:00,\n").join("")
    expect check(deposits, emptyings).exit_code == 0
    expect check(deposits, emptyings, "--creep-grams 300").stdout.contains(
      "2027-01-01 07:30:00  2027-01-04 07:30:00  creeping empty weight  "
        + "the empty bin went from 100 g to 400 g\n"
    )
  })
}

test "a bias is reported with its totals, and options move its limits" with scenarios {
  with_tool(() => {
    days = [1, 2, 3]
    deposits = days.map(day => "A,2027-01-0{day} 07:30,1203,0,8800\n").join("")
    emptyings = days.map(day => "A,2027-01-0{day} 20:00,8000\n").join("")
    expect check(deposits, emptyings).stdout.contains(
      "2027-01-01 07:30:00  2027-01-03 07:30:00  reads high  "
        + "3 emptyings charged 26,400 g, hauled 24,000 g (+10%)\n"
    )
    expect check(deposits, emptyings.replace("8000", "1")).stdout
      .contains("hauled 3 g (+879900%)\n")
    expect check(deposits, emptyings, "--tolerance-percent 10").exit_code == 0
    expect check(deposits, emptyings, "--tolerance-grams 800").exit_code == 0
    expect check(deposits, emptyings, "--run-length 4").exit_code == 0
    expect check(deposits, emptyings, "--run-length 2").exit_code == 2
  })
}

test "a bin whose name differs between the files doesn't pass for checked" with scenarios {
  with_tool(() => {
    expect check(one_deposit, "a,2027-01-04 06:00,900\na,2027-01-06 06:00,800\n").stdout == """
      Checked 1 deposit in 2 bins: 0 suspect bins, 0 charges to review.
      Too few emptyings in a row could be compared to look for a bias in: A, a

      Not compared with the hauler
      Bin  Loads  Deposits  Why
      A        1         1  no emptying is recorded after them
      a        1         0  no deposits are recorded

      """
  })
}

test "--csv lists the charges for a spreadsheet, which won't run or convert a name" with scenarios {
  with_tool(() => {
    too_few = "Too few emptyings in a row could be compared to look for a bias in:"
    expect check(one_deposit, one_emptying, "--csv")
      == CommandResult { stdout: charges_header, stderr: "{too_few} A\n" }

    deposits = "101동,2027-01-05 07:30,=1+1,0,20000\n101동,2027-01-05 07:40,3-4,20000,19000\n"

    // The writer quotes a whole row if any cell has a sign such as = or -.
    rows = [
      `"2","101동","2027-01-05 07:30:00","'=1+1","0","20000","20000","unusually heavy"`,
      `"3","101동","2027-01-05 07:40:00","'3-4","20000","19000","-1000","reading fell"`,
    ]
    expect check(deposits, one_emptying, "--csv") == CommandResult {
      exit_code: 1,
      stdout: "{charges_header}{rows[0]}\r\n{rows[1]}\r\n",
      stderr: """
        {too_few} 101동, A

        Not compared with the hauler
        Bin    Loads  Deposits  Why
        101동      1         2  no emptying is recorded after them

        """,
    }
  })
}

test "--csv doesn't pass off a bin that couldn't be checked as fine" with scenarios {
  with_tool(() => {
    expect check(one_deposit, "", "--csv").stderr == """
      Too few emptyings in a row could be compared to look for a bias in: A

      Not compared with the hauler
      Bin  Loads  Deposits  Why
      A        1         1  no emptying is recorded after them

      """
  })
}

type Haul = weighed | unweighed | unlogged

test "--csv owns up to just what the text report couldn't check" with scenarios {
  var deposits = "", emptyings = ""
  for day, haul in [each(Haul.all), each(Haul.all), each(Haul.all), Haul.weighed] {
    deposits.add("A,2027-01-0{day + 1} 07:30,c,{day * 20},{day * 20 + 800}\n")
    hauled = if haul == :weighed { "800" } else { "" }
    if haul != :unlogged { emptyings.add("A,2027-01-0{day + 1} 20:00,{hauled}\n") }
  }

  with_tool(() => {
    // The scale is sound, so that's all that comes between the report's first line and its charges.
    // A day's only bag is listed as gone if its emptying isn't logged.
    report = check(deposits, emptyings).stdout
    unchecked = report.cut_text("\nCharges to review").0.cut('\n').1 else ""
    expect check(deposits, emptyings, "--csv").stderr == unchecked.trim_start()
  })
}

// A bin with one deposit on each of four days, and the reason that they're listed with.
table Scale | reason: Str {
  healthy   | ""
  heavy     | "unusually heavy"
  falling   | "reading fell"
  stuck     | "stuck reading"
  creeping  | "creeping empty weight"
  high      | "reads high"
  low       | "reads low"
}

// Returns the readings before and after, and the hauler's weight.
fn day_at(scale: Scale, day: Int) -> (Int, Int, Int) {
  match scale {
    :healthy => (0, 2000, 2000)
    :heavy => (0, 10_000, 10_000)
    :falling => (20, 0, 0)
    :stuck => (70, 70, 900)
    :creeping => (day * 200, day * 200 + 2000, 2000)
    :high => (0, 2501, 2000)
    :low => (0, 1499, 2000)
  }
}

test "both reports list just the charges of each faulty bin, whatever the other bins hold"
    with scenarios {
  scales = [each(Scale.all), each(Scale.all), Scale.healthy, Scale.high]
  var deposits = "", emptyings = "", expected = List<(Int, Int, Str)>()
  for bin in 0..scales.size { emptyings.add("B{bin},2027-01-01 06:00,\n") }

  // The bins' rows are interleaved, as in a real export.
  for day in 0..4 {
    for bin, scale in scales {
      (before, after, hauled) = day_at(scale, day)
      deposits.add("B{bin},2027-01-0{day + 1} 07:30,c,{before},{after}\n")
      emptyings.add("B{bin},2027-01-0{day + 1} 20:00,{hauled}\n")
      if scale != :healthy {
        expected.push((bin, day * scales.size + bin + 2, scale.reason))
      }
    }
  }

  listed = expected.sorted().map(((_, row, reason)) => "{row} {reason}")
  with_tool(() => {
    sheet = check(deposits, emptyings, "--csv")
    expect sheet.exit_code == 1
    expect sheet.stdout.replace("\"", "")
        .lines()[1..]
        .map(line => "{line.cut(',').0} {line.cut_last(',').1 else ""}")
      == listed

    report = check(deposits, emptyings)
    expect report.exit_code == 1
    charges = report.stdout.cut_text("Charges to review\n").1 else ""
    expect charges.lines()[1..]
        .map(line => "{line.trim().cut(' ').0} {line.cut_text(" g  ").1 else ""}")
      == listed
  })
}

test "a heavy deposit that's hauled with its own load doesn't hide a large creep" with scenarios {
  deposits = """
    A,2026-12-01 08:00:00,p,0,1000
    A,2026-12-01 09:00:00,q,1000,3000
    A,2026-12-02 08:00:00,p,600,1600
    A,2026-12-02 09:00:00,q,1600,3600
    A,2026-12-03 08:00:00,p,1200,2200
    A,2026-12-03 09:00:00,q,2200,14200
    A,2026-12-04 08:00:00,p,1800,2800
    A,2026-12-04 09:00:00,q,2800,4800
    A,2026-12-05 08:00:00,p,2400,3400
    A,2026-12-05 09:00:00,q,3400,5400

    """
  emptyings = """
    A,2026-12-01 05:00:00,
    A,2026-12-02 05:00:00,3000
    A,2026-12-03 05:00:00,3000
    A,2026-12-04 05:00:00,13000
    A,2026-12-05 05:00:00,3000
    A,2026-12-06 05:00:00,3000

    """
  with_tool(() => {
    expect check(deposits, emptyings) == CommandResult {
      exit_code: 1,
      stdout: """
        Checked 10 deposits in 1 bin: 1 suspect bin, 10 charges to review.

        Suspect bins and periods
        Bin  From                 To                   Fault                  Evidence
        A    2026-12-01 08:00:00  2026-12-05 09:00:00  creeping empty weight  the empty bin went from 0 g to 2,400 g

        Charges to review
        Row  Bin  Time                 Card    Weight  Why
          2  A    2026-12-01 08:00:00  p      1,000 g  creeping empty weight
          3  A    2026-12-01 09:00:00  q      2,000 g  creeping empty weight
          4  A    2026-12-02 08:00:00  p      1,000 g  creeping empty weight
          5  A    2026-12-02 09:00:00  q      2,000 g  creeping empty weight
          6  A    2026-12-03 08:00:00  p      1,000 g  creeping empty weight
          7  A    2026-12-03 09:00:00  q     12,000 g  creeping empty weight; unusually heavy
          8  A    2026-12-04 08:00:00  p      1,000 g  creeping empty weight
          9  A    2026-12-04 09:00:00  q      2,000 g  creeping empty weight
         10  A    2026-12-05 08:00:00  p      1,000 g  creeping empty weight
         11  A    2026-12-05 09:00:00  q      2,000 g  creeping empty weight

        """,
    }
  })
}

test "a bias that a heavy deposit holds back is shown, and makes no suspect" with scenarios {
  emptyings = "A,2026-12-01 05:00:00,\n{held_back_emptyings}"
  with_tool(() => {
    expect check(held_back_deposits, emptyings) == CommandResult {
      exit_code: 1,
      stdout: """
        Checked 10 deposits in 1 bin: 0 suspect bins, 1 charge to review.

        Held back by a heavy deposit
        Bin  From                 To                   Fault       Evidence
        A    2026-12-01 08:00:00  2026-12-05 09:00:00  reads high  5 emptyings charged 42,900 g, hauled 33,000 g (+30%)

        Charges to review
        Row  Bin  Time                 Card    Weight  Why
          7  A    2026-12-03 09:00:00  q     13,000 g  unusually heavy

        """,
    }

    expect check(held_back_deposits, emptyings, "--csv") == CommandResult {
      exit_code: 1,
      stdout: charges_header + "7,A,2026-12-03 09:00:00,q,3900,16900,13000,unusually heavy\r\n",
      stderr: """
        Held back by a heavy deposit
        Bin  From                 To                   Fault       Evidence
        A    2026-12-01 08:00:00  2026-12-05 09:00:00  reads high  5 emptyings charged 42,900 g, hauled 33,000 g (+30%)

        """,
    }
  })
}

test "what's held back comes after the suspects, and before what wasn't compared" with scenarios {
  deposits = """
    A,2026-12-01 08:00:00,p,0,1000
    A,2026-12-01 09:00:00,q,1000,3000
    A,2026-12-02 08:00:00,p,200,1300
    A,2026-12-02 09:00:00,q,1300,3400
    A,2026-12-03 08:00:00,p,400,3600
    A,2026-12-03 09:00:00,q,3600,15600
    A,2026-12-04 08:00:00,p,12400,13700
    A,2026-12-04 09:00:00,q,13700,16000
    B,2026-12-01 08:00:00,p,0,3000
    B,2026-12-02 08:00:00,p,0,3600
    B,2026-12-03 08:00:00,p,0,4500
    B,2026-12-04 08:00:00,p,0,1700

    """
  emptyings = """
    A,2026-12-01 05:00:00,
    A,2026-12-02 05:00:00,3000
    A,2026-12-03 05:00:00,3200
    A,2026-12-04 05:00:00,3200
    A,2026-12-05 05:00:00,15600
    B,2026-12-01 05:00:00,
    B,2026-12-02 05:00:00,2000
    B,2026-12-03 05:00:00,2400
    B,2026-12-04 05:00:00,3000
    B,2026-12-05 05:00:00,

    """
  with_tool(() => {
    expect check(deposits, emptyings) == CommandResult {
      exit_code: 1,
      stdout: """
        Checked 12 deposits in 2 bins: 1 suspect bin, 4 charges to review.

        Suspect bins and periods
        Bin  From                 To                   Fault       Evidence
        B    2026-12-01 08:00:00  2026-12-03 08:00:00  reads high  3 emptyings charged 11,100 g, hauled 7,400 g (+50%)

        Held back by a heavy deposit
        Bin  From                 To                   Fault                  Evidence
        A    2026-12-01 08:00:00  2026-12-04 09:00:00  creeping empty weight  the empty bin went from 0 g to 12,400 g

        Not compared with the hauler
        Bin  Loads  Deposits  Why
        B        1         1  the hauler gave no weight

        Charges to review
        Row  Bin  Time                 Card    Weight  Why
          7  A    2026-12-03 09:00:00  q     12,000 g  unusually heavy
         10  B    2026-12-01 08:00:00  p      3,000 g  reads high
         11  B    2026-12-02 08:00:00  p      3,600 g  reads high
         12  B    2026-12-03 08:00:00  p      4,500 g  reads high

        """,
    }

    expect check(deposits, emptyings, "--csv").stderr == """
      Held back by a heavy deposit
      Bin  From                 To                   Fault                  Evidence
      A    2026-12-01 08:00:00  2026-12-04 09:00:00  creeping empty weight  the empty bin went from 0 g to 12,400 g

      Not compared with the hauler
      Bin  Loads  Deposits  Why
      B        1         1  the hauler gave no weight

      """
  })
}

test "a lean is listed whether or not it's heavy, and makes no suspect" with scenarios {
  deposits = """
    A,2026-12-01 08:00:00,c1,0,9000
    A,2026-12-01 08:30:00,c2,9000,17000
    A,2026-12-01 09:00:00,c3,17000,26000
    A,2026-12-01 09:30:00,c4,17000,18500
    A,2026-12-01 10:00:00,c5,18500,30500
    A,2026-12-01 10:30:00,c6,19300,20000

    """
  emptyings = """
    A,2026-12-01 05:00:00,
    A,2026-12-02 05:00:00,20000

    """
  with_tool(() => {
    expect check(deposits, emptyings) == CommandResult {
      exit_code: 1,
      stdout: """
        Checked 6 deposits in 1 bin: 0 suspect bins, 2 charges to review.
        Too few emptyings in a row could be compared to look for a bias in: A

        Charges to review
        Row  Bin  Time                 Card    Weight  Why
          4  A    2026-12-01 09:00:00  c3     9,000 g  weight gone
          6  A    2026-12-01 10:00:00  c5    12,000 g  unusually heavy; weight gone

        """,
    }
  })
}

test "weight has gone only within its limits, and not beside a repeat" with scenarios {
  deposits = """
    A,2026-12-01 08:00:00,c1,0,4000
    A,2026-12-01 08:30:00,c2,3500,6000
    A,2026-12-01 09:00:00,c3,5499,7000
    A,2026-12-01 09:30:00,c4,7000,8000
    A,2026-12-01 10:00:00,c5,6981,7600
    A,2026-12-01 10:30:00,c6,7600,8700
    A,2026-12-01 11:00:00,c7,7580,8200
    A,2026-12-01 11:30:00,c8,8200,9400
    A,2026-12-01 12:00:00,c9,8200,9400
    A,2026-12-01 12:30:00,c10,9400,10200
    A,2026-12-01 13:00:00,c11,9400,11000

    """
  emptyings = """
    A,2026-12-01 05:00:00,
    A,2026-12-02 05:00:00,11000

    """
  with_tool(() => {
    expect check(deposits, emptyings) == CommandResult {
      exit_code: 1,
      stdout: """
        Checked 11 deposits in 1 bin: 1 suspect bin, 4 charges to review.
        Too few emptyings in a row could be compared to look for a bias in: A

        Suspect bins and periods
        Bin  From                 To                   Fault             Evidence
        A    2026-12-01 12:00:00  2026-12-01 13:00:00  repeated deposit  2 repeats charged 2,800 g again

        Charges to review
        Row  Bin  Time                 Card   Weight  Why
          3  A    2026-12-01 08:30:00  c2    2,500 g  weight gone
          5  A    2026-12-01 09:30:00  c4    1,000 g  weight gone
         10  A    2026-12-01 12:00:00  c9    1,200 g  repeated deposit
         12  A    2026-12-01 13:00:00  c11   1,600 g  repeated deposit

        """,
    }
  })
}

test "a hauler's days off don't condemn a scale" with scenarios {
  deposits = """
    A,2026-12-01 08:00:00,p,0,2000
    A,2026-12-02 08:00:00,p,2000,4100
    A,2026-12-03 08:00:00,p,4100,6000
    A,2026-12-04 08:00:00,p,6000,8200

    """
  emptyings = """
    A,2026-12-01 05:00:00,
    A,2026-12-02 05:00:00,0
    A,2026-12-03 05:00:00,0
    A,2026-12-04 05:00:00,0
    A,2026-12-05 05:00:00,8200

    """
  with_tool(() => {
    expect check(deposits, emptyings) == CommandResult {
      stdout: """
        Checked 4 deposits in 1 bin: 0 suspect bins, 0 charges to review.
        Too few emptyings in a row could be compared to look for a bias in: A

        Not compared with the hauler
        Bin  Loads  Deposits  Why
        A        3         3  the hauler gave no weight

        """,
    }
  })
}

test "the report is the same whether a hauler's weight is 0 or blank" with scenarios {
  zero = each("0", "-00")
  var deposits = "", zeros = "", blanks = ""
  for day, is_weighed in [each(true, false), each(true, false), each(true, false), false] {
    deposits.add("A,2027-01-0{day + 1} 07:30,c,0,2000\n")
    zeros.add("A,2027-01-0{day + 1} 20:00,{if is_weighed { "1000" } else { zero }}\n")
    blanks.add("A,2027-01-0{day + 1} 20:00,{if is_weighed { "1000" } else { "" }}\n")
  }

  with_tool(() => { expect check(deposits, zeros) == check(deposits, blanks) })
}

test "the deposit at which a stuck scale comes free is listed with the run" with scenarios {
  deposits = """
    A,2026-12-01 08:00:00,a,0,3000
    A,2026-12-01 09:00:00,b,3000,3000
    A,2026-12-01 10:00:00,c,3000,3000
    A,2026-12-01 11:00:00,d,3000,3000
    A,2026-12-01 12:00:00,e,3000,11000
    A,2026-12-01 13:00:00,f,11000,12000

    """
  emptyings = "A,2026-12-02 05:30:00,12000\n"
  with_tool(() => {
    expect check(deposits, emptyings) == CommandResult {
      exit_code: 1,
      stdout: """
        Checked 6 deposits in 1 bin: 1 suspect bin, 4 charges to review.
        Too few emptyings in a row could be compared to look for a bias in: A

        Suspect bins and periods
        Bin  From                 To                   Fault          Evidence
        A    2026-12-01 09:00:00  2026-12-01 12:00:00  stuck reading  4 deposits in a row on a frozen reading, charged 8,000 g

        Not compared with the hauler
        Bin  Loads  Deposits  Why
        A        1         6  lighter than the hauler's, but some weights are stuck, repeated or before the records

        Charges to review
        Row  Bin  Time                 Card   Weight  Why
          3  A    2026-12-01 09:00:00  b         0 g  stuck reading
          4  A    2026-12-01 10:00:00  c         0 g  stuck reading
          5  A    2026-12-01 11:00:00  d         0 g  stuck reading
          6  A    2026-12-01 12:00:00  e     8,000 g  stuck reading

        """,
    }
  })
}

test "a freed deposit is stuck only after three visits, in their load and from their reading"
    with scenarios {
  deposits = """
    A,2026-12-01 08:00:00,A.a,0,3000
    A,2026-12-01 09:00:00,A.b,3000,3000
    A,2026-12-01 10:00:00,A.c,3000,3000
    A,2026-12-01 11:00:00,A.e,3000,5000
    B,2026-12-01 08:00:00,B.a,0,3000
    B,2026-12-01 09:00:00,B.b,3000,3000
    B,2026-12-01 10:00:00,B.c,3000,3000
    B,2026-12-01 11:00:00,B.d,3000,3000
    B,2026-12-01 12:00:00,B.e,3019,15019
    B,2026-12-01 13:00:00,B.f,15019,16019
    C,2026-12-01 08:00:00,C.a,0,3000
    C,2026-12-01 09:00:00,C.b,3000,3000
    C,2026-12-01 10:00:00,C.c,3000,3000
    C,2026-12-01 11:00:00,C.d,3000,3000
    C,2026-12-01 12:00:00,C.e,3020,5020
    D,2026-12-01 08:00:00,D.b,0,0
    D,2026-12-01 09:00:00,D.c,0,0
    D,2026-12-01 10:00:00,D.d,0,0
    D,2026-12-02 08:00:00,D.e,0,2000

    """
  emptyings = """
    A,2026-12-02 05:00:00,5000
    B,2026-12-02 05:00:00,16019
    C,2026-12-02 05:00:00,5020
    D,2026-12-02 05:00:00,4000
    D,2026-12-03 05:00:00,2000

    """
  with_tool(() => {
    expect sheet_of_bills(deposits, emptyings) == """
      A.a,1,0,3000,0,3000,390
      A.b,1,0,0,0,0,0
      A.c,1,0,0,0,0,0
      A.e,1,0,2000,0,2000,260
      B.a,1,0,3000,0,3000,390
      B.b,1,1,0,0,0,0
      B.c,1,1,0,0,0,0
      B.d,1,1,0,0,0,0
      B.e,1,1,12000,12000,0,0
      B.f,1,0,1000,0,1000,130
      C.a,1,0,3000,0,3000,390
      C.b,1,1,0,0,0,0
      C.c,1,1,0,0,0,0
      C.d,1,1,0,0,0,0
      C.e,1,0,2000,0,2000,260
      D.b,1,1,0,0,0,0
      D.c,1,1,0,0,0,0
      D.d,1,1,0,0,0,0
      D.e,1,0,2000,0,2000,260

      """
  })
}

test "a resident who leans on the bin and tries again pays for the second try" with scenarios {
  deposits = """
    A,2026-12-01 08:00:00,a,0,8000
    A,2026-12-01 09:00:00,b,8000,17000
    A,2026-12-01 09:00:30,b,8000,9500

    """
  emptyings = "A,2026-12-02 05:30:00,9500\n"
  with_tool(() => {
    expect check(deposits, emptyings, "--bill 130") == CommandResult {
      exit_code: 1,
      stdout: """
        Checked 3 deposits in 1 bin: 0 suspect bins, 1 charge to review.
        Too few emptyings in a row could be compared to look for a bias in: A

        Not compared with the hauler
        Bin  Loads  Deposits  Why
        A        1         3  the reading fell, as if an emptying is missing or mistimed

        Bills
        Card  Deposits  To review  Recorded  Taken off   Billed    Won
        a            1          0   8,000 g        0 g  8,000 g  1,040
        b            2          1  10,500 g    9,000 g  1,500 g    190
        Total: 9,500 g billed of 18,500 g recorded, 1,230 won at 130 won a kg.

        """,
    }
  })
}

test "a lighter second record is a repeat within the tolerance, or if the first one stayed"
    with scenarios {
  deposits = """
    A,2026-12-01 08:00:00,A.a,0,8000
    A,2026-12-01 09:00:00,A.b,8000,11000
    A,2026-12-01 09:00:30,A.b,8000,10500
    A,2026-12-01 10:00:00,A.c,10500,11500
    B,2026-12-01 08:00:00,B.a,0,8000
    B,2026-12-01 09:00:00,B.b,8000,11000
    B,2026-12-01 09:00:30,B.b,8000,10499
    B,2026-12-01 10:00:00,B.c,10499,11499
    C,2026-12-01 08:00:00,C.a,0,8000
    C,2026-12-01 09:00:00,C.b,8000,11000
    C,2026-12-01 09:00:30,C.b,8000,9000
    C,2026-12-01 10:00:00,C.c,11000,12000

    """
  emptyings = """
    A,2026-12-02 05:00:00,11500
    B,2026-12-02 05:00:00,11499
    C,2026-12-02 05:00:00,12000

    """
  with_tool(() => {
    expect sheet_of_bills(deposits, emptyings) == """
      A.a,1,0,8000,0,8000,1040
      A.b,2,1,5500,2500,3000,390
      A.c,1,0,1000,0,1000,130
      B.a,1,0,8000,0,8000,1040
      B.b,2,1,5499,3000,2499,320
      B.c,1,0,1000,0,1000,130
      C.a,1,0,8000,0,8000,1040
      C.b,2,1,4000,1000,3000,390
      C.c,1,0,1000,0,1000,130

      """
  })
}

test "records that are sent again are repeats, although one of them is a fall" with scenarios {
  deposits = """
    A,2026-12-01 08:00:00,a,0,3000
    A,2026-12-01 09:00:00,b,3000,2980
    A,2026-12-01 10:00:00,c,2980,7000
    A,2026-12-01 11:00:00,d,7000,9500
    A,2026-12-01 12:00:00,a,0,3000
    A,2026-12-01 13:00:00,b,3000,2980
    A,2026-12-01 14:00:00,c,2980,7000
    A,2026-12-01 15:00:00,d,7000,9500
    A,2026-12-01 18:00:00,e,9500,10500

    """
  emptyings = "A,2026-12-02 05:30:00,10500\n"
  with_tool(() => {
    expect sheet_of_bills(deposits, emptyings) == """
      a,2,1,6000,3000,3000,390
      b,2,2,0,0,0,0
      c,2,1,8040,4020,4020,520
      d,2,1,5000,2500,2500,320
      e,1,0,1000,0,1000,130

      """
  })
}

test "copies that follow a copied fall are repeats, and a bag that goes in and out twice isn't"
    with scenarios {
  deposits = """
    A,2026-12-01 08:00:00,A.a,0,3000
    A,2026-12-01 09:00:00,A.b,3000,2980
    A,2026-12-01 10:00:00,A.c,2980,7000
    A,2026-12-01 11:00:00,A.d,7000,9500
    A,2026-12-01 12:00:00,A.b,3000,2980
    A,2026-12-01 13:00:00,A.c,2980,7000
    A,2026-12-01 14:00:00,A.d,7000,9500
    A,2026-12-01 15:00:00,A.e,9500,10500
    B,2026-12-01 08:00:00,B.a,0,3000
    B,2026-12-01 09:00:00,B.b,3000,5000
    B,2026-12-01 10:00:00,B.b,5000,3000
    B,2026-12-01 11:00:00,B.b,3000,5000
    B,2026-12-01 12:00:00,B.b,5000,3000
    B,2026-12-01 13:00:00,B.c,3000,5000
    B,2026-12-01 14:00:00,B.d,5000,6000

    """
  emptyings = """
    A,2026-12-02 05:00:00,10500
    B,2026-12-02 05:00:00,6000

    """
  with_tool(() => {
    expect sheet_of_bills(deposits, emptyings) == """
      A.a,1,0,3000,0,3000,390
      A.b,2,2,0,0,0,0
      A.c,2,1,8040,4020,4020,520
      A.d,2,1,5000,2500,2500,320
      A.e,1,0,1000,0,1000,130
      B.a,1,0,3000,0,3000,390
      B.b,4,2,4000,0,4000,520
      B.c,1,0,2000,0,2000,260
      B.d,1,0,1000,0,1000,130

      """
  })
}

test "a stuck reading that flickers is still stuck" with scenarios {
  deposits = """
    A,2026-12-01 08:00:00,a,0,2000
    A,2026-12-01 09:00:00,b,10,4000
    A,2026-12-01 10:00:00,c,0,6000
    A,2026-12-01 11:00:00,d,10,8000
    A,2026-12-01 12:00:00,e,0,9500

    """
  emptyings = "A,2026-12-02 05:30:00,9500\n"
  with_tool(() => {
    expect check(deposits, emptyings) == CommandResult {
      exit_code: 1,
      stdout: """
        Checked 5 deposits in 1 bin: 1 suspect bin, 5 charges to review.
        Too few emptyings in a row could be compared to look for a bias in: A

        Suspect bins and periods
        Bin  From                 To                   Fault          Evidence
        A    2026-12-01 08:00:00  2026-12-01 12:00:00  stuck reading  5 deposits in a row on a frozen reading, charged 29,480 g

        Not compared with the hauler
        Bin  Loads  Deposits  Why
        A        1         5  lighter than the hauler's, but some weights are stuck, repeated or before the records

        Charges to review
        Row  Bin  Time                 Card   Weight  Why
          2  A    2026-12-01 08:00:00  a     2,000 g  stuck reading
          3  A    2026-12-01 09:00:00  b     3,990 g  stuck reading
          4  A    2026-12-01 10:00:00  c     6,000 g  stuck reading
          5  A    2026-12-01 11:00:00  d     7,990 g  stuck reading
          6  A    2026-12-01 12:00:00  e     9,500 g  stuck reading

        """,
    }
  })
}

test "two deposits share a reading if theirs are less than 20 g apart" with scenarios {
  deposits = """
    E,2026-12-01 08:00:00,E.a,1000,9000
    E,2026-12-01 09:00:00,E.b,3000,9019
    E,2026-12-01 10:00:00,E.c,6000,9000
    F,2026-12-01 08:00:00,F.a,0,20
    F,2026-12-01 09:00:00,F.b,20,40
    F,2026-12-01 10:00:00,F.c,40,60

    """
  emptyings = """
    E,2026-12-02 05:00:00,9000
    F,2026-12-02 05:00:00,60

    """
  with_tool(() => {
    expect sheet_of_bills(deposits, emptyings) == """
      E.a,1,1,8000,8000,0,0
      E.b,1,1,6019,6019,0,0
      E.c,1,1,3000,3000,0,0
      F.a,1,0,20,0,20,0
      F.b,1,0,20,0,20,0
      F.c,1,0,20,0,20,0

      """
  })
}

test "the part of a heavy deposit that sticks and then goes is no creep" with scenarios {
  deposits = """
    A,2026-12-01 08:00:00,a,0,2000
    A,2026-12-01 09:00:00,b,2000,3500
    A,2026-12-02 08:00:00,a,0,2000
    A,2026-12-02 09:00:00,b,2000,3500
    A,2026-12-03 08:00:00,a,0,2000
    A,2026-12-03 09:00:00,h,2000,14000
    A,2026-12-03 10:00:00,c,14000,15500
    A,2026-12-04 08:00:00,a,4500,6500
    A,2026-12-04 09:00:00,b,6500,8000
    A,2026-12-05 08:00:00,a,3000,5000
    A,2026-12-05 09:00:00,b,5000,6500
    A,2026-12-06 08:00:00,a,1500,3500
    A,2026-12-06 09:00:00,b,3500,5000
    A,2026-12-07 08:00:00,a,0,2000
    A,2026-12-07 09:00:00,b,2000,3500
    A,2026-12-08 08:00:00,a,0,2000
    A,2026-12-08 09:00:00,b,2000,3500

    """
  emptyings = """
    A,2026-12-01 05:00:00,
    A,2026-12-02 05:00:00,3500
    A,2026-12-03 05:00:00,3500
    A,2026-12-04 05:00:00,11000
    A,2026-12-05 05:00:00,5000
    A,2026-12-06 05:00:00,5000
    A,2026-12-07 05:00:00,5000
    A,2026-12-08 05:00:00,3500
    A,2026-12-09 05:00:00,3500

    """
  with_tool(() => {
    expect check(deposits, emptyings) == CommandResult {
      exit_code: 1,
      stdout: """
        Checked 17 deposits in 1 bin: 0 suspect bins, 1 charge to review.

        Held back by a heavy deposit
        Bin  From                 To                   Fault                  Evidence
        A    2026-12-04 08:00:00  2026-12-07 09:00:00  creeping empty weight  the empty bin went from 4,500 g to 0 g
        A    2026-12-04 08:00:00  2026-12-06 09:00:00  reads low              3 emptyings charged 10,500 g, hauled 15,000 g (-30%)

        Charges to review
        Row  Bin  Time                 Card    Weight  Why
          7  A    2026-12-03 09:00:00  h     12,000 g  unusually heavy

        """,
    }
  })
}
