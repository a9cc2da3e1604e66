// Runs the real main on a simulated machine. These tests are of its exit codes, bad input and
// limits. Those of each other subject are in end_to_end/, and use the helpers here.
import server/scenarios { CommandResult, run_command, write_file }
import ./end_to_end/samples {
  bills_header, one_deposit, one_emptying, sound_deposits, sound_emptyings,
}

const deposits_header = "bin,time,card,before_g,after_g\n"
const emptyings_header = "bin,time,hauler_g\n"

pub fn with_tool(scene: fn()) { scenarios.run(main, autostart: false, scene) }

pub fn check(deposits: Str, emptyings: Str, options: Str = "") -> CommandResult {
  write_file("d.csv", deposits_header + deposits)
  write_file("e.csv", emptyings_header + emptyings)
  run_command("d.csv e.csv {options}")
}

pub fn refusal(message: Str) -> CommandResult {
  CommandResult { exit_code: 2, stderr: "scalecheck: {message}\n" }
}

// Expects no report, and a message that names what's at fault.
pub fn expect_refusal(options: Str, culprit: Str) {
  outcome = check(sound_deposits, sound_emptyings, options)
  expect outcome.exit_code == 2 and outcome.stdout == ""
  expect outcome.stderr.cut('\n').0.contains(culprit)
}

// Returns the lines of `--bill 130 --csv` after its header, for files with something to review.
pub fn sheet_of_bills(deposits: Str, emptyings: Str) -> Text {
  sheet = check(deposits, emptyings, "--bill 130 --csv")
  expect sheet.exit_code == 1
  expect sheet.stdout.starts_with(bills_header)
  sheet.stdout.trim_prefix(bills_header).replace("\r\n", "\n")
}

test "sound records give one line, and exit with 0" with scenarios {
  with_tool(() => {
    days = [1, 2, 3]
    deposits = days.map(day => "A,2027-01-0{day} 07:30,1203,0,800\n").join("")
    emptyings = days.map(day => "A,2027-01-0{day} 20:00,790\n").join("")
    expect check(deposits, emptyings) == CommandResult {
      stdout: "Checked 3 deposits in 1 bin: 0 suspect bins, 0 charges to review.\n",
    }
  })
}

test "a fault is reported with its period and its charges, and exits with 1" with scenarios {
  with_tool(() => {
    expect check(one_deposit + "A,2027-01-05 07:30:02,1203,0,800\n", one_emptying)
      == CommandResult {
        exit_code: 1,
        stdout: """
          Checked 2 deposits in 1 bin: 1 suspect bin, 1 charge to review.
          Too few emptyings in a row could be compared to look for a bias in: A

          Suspect bins and periods
          Bin  From                 To                   Fault             Evidence
          A    2027-01-05 07:30:02  2027-01-05 07:30:02  repeated deposit  1 repeat charged 800 g again

          Charges to review
          Row  Bin  Time                 Card  Weight  Why
            3  A    2027-01-05 07:30:02  1203   800 g  repeated deposit

          """,
      }
  })
}

test "bad input prints no report, and says where it is" with scenarios {
  with_tool(() => {
    expect check(one_deposit, "A,2027-01-06 06:00,0.8\n")
      == refusal("e.csv: row 2: hauler_g must be a whole number of grams, such as 1250")
    expect check("", one_emptying) == refusal("d.csv: it has no deposits to check")
    expect check("A,\"x\n", one_emptying).stderr.starts_with("scalecheck: d.csv: line 2: ")
    expect run_command("none.csv e.csv") == refusal("none.csv: no such file or folder")

    write_file("d.csv", [0xb5, 0xbf])
    expect run_command("d.csv e.csv")
      == refusal("d.csv: it isn't UTF-8. In Excel, save it as CSV UTF-8")
  })
}

test "a weight that isn't whole grams stops the run" with scenarios {
  with_tool(() => {
    deposits = "A,2026-12-01 08:00,a,0,1250\nA,2026-12-01 09:00,b,1250,2500.5\n"
    expect check(deposits, "A,2026-12-02 05:00,2500\n")
      == refusal("d.csv: row 3: after_g must be a whole number of grams, such as 1250")
  })
}

test "options move the limits for repeats and heavy deposits" with scenarios {
  with_tool(() => {
    deposits = one_deposit + "A,2027-01-05 07:32,1203,800,1600\n"
    emptyings = "A,2027-01-06 06:00,1600\n"
    expect check(deposits, emptyings).exit_code == 0
    expect check(deposits, emptyings, "--repeat-seconds 120").stdout.contains("repeated deposit")
    expect check(deposits, emptyings, "--heavy-grams 800").stdout.contains("0 suspect bins, 2 ch")
    expect check(deposits, emptyings, "--heavy-grams -1").exit_code == 2
  })
}

test "--creep-grams moves the limit for a creeping empty weight" with scenarios {
  with_tool(() => {
    days = [1, 2, 3, 4]
    deposits = days.map(day => "A,2027-01-0{day} 07:30,1203,{day * 100},900\n").join("")
    emptyings = days.map(day => "A,2027-01-0{day} 06:00,\n").join("")
    expect check(deposits, emptyings).exit_code == 0
    expect check(deposits, emptyings, "--creep-grams 300").stdout.contains(
      "2027-01-01 07:30:00  2027-01-04 07:30:00  creeping empty weight  "
        + "the empty bin went from 100 g to 400 g\n"
    )
  })
}

test "a bias is reported with its totals, and options move its limits" with scenarios {
  with_tool(() => {
    days = [1, 2, 3]
    deposits = days.map(day => "A,2027-01-0{day} 07:30,1203,0,8800\n").join("")
    emptyings = days.map(day => "A,2027-01-0{day} 20:00,8000\n").join("")
    expect check(deposits, emptyings).stdout.contains(
      "2027-01-01 07:30:00  2027-01-03 07:30:00  reads high  "
        + "3 emptyings charged 26,400 g, hauled 24,000 g (+10%)\n"
    )
    expect check(deposits, emptyings.replace("8000", "1")).stdout
      .contains("hauled 3 g (+879900%)\n")
    expect check(deposits, emptyings, "--tolerance-percent 10").exit_code == 0
    expect check(deposits, emptyings, "--tolerance-grams 800").exit_code == 0
    expect check(deposits, emptyings, "--run-length 4").exit_code == 0
    expect check(deposits, emptyings, "--run-length 2").exit_code == 2
  })
}

test "all six limits can be moved at once" with scenarios {
  deposits = """
    A,2026-12-01 08:00:00,a,0,2000
    A,2026-12-01 09:00:00,b,2000,3300
    A,2026-12-02 08:00:00,a,0,2000
    A,2026-12-02 09:00:00,b,2000,3300
    A,2026-12-03 08:00:00,a,0,2000
    A,2026-12-03 09:00:00,b,2000,3300
    A,2026-12-04 08:00:00,a,0,2000
    A,2026-12-04 09:00:00,b,2000,3300
    B,2026-12-01 08:00:00,a,0,2000
    B,2026-12-01 09:00:00,b,2000,3300
    B,2026-12-02 08:00:00,a,0,2000
    B,2026-12-02 09:00:00,b,2000,3300
    B,2026-12-03 08:00:00,a,0,2000
    B,2026-12-03 09:00:00,b,2000,3300
    C,2026-12-01 08:00:00,a,0,1000
    C,2026-12-02 08:00:00,a,100,1100
    C,2026-12-03 08:00:00,a,200,1200
    C,2026-12-04 08:00:00,a,300,1300
    D,2026-12-01 08:00:00,a,0,800
    D,2026-12-01 08:02:00,a,800,1600
    D,2026-12-01 09:00:00,b,1600,6600
    E,2026-12-01 08:00:00,a,0,2000
    E,2026-12-01 09:00:00,b,2000,3210
    E,2026-12-02 08:00:00,a,0,2000
    E,2026-12-02 09:00:00,b,2000,3210
    E,2026-12-03 08:00:00,a,0,2000
    E,2026-12-03 09:00:00,b,2000,3210
    E,2026-12-04 08:00:00,a,0,2000
    E,2026-12-04 09:00:00,b,2000,3210

    """
  emptyings = """
    A,2026-12-01 05:00:00,
    A,2026-12-02 05:00:00,3000
    A,2026-12-03 05:00:00,3000
    A,2026-12-04 05:00:00,3000
    A,2026-12-05 05:00:00,3000
    B,2026-12-01 05:00:00,
    B,2026-12-02 05:00:00,3000
    B,2026-12-03 05:00:00,3000
    B,2026-12-04 05:00:00,3000
    C,2026-12-01 05:00:00,
    C,2026-12-02 05:00:00,1000
    C,2026-12-03 05:00:00,1000
    C,2026-12-04 05:00:00,1000
    C,2026-12-05 05:00:00,1000
    D,2026-12-01 05:00:00,
    D,2026-12-02 05:00:00,6600
    E,2026-12-01 05:00:00,
    E,2026-12-02 05:00:00,3000
    E,2026-12-03 05:00:00,3000
    E,2026-12-04 05:00:00,3000
    E,2026-12-05 05:00:00,3000

    """
  options = "--heavy-grams 5000 --repeat-seconds 120 --creep-grams 300 "
    + "--tolerance-percent 7 --tolerance-grams 200 --run-length 4"
  with_tool(() => {
    expect check(deposits, emptyings, options) == CommandResult {
      exit_code: 1,
      stdout: """
        Checked 29 deposits in 5 bins: 3 suspect bins, 14 charges to review.
        Too few emptyings in a row could be compared to look for a bias in: B, D

        Suspect bins and periods
        Bin  From                 To                   Fault                  Evidence
        A    2026-12-01 08:00:00  2026-12-04 09:00:00  reads high             4 emptyings charged 13,200 g, hauled 12,000 g (+10%)
        C    2026-12-01 08:00:00  2026-12-04 08:00:00  creeping empty weight  the empty bin went from 0 g to 300 g
        D    2026-12-01 08:02:00  2026-12-01 08:02:00  repeated deposit       1 repeat charged 800 g again

        Not compared with the hauler
        Bin  Loads  Deposits  Why
        D        1         3  lighter than the hauler's, but some weights are stuck, repeated or before the records

        Charges to review
        Row  Bin  Time                 Card   Weight  Why
          2  A    2026-12-01 08:00:00  a     2,000 g  reads high
          3  A    2026-12-01 09:00:00  b     1,300 g  reads high
          4  A    2026-12-02 08:00:00  a     2,000 g  reads high
          5  A    2026-12-02 09:00:00  b     1,300 g  reads high
          6  A    2026-12-03 08:00:00  a     2,000 g  reads high
          7  A    2026-12-03 09:00:00  b     1,300 g  reads high
          8  A    2026-12-04 08:00:00  a     2,000 g  reads high
          9  A    2026-12-04 09:00:00  b     1,300 g  reads high
         16  C    2026-12-01 08:00:00  a     1,000 g  creeping empty weight
         17  C    2026-12-02 08:00:00  a     1,000 g  creeping empty weight
         18  C    2026-12-03 08:00:00  a     1,000 g  creeping empty weight
         19  C    2026-12-04 08:00:00  a     1,000 g  creeping empty weight
         21  D    2026-12-01 08:02:00  a       800 g  repeated deposit
         22  D    2026-12-01 09:00:00  b     5,000 g  unusually heavy

        """,
    }
  })
}
