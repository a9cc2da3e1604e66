// Taking a false charge off a bill, with --waive.
import server/scenarios { CommandResult }
import ../main { check, expect_refusal, refusal, with_tool }
import ./samples { bills_header, high_deposits, high_emptyings, statement_header }

const climbed_deposits = """
  A,2026-12-01 08:00:00,101-302,0,1540
  A,2026-12-01 19:00:00,101-705,1540,13540
  A,2026-12-02 08:00:00,101-705,0,900
  A,2026-12-02 20:00:00,101-302,900,32400
  A,2026-12-03 08:00:00,101-302,0,1270
  A,2026-12-03 09:00:00,101-705,1270,2100

  """

const climbed_emptyings = """
  A,2026-12-02 05:00:00,13500
  A,2026-12-03 05:00:00,1900
  A,2026-12-04 05:00:00,2100

  """

test "--waive takes a false charge off its card's bill" with scenarios {
  with_tool(() => {
    options = "--bill 130 --waive 5"
    expect check(climbed_deposits, climbed_emptyings, options) == CommandResult {
      exit_code: 1,
      stdout: """
        Checked 6 deposits in 1 bin: 0 suspect bins, 2 charges to review.

        Bills
        Card     Deposits  To review  Recorded  Taken off    Billed    Won
        101-302         3          1  34,310 g   31,500 g   2,810 g    360
        101-705         3          1  13,730 g        0 g  13,730 g  1,780
        Total: 16,540 g billed of 48,040 g recorded, 2,140 won at 130 won a kg.

        """,
    }
  })
}

test "a statement says that a deposit is waived" with scenarios {
  with_tool(() => {
    options = "--bill 130 --card 101-302 --waive 5"
    expect check(climbed_deposits, climbed_emptyings, options) == CommandResult {
      exit_code: 1,
      stdout: """
        Checked 6 deposits in 1 bin: 0 suspect bins, 2 charges to review.

        Statement for 101-302
        Row  Bin  Time                 Recorded   Billed  Why
          2  A    2026-12-01 08:00:00   1,540 g  1,540 g
          5  A    2026-12-02 20:00:00  31,500 g      0 g  unusually heavy; waived
          6  A    2026-12-03 08:00:00   1,270 g  1,270 g
        Total: 2,810 g billed of 34,310 g recorded, 360 won at 130 won a kg.

        """,
    }
  })
}

const disputed_deposits = """
  A,2026-12-01 08:00:00,p,0,1350
  A,2026-12-01 08:00:02,p,0,1350
  A,2026-12-01 09:00:00,q,1350,10350
  A,2026-12-01 10:00:00,r,2150,14150
  A,2026-12-01 12:00:00,s,14150,17150
  A,2026-12-01 13:00:00,p,14650,15200
  B,2026-11-29 08:00:00,t,0,1800
  B,2026-11-30 08:00:00,t,220,2570
  B,2026-12-01 08:00:00,t,450,1950
  B,2026-12-02 08:00:00,t,690,2790

  """

const disputed_emptyings = """
  A,2026-12-02 05:00:00,15200
  B,2026-11-29 05:00:00,
  B,2026-11-30 05:00:00,1800
  B,2026-12-01 05:00:00,2300
  B,2026-12-02 05:00:00,1500
  B,2026-12-03 05:00:00,2100

  """

test "a row that's waived twice counts once, and a card with nothing left keeps its line"
    with scenarios {
  with_tool(() => {
    options = "--bill 130 --waive 6 --waive 3 --waive 5 --waive 6"
    expect check(disputed_deposits, disputed_emptyings, options) == CommandResult {
      exit_code: 1,
      stdout: """
        Checked 10 deposits in 2 bins: 2 suspect bins, 8 charges to review.
        Too few emptyings in a row could be compared to look for a bias in: A

        Suspect bins and periods
        Bin  From                 To                   Fault                  Evidence
        A    2026-12-01 08:00:02  2026-12-01 08:00:02  repeated deposit       1 repeat charged 1,350 g again
        B    2026-11-29 08:00:00  2026-12-02 08:00:00  creeping empty weight  the empty bin went from 0 g to 690 g

        Not compared with the hauler
        Bin  Loads  Deposits  Why
        A        1         6  the reading fell, as if an emptying is missing or mistimed

        Bills
        Card  Deposits  To review  Recorded  Taken off   Billed    Won
        p            3          1   3,250 g    1,350 g  1,900 g    240
        q            1          1   9,000 g    8,200 g    800 g    100
        r            1          1  12,000 g   12,000 g      0 g      0
        s            1          1   3,000 g    3,000 g      0 g      0
        t            4          4   7,750 g        0 g  7,750 g  1,000
        Total: 10,450 g billed of 35,000 g recorded, 1,340 won at 130 won a kg.

        """,
    }
  })
}

test "a statement shows a waiver that took nothing more off, and not another card's"
    with scenarios {
  with_tool(() => {
    options = "--bill 130 --card p --waive 3 --waive 5"
    expect check(disputed_deposits, disputed_emptyings, options) == CommandResult {
      exit_code: 1,
      stdout: """
        Checked 10 deposits in 2 bins: 2 suspect bins, 8 charges to review.
        Too few emptyings in a row could be compared to look for a bias in: A

        Suspect bins and periods
        Bin  From                 To                   Fault                  Evidence
        A    2026-12-01 08:00:02  2026-12-01 08:00:02  repeated deposit       1 repeat charged 1,350 g again
        B    2026-11-29 08:00:00  2026-12-02 08:00:00  creeping empty weight  the empty bin went from 0 g to 690 g

        Not compared with the hauler
        Bin  Loads  Deposits  Why
        A        1         6  the reading fell, as if an emptying is missing or mistimed

        Statement for p
        Row  Bin  Time                 Recorded   Billed  Why
          2  A    2026-12-01 08:00:00   1,350 g  1,350 g
          3  A    2026-12-01 08:00:02   1,350 g      0 g  repeated deposit; waived
          7  A    2026-12-01 13:00:00     550 g    550 g
        Total: 1,900 g billed of 3,250 g recorded, 240 won at 130 won a kg.

        """,
    }
  })
}

test "--waive works with --csv, and its row may be outside the month" with scenarios {
  with_tool(() => {
    options = "--bill 130 --month 2026-12 --waive 9 --waive 10 --csv"
    sheet = check(disputed_deposits, disputed_emptyings, options)
    expect sheet.exit_code == 1
    expect sheet.stdout
      == bills_header
        + "p,3,1,3250,1350,1900,240\r\nq,1,1,9000,8200,800,100\r\nr,1,1,12000,0,12000,1560\r\n"
        + "s,1,1,3000,2500,500,60\r\nt,2,2,3600,1500,2100,270\r\n"

    expect check(disputed_deposits, disputed_emptyings, "{options} --card t").stdout
      == statement_header
        + `"10","B","2026-12-01 08:00:00","1500","0","creeping empty weight; waived"`
        + "\r\n"
        + "11,B,2026-12-02 08:00:00,2100,2100,creeping empty weight\r\n"
  })
}

test "a waiver in another month and on another card still leaves a shared load whole"
    with scenarios {
  // Rows 5 to 7 were hauled at 6,000 g, and row 7 is December's. Without it, they aren't shared.
  with_tool(() => {
    november = "--bill 130 --month 2026-11 --card q --csv"
    expect check(high_deposits, high_emptyings, november).stdout
      .ends_with(",2300,1972,reads high\r\n")
    expect check(high_deposits, high_emptyings, "{november} --waive 7").stdout
      .ends_with(",2300,2300,reads high\r\n")
  })
}

test "a waived row must be a whole number on the review list, and come with --bill" with scenarios {
  with_tool(() => {
    for row in ["five", "5.0", "5,6", "5-6", "0x5", ""] {
      expect_refusal("--bill 130 --waive {row}", "--waive")
    }

    expect_refusal("--bill 130 --waive 99999999999999999999", "--waive is out of range")
    expect_refusal("--waive 5", "--waive needs --bill")

    // A sound deposit, the header, and rows that the file doesn't have.
    for row in [7, 1, 0, -5, 12, Int.max_value()] {
      expect check(disputed_deposits, disputed_emptyings, "--bill 130 --waive 5 --waive {row}")
        == refusal("--waive: row {row} isn't on the review list")
    }

    // It's checked even if it wouldn't be billed, and the first of several is named.
    options = "--bill 130 --month 2026-11 --card t --csv --waive 7 --waive 2"
    expect check(disputed_deposits, disputed_emptyings, options)
      == refusal("--waive: row 7 isn't on the review list")
  })
}

test "waiving every charge changes neither the rest of the report nor the exit code"
    with scenarios {
  waivers = List.filled_by(13, at => "--waive {at + 2}").join(" ")
  (options, title) = each(("--bill 130", "Bills\n"), ("--bill 130 --card q", "Statement for q\n"))
  with_tool(() => {
    plain = check(high_deposits, high_emptyings, options)
    waived = check(high_deposits, high_emptyings, "{options} {waivers}")
    expect waived.exit_code == plain.exit_code == 1
    expect waived.stdout.cut_text(title).0 == plain.stdout.cut_text(title).0
    expect waived.stdout.contains("\nTotal: 2,200 g billed of ")
  })
}
