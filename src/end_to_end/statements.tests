// One card's statement, with --card.
import server/scenarios { CommandResult, run_command, write_file }
import ../main { check, expect_refusal, refusal, with_tool }
import ./samples {
  held_back_deposits, held_back_emptyings, high_deposits, high_emptyings, one_deposit,
  statement_header,
}

test "--card gives one card's statement, which adds up to its bill" with scenarios {
  with_tool(() => {
    expect check(high_deposits, high_emptyings, "--bill 130 --month 2026-12 --card q")
      == CommandResult {
        exit_code: 1,
        stdout: """
          Checked 14 deposits in 1 bin: 1 suspect bin, 13 charges to review.

          Suspect bins and periods
          Bin  From                 To                   Fault             Evidence
          A    2026-11-29 08:00:00  2026-12-02 10:00:00  reads high        4 emptyings charged 30,800 g, hauled 24,106 g (+28%)
          A    2026-12-01 08:00:03  2026-12-01 08:00:03  repeated deposit  1 repeat charged 6,000 g again

          Statement for q
          Row  Bin  Time                 Recorded   Billed  Why
            8  A    2026-12-01 08:00:00   6,000 g  5,004 g  reads high
            9  A    2026-12-01 08:00:03   6,000 g      0 g  reads high; repeated deposit
           12  A    2026-12-02 08:00:00   3,500 g  3,500 g  reads high
           15  A    2026-12-03 08:00:00   2,200 g  2,200 g
          Total: 10,704 g billed of 17,700 g recorded, 1,390 won at 130 won a kg.

          """,
      }
  })
}

test "a statement as CSV takes nothing off for a bias that's held back, and shows it"
    with scenarios {
  with_tool(() => {
    expect check(held_back_deposits, held_back_emptyings, "--bill 130 --card q --csv")
      == CommandResult {
        exit_code: 1,
        stdout: statement_header
          + "3,A,2026-12-01 09:00:00,2600,2600,\r\n"
          + "5,A,2026-12-02 09:00:00,2600,2600,\r\n"
          + "7,A,2026-12-03 09:00:00,13000,13000,unusually heavy\r\n"
          + "9,A,2026-12-04 09:00:00,2600,2600,\r\n"
          + "11,A,2026-12-05 09:00:00,2600,2600,\r\n",
        stderr: """
          Held back by a heavy deposit
          Bin  From                 To                   Fault       Evidence
          A    2026-12-01 08:00:00  2026-12-05 09:00:00  reads high  5 emptyings charged 42,900 g, hauled 33,000 g (+30%)

          """,
      }
  })
}

test "a statement's names are trimmed and guarded like any others" with scenarios {
  with_tool(() => {
    deposits = "3-4,2027-01-05 07:30,\u{1b}[2J,0,800\n"
    options = "--bill 130 --card \u{3000}\u{1b}[2J"
    expect check(deposits, "", options).stdout.contains("\nStatement for \u{fffd}[2J\n")
    expect check(deposits, "", "{options} --csv").stdout.contains(`"'3-4"`)
    expect not check(one_deposit, "", options).stderr.contains("\u{1b}")
  })
}

test "a card must have deposits to bill, and come with --bill" with scenarios {
  with_tool(() => {
    expect_refusal("--card 101-302", "--card needs --bill")
    expect check(high_deposits, high_emptyings, "--bill 130 --card Q")
      == refusal("--card Q leaves no deposit to bill")
    expect check(high_deposits, high_emptyings, "--bill 130 --card s --month 2026-11")
      == refusal("--card s with --month 2026-11 leaves no deposit to bill")
  })
}

test "a statement is the same however a spreadsheet lays out the files and their times"
    with scenarios {
  deposits = """
    \u{feff}Card, Bin ,memo,after_g,before_g,time
    ,,,,,
     p , A ,"wet, heavy",1480,-20,2026-12-01 7:30
    p,A,,2480,1480,2026-12-01T09:15:00+09:00
    p,A,,700,0,2026-11-30T15:00:00Z
    p,A,,900,0,2026-11-29T14:59:59Z

    """
  emptyings = """
    hauler_g,time,bin
    2500,2026-12-02 5:00,A
    900,2026-11-30 5:00,A
    700,2026-12-01 5:00,A

    """
  with_tool(() => {
    write_file("d.csv", deposits.replace("\n", "\r\n"))
    write_file("e.csv", emptyings.replace("\n", "\r\n"))
    expect run_command("d.csv e.csv --bill 130 --month 2026-12 --card p") == CommandResult {
      stdout: """
        Checked 4 deposits in 1 bin: 0 suspect bins, 0 charges to review.

        Statement for p
        Row  Bin  Time                 Recorded   Billed  Why
          5  A    2026-12-01 00:00:00     700 g    700 g
          3  A    2026-12-01 07:30:00   1,500 g  1,500 g
          4  A    2026-12-01 09:15:00   1,000 g  1,000 g
        Total: 3,200 g billed of 3,200 g recorded, 410 won at 130 won a kg.

        """,
    }
  })
}
