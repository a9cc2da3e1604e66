// Each card's bill, with --bill and --month.
import server/scenarios { CommandResult }
import ../main { check, expect_refusal, refusal, with_tool }
import ./samples {
  bills_header, high_deposits, high_emptyings, one_deposit, one_emptying, sound_deposits,
  sound_emptyings,
}

test "--bill gives each card one line over all bins, and totals the cards' won" with scenarios {
  with_tool(() => {
    expect check(sound_deposits, sound_emptyings, "--bill 130") == CommandResult {
      stdout: """
        Checked 7 deposits in 2 bins: 0 suspect bins, 0 charges to review.
        Too few emptyings in a row could be compared to look for a bias in: B

        Bills
        Card      Deposits  To review  Recorded  Taken off   Billed    Won
        101-1103         2          0   7,760 g        0 g  7,760 g  1,000
        101-302          4          0   5,385 g        0 g  5,385 g    700
        101-705          1          0       0 g        0 g      0 g      0
        Total: 13,145 g billed of 13,145 g recorded, 1,700 won at 130 won a kg.

        """,
    }
  })
}

const faulty_deposits = """
  A,2026-12-01 08:00:00,p,0,1350
  A,2026-12-01 08:00:02,p,0,1350
  A,2026-12-01 09:00:00,q,1350,10350
  A,2026-12-01 10:00:00,r,2150,14150
  A,2026-12-01 11:00:00,s,14150,13850
  A,2026-12-01 12:00:00,s,13850,16850
  A,2026-12-01 13:00:00,p,13840,14400
  A,2026-12-02 08:00:00,p,0,2000
  A,2026-12-02 09:00:00,q,0,2000
  A,2026-12-02 10:00:00,r,0,2000
  B,2026-12-01 08:00:00,t,0,1800
  B,2026-12-02 08:00:00,t,220,2570
  B,2026-12-03 08:00:00,t,450,1950
  B,2026-12-04 08:00:00,t,690,2790
  C,2026-12-01 08:00:00,u,0,3000
  C,2026-12-02 08:00:00,u,0,3100
  C,2026-12-03 08:00:00,u,0,3200

  """

const faulty_emptyings = """
  A,2026-12-02 05:00:00,14400
  A,2026-12-03 05:00:00,3300
  B,2026-12-01 05:00:00,
  B,2026-12-02 05:00:00,1800
  B,2026-12-03 05:00:00,2300
  B,2026-12-04 05:00:00,1500
  B,2026-12-05 05:00:00,2100
  C,2026-12-01 05:00:00,
  C,2026-12-02 05:00:00,4000
  C,2026-12-03 05:00:00,4100
  C,2026-12-04 05:00:00,4200

  """

test "--bill takes off repeats, stuck readings and weight that's gone" with scenarios {
  with_tool(() => {
    expect check(faulty_deposits, faulty_emptyings, "--bill 130") == CommandResult {
      exit_code: 1,
      stdout: """
        Checked 17 deposits in 3 bins: 3 suspect bins, 15 charges to review.
        Too few emptyings in a row could be compared to look for a bias in: A

        Suspect bins and periods
        Bin  From                 To                   Fault                  Evidence
        A    2026-12-01 08:00:02  2026-12-01 08:00:02  repeated deposit       1 repeat charged 1,350 g again
        A    2026-12-02 08:00:00  2026-12-02 10:00:00  stuck reading          3 deposits in a row on a frozen reading, charged 6,000 g
        B    2026-12-01 08:00:00  2026-12-04 08:00:00  creeping empty weight  the empty bin went from 0 g to 690 g
        C    2026-12-01 08:00:00  2026-12-03 08:00:00  reads low              3 emptyings charged 9,300 g, hauled 12,300 g (-24%)

        Not compared with the hauler
        Bin  Loads  Deposits  Why
        A        1         7  the reading fell, as if an emptying is missing or mistimed
        A        1         3  lighter than the hauler's, but some weights are stuck, repeated or before the records

        Bills
        Card  Deposits  To review  Recorded  Taken off    Billed    Won
        p            4          2   5,260 g    3,350 g   1,910 g    240
        q            2          2  11,000 g   10,200 g     800 g    100
        r            2          2  14,000 g    2,000 g  12,000 g  1,560
        s            2          2   3,000 g    3,000 g       0 g      0
        t            4          4   7,750 g        0 g   7,750 g  1,000
        u            3          3   9,300 g        0 g   9,300 g  1,200
        Total: 31,760 g billed of 50,310 g recorded, 4,100 won at 130 won a kg.

        """,
    }
  })
}

test "--bill shares the hauler's weight where a scale reads high" with scenarios {
  with_tool(() => {
    expect check(high_deposits, high_emptyings, "--bill 130") == CommandResult {
      exit_code: 1,
      stdout: """
        Checked 14 deposits in 1 bin: 1 suspect bin, 13 charges to review.

        Suspect bins and periods
        Bin  From                 To                   Fault             Evidence
        A    2026-11-29 08:00:00  2026-12-02 10:00:00  reads high        4 emptyings charged 30,800 g, hauled 24,106 g (+28%)
        A    2026-12-01 08:00:03  2026-12-01 08:00:03  repeated deposit  1 repeat charged 6,000 g again

        Bills
        Card  Deposits  To review  Recorded  Taken off    Billed    Won
        p            4          4  10,000 g    4,175 g   5,825 g    750
        q            6          5  22,000 g    7,657 g  14,343 g  1,860
        r            3          3   6,000 g      962 g   5,038 g    650
        s            1          1   1,000 g        0 g   1,000 g    130
        Total: 26,206 g billed of 39,000 g recorded, 3,390 won at 130 won a kg.

        """,
    }
  })
}

test "--bill --csv prints only the bills, with names guarded and the caveats apart" with scenarios {
  with_tool(() => {
    deposits = "A,2027-01-05 07:30,=1+1,0,20000\nA,2027-01-05 07:40,101-705,20000,21500\n"
    expect check(deposits, "", "--bill 130 --csv") == CommandResult {
      exit_code: 1,
      stdout: bills_header
        + `"'101-705","1","0","1500","0","1500","190"`
        + "\r\n"
        + `"'=1+1","1","1","20000","0","20000","2600"`
        + "\r\n",
      stderr: check(deposits, "", "--csv").stderr,
    }
  })
}

test "a price is whole won from 1 to 10,000" with scenarios {
  with_tool(() => {
    for price in ["0", "10001", "-130", "130.5", "1,000", "won", ""] {
      expect_refusal("--bill {price}", "--bill")
    }

    expect check(one_deposit, one_emptying, "--bill 1").stdout.ends_with(" 0 won at 1 won a kg.\n")
    expect check(one_deposit, one_emptying, "--bill 10000").stdout
      .ends_with(" 8,000 won at 10,000 won a kg.\n")
  })
}

test "--month bills that month's part of a load that's shared across two" with scenarios {
  with_tool(() => {
    expect check(high_deposits, high_emptyings, "--bill 130 --month 2026-12 --csv")
      == CommandResult {
        exit_code: 1,
        stdout: bills_header
          + "p,2,2,4900,3399,1501,190\r\nq,4,3,17700,6996,10704,1390\r\n"
          + "r,2,2,4000,628,3372,430\r\ns,1,1,1000,0,1000,130\r\n",
      }

    // Card s has no deposit in November.
    expect check(high_deposits, high_emptyings, "--bill 130 --month 2026-11 --csv").stdout
      == bills_header
        + "p,2,2,5100,776,4324,560\r\nq,2,2,4300,661,3639,470\r\nr,1,1,2000,334,1666,210\r\n"
  })
}

test "a month must be well formed, have deposits and come with --bill" with scenarios {
  with_tool(() => {
    for month in ["2026-13", "2026-00", "2026-1", "26-12", "2026-12-01", "202612", "December", ""] {
      expect_refusal("--bill 130 --month {month}", "--month")
    }

    expect_refusal("--month 2026-12", "--month needs --bill")
    for month in ["2026-11", "2025-12"] {
      expect check(sound_deposits, sound_emptyings, "--bill 130 --month {month}")
        == refusal("--month {month} leaves no deposit to bill")
    }
  })
}

test "billing changes neither the rest of the report nor the exit code" with scenarios {
  // Only November has anything to review.
  deposits = "B,2026-11-30 08:00,p,0,12000\nB,2026-11-30 08:00:02,p,0,12000\n{sound_deposits}"
  options = "--bill 130 " + each("", "--month 2026-12", "--card 101-302")
  with_tool(() => {
    plain = check(deposits, sound_emptyings)
    billed = check(deposits, sound_emptyings, options)
    expect billed.exit_code == plain.exit_code == 1
    expect billed.stdout.starts_with(plain.stdout.cut_text("Charges to review\n").0)
    expect not billed.stdout.contains("Charges to review\n")

    sheet = check(deposits, sound_emptyings, "{options} --csv")
    expect sheet.exit_code == 1 and sheet.stderr == check(deposits, sound_emptyings, "--csv").stderr
  })
}
