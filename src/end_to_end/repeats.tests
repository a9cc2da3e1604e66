// Repeated deposits, and the second tries and returned bags that look like them.
import server/scenarios { CommandResult }
import ../main { check, sheet_of_bills, with_tool }

test "a resident who leans on the bin and tries again pays for the second try" with scenarios {
  deposits = """
    A,2026-12-01 08:00:00,a,0,8000
    A,2026-12-01 09:00:00,b,8000,17000
    A,2026-12-01 09:00:30,b,8000,9500

    """
  emptyings = "A,2026-12-02 05:30:00,9500\n"
  with_tool(() => {
    expect check(deposits, emptyings, "--bill 130") == CommandResult {
      exit_code: 1,
      stdout: """
        Checked 3 deposits in 1 bin: 0 suspect bins, 1 charge to review.
        Too few emptyings in a row could be compared to look for a bias in: A

        Not compared with the hauler
        Bin  Loads  Deposits  Why
        A        1         3  the reading fell, as if an emptying is missing or mistimed

        Bills
        Card  Deposits  To review  Recorded  Taken off   Billed    Won
        a            1          0   8,000 g        0 g  8,000 g  1,040
        b            2          1  10,500 g    9,000 g  1,500 g    190
        Total: 9,500 g billed of 18,500 g recorded, 1,230 won at 130 won a kg.

        """,
    }
  })
}

test "a lighter second record is a repeat within the tolerance, or if the first one stayed"
    with scenarios {
  deposits = """
    A,2026-12-01 08:00:00,A.a,0,8000
    A,2026-12-01 09:00:00,A.b,8000,11000
    A,2026-12-01 09:00:30,A.b,8000,10500
    A,2026-12-01 10:00:00,A.c,10500,11500
    B,2026-12-01 08:00:00,B.a,0,8000
    B,2026-12-01 09:00:00,B.b,8000,11000
    B,2026-12-01 09:00:30,B.b,8000,10499
    B,2026-12-01 10:00:00,B.c,10499,11499
    C,2026-12-01 08:00:00,C.a,0,8000
    C,2026-12-01 09:00:00,C.b,8000,11000
    C,2026-12-01 09:00:30,C.b,8000,9000
    C,2026-12-01 10:00:00,C.c,11000,12000

    """
  emptyings = """
    A,2026-12-02 05:00:00,11500
    B,2026-12-02 05:00:00,11499
    C,2026-12-02 05:00:00,12000

    """
  with_tool(() => {
    expect sheet_of_bills(deposits, emptyings) == """
      A.a,1,0,8000,0,8000,1040
      A.b,2,1,5500,2500,3000,390
      A.c,1,0,1000,0,1000,130
      B.a,1,0,8000,0,8000,1040
      B.b,2,1,5499,3000,2499,320
      B.c,1,0,1000,0,1000,130
      C.a,1,0,8000,0,8000,1040
      C.b,2,1,4000,1000,3000,390
      C.c,1,0,1000,0,1000,130

      """
  })
}

test "records that are sent again are repeats, although one of them is a fall" with scenarios {
  deposits = """
    A,2026-12-01 08:00:00,a,0,3000
    A,2026-12-01 09:00:00,b,3000,2980
    A,2026-12-01 10:00:00,c,2980,7000
    A,2026-12-01 11:00:00,d,7000,9500
    A,2026-12-01 12:00:00,a,0,3000
    A,2026-12-01 13:00:00,b,3000,2980
    A,2026-12-01 14:00:00,c,2980,7000
    A,2026-12-01 15:00:00,d,7000,9500
    A,2026-12-01 18:00:00,e,9500,10500

    """
  emptyings = "A,2026-12-02 05:30:00,10500\n"
  with_tool(() => {
    expect sheet_of_bills(deposits, emptyings) == """
      a,2,1,6000,3000,3000,390
      b,2,2,0,0,0,0
      c,2,1,8040,4020,4020,520
      d,2,1,5000,2500,2500,320
      e,1,0,1000,0,1000,130

      """
  })
}

test "copies that follow a copied fall are repeats, and a bag that goes in and out twice isn't"
    with scenarios {
  deposits = """
    A,2026-12-01 08:00:00,A.a,0,3000
    A,2026-12-01 09:00:00,A.b,3000,2980
    A,2026-12-01 10:00:00,A.c,2980,7000
    A,2026-12-01 11:00:00,A.d,7000,9500
    A,2026-12-01 12:00:00,A.b,3000,2980
    A,2026-12-01 13:00:00,A.c,2980,7000
    A,2026-12-01 14:00:00,A.d,7000,9500
    A,2026-12-01 15:00:00,A.e,9500,10500
    B,2026-12-01 08:00:00,B.a,0,3000
    B,2026-12-01 09:00:00,B.b,3000,5000
    B,2026-12-01 10:00:00,B.b,5000,3000
    B,2026-12-01 11:00:00,B.b,3000,5000
    B,2026-12-01 12:00:00,B.b,5000,3000
    B,2026-12-01 13:00:00,B.c,3000,5000
    B,2026-12-01 14:00:00,B.d,5000,6000

    """
  emptyings = """
    A,2026-12-02 05:00:00,10500
    B,2026-12-02 05:00:00,6000

    """
  with_tool(() => {
    expect sheet_of_bills(deposits, emptyings) == """
      A.a,1,0,3000,0,3000,390
      A.b,2,2,0,0,0,0
      A.c,2,1,8040,4020,4020,520
      A.d,2,1,5000,2500,2500,320
      A.e,1,0,1000,0,1000,130
      B.a,1,0,3000,0,3000,390
      B.b,4,2,4000,0,4000,520
      B.c,1,0,2000,0,2000,260
      B.d,1,0,1000,0,1000,130

      """
  })
}

test "a heavy deposit alone never shows that a scale was settling" with scenarios {
  deposits = """
    A,2026-12-01 08:00:00,a,0,8000
    A,2026-12-01 09:00:00,b,8000,11000
    A,2026-12-01 09:00:30,b,8000,9000
    A,2026-12-01 10:00:00,h,11000,23000
    B,2026-12-01 08:00:00,a,0,8000
    B,2026-12-01 09:00:00,b,8000,11000
    B,2026-12-01 09:00:30,b,8000,9000
    B,2026-12-01 10:00:00,h,11000,23000
    B,2026-12-01 11:00:00,c,23000,24000

    """
  emptyings = """
    A,2026-12-01 05:00:00,
    A,2026-12-02 05:00:00,23000
    B,2026-12-01 05:00:00,
    B,2026-12-02 05:00:00,24000

    """
  with_tool(() => {
    expect check(deposits, emptyings) == CommandResult {
      exit_code: 1,
      stdout: """
        Checked 9 deposits in 2 bins: 1 suspect bin, 4 charges to review.
        Too few emptyings in a row could be compared to look for a bias in: A, B

        Suspect bins and periods
        Bin  From                 To                   Fault             Evidence
        B    2026-12-01 09:00:30  2026-12-01 09:00:30  repeated deposit  1 repeat charged 1,000 g again

        Charges to review
        Row  Bin  Time                 Card    Weight  Why
          3  A    2026-12-01 09:00:00  b      3,000 g  weight gone
          5  A    2026-12-01 10:00:00  h     12,000 g  unusually heavy
          8  B    2026-12-01 09:00:30  b      1,000 g  repeated deposit
          9  B    2026-12-01 10:00:00  h     12,000 g  unusually heavy

        """,
    }
  })
}
