// Weight that has gone by the next deposit.
import server/scenarios { CommandResult }
import ../main { check, with_tool }

test "a lean is listed whether or not it's heavy, and makes no suspect" with scenarios {
  deposits = """
    A,2026-12-01 08:00:00,c1,0,9000
    A,2026-12-01 08:30:00,c2,9000,17000
    A,2026-12-01 09:00:00,c3,17000,26000
    A,2026-12-01 09:30:00,c4,17000,18500
    A,2026-12-01 10:00:00,c5,18500,30500
    A,2026-12-01 10:30:00,c6,19300,20000

    """
  emptyings = """
    A,2026-12-01 05:00:00,
    A,2026-12-02 05:00:00,20000

    """
  with_tool(() => {
    expect check(deposits, emptyings) == CommandResult {
      exit_code: 1,
      stdout: """
        Checked 6 deposits in 1 bin: 0 suspect bins, 2 charges to review.
        Too few emptyings in a row could be compared to look for a bias in: A

        Charges to review
        Row  Bin  Time                 Card    Weight  Why
          4  A    2026-12-01 09:00:00  c3     9,000 g  weight gone
          6  A    2026-12-01 10:00:00  c5    12,000 g  unusually heavy; weight gone

        """,
    }
  })
}

test "weight has gone only within its limits, and not beside a repeat" with scenarios {
  deposits = """
    A,2026-12-01 08:00:00,c1,0,4000
    A,2026-12-01 08:30:00,c2,3500,6000
    A,2026-12-01 09:00:00,c3,5499,7000
    A,2026-12-01 09:30:00,c4,7000,8000
    A,2026-12-01 10:00:00,c5,6981,7600
    A,2026-12-01 10:30:00,c6,7600,8700
    A,2026-12-01 11:00:00,c7,7580,8200
    A,2026-12-01 11:30:00,c8,8200,9400
    A,2026-12-01 12:00:00,c9,8200,9400
    A,2026-12-01 12:30:00,c10,9400,10200
    A,2026-12-01 13:00:00,c11,9400,11000

    """
  emptyings = """
    A,2026-12-01 05:00:00,
    A,2026-12-02 05:00:00,11000

    """
  with_tool(() => {
    expect check(deposits, emptyings) == CommandResult {
      exit_code: 1,
      stdout: """
        Checked 11 deposits in 1 bin: 1 suspect bin, 4 charges to review.
        Too few emptyings in a row could be compared to look for a bias in: A

        Suspect bins and periods
        Bin  From                 To                   Fault             Evidence
        A    2026-12-01 12:00:00  2026-12-01 13:00:00  repeated deposit  2 repeats charged 2,800 g again

        Charges to review
        Row  Bin  Time                 Card   Weight  Why
          3  A    2026-12-01 08:30:00  c2    2,500 g  weight gone
          5  A    2026-12-01 09:30:00  c4    1,000 g  weight gone
         10  A    2026-12-01 12:00:00  c9    1,200 g  repeated deposit
         12  A    2026-12-01 13:00:00  c11   1,600 g  repeated deposit

        """,
    }
  })
}
