// Creeping empty weights.
import server/scenarios { CommandResult }
import ../main { check, with_tool }

test "one odd empty weight hides no creep, and one jump makes none" with scenarios {
  deposits = """
    A,2026-12-01 08:00:00,a,0,2000
    A,2026-12-01 09:00:00,b,2000,3500
    A,2026-12-02 08:00:00,a,-150,1850
    A,2026-12-02 09:00:00,b,1850,3350
    A,2026-12-03 08:00:00,a,-300,1700
    A,2026-12-03 09:00:00,b,1700,3200
    A,2026-12-04 08:00:00,a,4000,6000
    A,2026-12-04 09:00:00,b,6000,7500
    A,2026-12-05 08:00:00,a,-450,1550
    A,2026-12-05 09:00:00,b,1550,3050
    A,2026-12-06 08:00:00,a,-600,1400
    A,2026-12-06 09:00:00,b,1400,2900
    B,2026-12-01 08:00:00,a,0,2000
    B,2026-12-01 09:00:00,b,2000,3500
    B,2026-12-02 08:00:00,a,0,2000
    B,2026-12-02 09:00:00,b,2000,3500
    B,2026-12-03 08:00:00,a,3000,5000
    B,2026-12-03 09:00:00,b,5000,6500
    B,2026-12-04 08:00:00,a,3000,5000
    B,2026-12-04 09:00:00,b,5000,6500
    B,2026-12-05 08:00:00,a,3000,5000
    B,2026-12-05 09:00:00,b,5000,6500

    """
  emptyings = """
    A,2026-12-01 05:00:00,
    A,2026-12-02 05:00:00,3500
    A,2026-12-03 05:00:00,3500
    A,2026-12-04 05:00:00,3500
    A,2026-12-05 05:00:00,3500
    A,2026-12-06 05:00:00,3500
    A,2026-12-07 05:00:00,3500
    B,2026-12-01 05:00:00,
    B,2026-12-02 05:00:00,3500
    B,2026-12-03 05:00:00,3500
    B,2026-12-04 05:00:00,3500
    B,2026-12-05 05:00:00,3500
    B,2026-12-06 05:00:00,3500

    """
  with_tool(() => {
    expect check(deposits, emptyings) == CommandResult {
      exit_code: 1,
      stdout: """
        Checked 22 deposits in 2 bins: 1 suspect bin, 12 charges to review.

        Suspect bins and periods
        Bin  From                 To                   Fault                  Evidence
        A    2026-12-01 08:00:00  2026-12-06 09:00:00  creeping empty weight  the empty bin went from 0 g to -600 g

        Charges to review
        Row  Bin  Time                 Card   Weight  Why
          2  A    2026-12-01 08:00:00  a     2,000 g  creeping empty weight
          3  A    2026-12-01 09:00:00  b     1,500 g  creeping empty weight
          4  A    2026-12-02 08:00:00  a     2,000 g  creeping empty weight
          5  A    2026-12-02 09:00:00  b     1,500 g  creeping empty weight
          6  A    2026-12-03 08:00:00  a     2,000 g  creeping empty weight
          7  A    2026-12-03 09:00:00  b     1,500 g  creeping empty weight
          8  A    2026-12-04 08:00:00  a     2,000 g  creeping empty weight
          9  A    2026-12-04 09:00:00  b     1,500 g  creeping empty weight
         10  A    2026-12-05 08:00:00  a     2,000 g  creeping empty weight
         11  A    2026-12-05 09:00:00  b     1,500 g  creeping empty weight
         12  A    2026-12-06 08:00:00  a     2,000 g  creeping empty weight
         13  A    2026-12-06 09:00:00  b     1,500 g  creeping empty weight

        """,
    }
  })
}
