// The faults that a heavy deposit holds back, and those that it doesn't.
import server/scenarios { CommandResult }
import ../main { check, with_tool }
import ./samples { charges_header, held_back_deposits, held_back_emptyings }

test "a heavy deposit that's hauled with its own load doesn't hide a large creep" with scenarios {
  deposits = """
    A,2026-12-01 08:00:00,p,0,1000
    A,2026-12-01 09:00:00,q,1000,3000
    A,2026-12-02 08:00:00,p,600,1600
    A,2026-12-02 09:00:00,q,1600,3600
    A,2026-12-03 08:00:00,p,1200,2200
    A,2026-12-03 09:00:00,q,2200,14200
    A,2026-12-04 08:00:00,p,1800,2800
    A,2026-12-04 09:00:00,q,2800,4800
    A,2026-12-05 08:00:00,p,2400,3400
    A,2026-12-05 09:00:00,q,3400,5400

    """
  emptyings = """
    A,2026-12-01 05:00:00,
    A,2026-12-02 05:00:00,3000
    A,2026-12-03 05:00:00,3000
    A,2026-12-04 05:00:00,13000
    A,2026-12-05 05:00:00,3000
    A,2026-12-06 05:00:00,3000

    """
  with_tool(() => {
    expect check(deposits, emptyings) == CommandResult {
      exit_code: 1,
      stdout: """
        Checked 10 deposits in 1 bin: 1 suspect bin, 10 charges to review.

        Suspect bins and periods
        Bin  From                 To                   Fault                  Evidence
        A    2026-12-01 08:00:00  2026-12-05 09:00:00  creeping empty weight  the empty bin went from 0 g to 2,400 g

        Charges to review
        Row  Bin  Time                 Card    Weight  Why
          2  A    2026-12-01 08:00:00  p      1,000 g  creeping empty weight
          3  A    2026-12-01 09:00:00  q      2,000 g  creeping empty weight
          4  A    2026-12-02 08:00:00  p      1,000 g  creeping empty weight
          5  A    2026-12-02 09:00:00  q      2,000 g  creeping empty weight
          6  A    2026-12-03 08:00:00  p      1,000 g  creeping empty weight
          7  A    2026-12-03 09:00:00  q     12,000 g  creeping empty weight; unusually heavy
          8  A    2026-12-04 08:00:00  p      1,000 g  creeping empty weight
          9  A    2026-12-04 09:00:00  q      2,000 g  creeping empty weight
         10  A    2026-12-05 08:00:00  p      1,000 g  creeping empty weight
         11  A    2026-12-05 09:00:00  q      2,000 g  creeping empty weight

        """,
    }
  })
}

test "a bias that a heavy deposit holds back is shown, and makes no suspect" with scenarios {
  emptyings = "A,2026-12-01 05:00:00,\n{held_back_emptyings}"
  with_tool(() => {
    expect check(held_back_deposits, emptyings) == CommandResult {
      exit_code: 1,
      stdout: """
        Checked 10 deposits in 1 bin: 0 suspect bins, 1 charge to review.

        Held back by a heavy deposit
        Bin  From                 To                   Fault       Evidence
        A    2026-12-01 08:00:00  2026-12-05 09:00:00  reads high  5 emptyings charged 42,900 g, hauled 33,000 g (+30%)

        Charges to review
        Row  Bin  Time                 Card    Weight  Why
          7  A    2026-12-03 09:00:00  q     13,000 g  unusually heavy

        """,
    }

    expect check(held_back_deposits, emptyings, "--csv") == CommandResult {
      exit_code: 1,
      stdout: charges_header + "7,A,2026-12-03 09:00:00,q,3900,16900,13000,unusually heavy\r\n",
      stderr: """
        Held back by a heavy deposit
        Bin  From                 To                   Fault       Evidence
        A    2026-12-01 08:00:00  2026-12-05 09:00:00  reads high  5 emptyings charged 42,900 g, hauled 33,000 g (+30%)

        """,
    }
  })
}

test "what's held back comes after the suspects, and before what wasn't compared" with scenarios {
  deposits = """
    A,2026-12-01 08:00:00,p,0,1000
    A,2026-12-01 09:00:00,q,1000,3000
    A,2026-12-02 08:00:00,p,200,1300
    A,2026-12-02 09:00:00,q,1300,3400
    A,2026-12-03 08:00:00,p,400,3600
    A,2026-12-03 09:00:00,q,3600,15600
    A,2026-12-04 08:00:00,p,12400,13700
    A,2026-12-04 09:00:00,q,13700,16000
    B,2026-12-01 08:00:00,p,0,3000
    B,2026-12-02 08:00:00,p,0,3600
    B,2026-12-03 08:00:00,p,0,4500
    B,2026-12-04 08:00:00,p,0,1700

    """
  emptyings = """
    A,2026-12-01 05:00:00,
    A,2026-12-02 05:00:00,3000
    A,2026-12-03 05:00:00,3200
    A,2026-12-04 05:00:00,3200
    A,2026-12-05 05:00:00,15600
    B,2026-12-01 05:00:00,
    B,2026-12-02 05:00:00,2000
    B,2026-12-03 05:00:00,2400
    B,2026-12-04 05:00:00,3000
    B,2026-12-05 05:00:00,

    """
  with_tool(() => {
    expect check(deposits, emptyings) == CommandResult {
      exit_code: 1,
      stdout: """
        Checked 12 deposits in 2 bins: 1 suspect bin, 4 charges to review.

        Suspect bins and periods
        Bin  From                 To                   Fault       Evidence
        B    2026-12-01 08:00:00  2026-12-03 08:00:00  reads high  3 emptyings charged 11,100 g, hauled 7,400 g (+50%)

        Held back by a heavy deposit
        Bin  From                 To                   Fault                  Evidence
        A    2026-12-01 08:00:00  2026-12-04 09:00:00  creeping empty weight  the empty bin went from 0 g to 12,400 g

        Not compared with the hauler
        Bin  Loads  Deposits  Why
        B        1         1  the hauler gave no weight

        Charges to review
        Row  Bin  Time                 Card    Weight  Why
          7  A    2026-12-03 09:00:00  q     12,000 g  unusually heavy
         10  B    2026-12-01 08:00:00  p      3,000 g  reads high
         11  B    2026-12-02 08:00:00  p      3,600 g  reads high
         12  B    2026-12-03 08:00:00  p      4,500 g  reads high

        """,
    }

    expect check(deposits, emptyings, "--csv").stderr == """
      Held back by a heavy deposit
      Bin  From                 To                   Fault                  Evidence
      A    2026-12-01 08:00:00  2026-12-04 09:00:00  creeping empty weight  the empty bin went from 0 g to 12,400 g

      Not compared with the hauler
      Bin  Loads  Deposits  Why
      B        1         1  the hauler gave no weight

      """
  })
}

test "the part of a heavy deposit that sticks and then goes is no creep" with scenarios {
  deposits = """
    A,2026-12-01 08:00:00,a,0,2000
    A,2026-12-01 09:00:00,b,2000,3500
    A,2026-12-02 08:00:00,a,0,2000
    A,2026-12-02 09:00:00,b,2000,3500
    A,2026-12-03 08:00:00,a,0,2000
    A,2026-12-03 09:00:00,h,2000,14000
    A,2026-12-03 10:00:00,c,14000,15500
    A,2026-12-04 08:00:00,a,4500,6500
    A,2026-12-04 09:00:00,b,6500,8000
    A,2026-12-05 08:00:00,a,3000,5000
    A,2026-12-05 09:00:00,b,5000,6500
    A,2026-12-06 08:00:00,a,1500,3500
    A,2026-12-06 09:00:00,b,3500,5000
    A,2026-12-07 08:00:00,a,0,2000
    A,2026-12-07 09:00:00,b,2000,3500
    A,2026-12-08 08:00:00,a,0,2000
    A,2026-12-08 09:00:00,b,2000,3500

    """
  emptyings = """
    A,2026-12-01 05:00:00,
    A,2026-12-02 05:00:00,3500
    A,2026-12-03 05:00:00,3500
    A,2026-12-04 05:00:00,11000
    A,2026-12-05 05:00:00,5000
    A,2026-12-06 05:00:00,5000
    A,2026-12-07 05:00:00,5000
    A,2026-12-08 05:00:00,3500
    A,2026-12-09 05:00:00,3500

    """
  with_tool(() => {
    expect check(deposits, emptyings) == CommandResult {
      exit_code: 1,
      stdout: """
        Checked 17 deposits in 1 bin: 0 suspect bins, 1 charge to review.

        Held back by a heavy deposit
        Bin  From                 To                   Fault                  Evidence
        A    2026-12-04 08:00:00  2026-12-07 09:00:00  creeping empty weight  the empty bin went from 4,500 g to 0 g
        A    2026-12-04 08:00:00  2026-12-06 09:00:00  reads low              3 emptyings charged 10,500 g, hauled 15,000 g (-30%)

        Charges to review
        Row  Bin  Time                 Card    Weight  Why
          7  A    2026-12-03 09:00:00  h     12,000 g  unusually heavy

        """,
    }
  })
}

test "a jump after a heavy deposit is its remains, unless the hauler is under 500 g short"
    with scenarios {
  // The third load is 499 g short in A, 500 g short in B, and isn't weighed in C.
  deposits = """
    A,2026-12-01 08:00:00,a,0,2000
    A,2026-12-01 09:00:00,b,2000,3500
    A,2026-12-02 08:00:00,a,200,2200
    A,2026-12-02 09:00:00,b,2200,3700
    A,2026-12-03 08:00:00,a,400,2400
    A,2026-12-03 09:00:00,b,2400,14400
    A,2026-12-04 08:00:00,a,900,2900
    A,2026-12-04 09:00:00,b,2900,4400
    B,2026-12-01 08:00:00,a,0,2000
    B,2026-12-01 09:00:00,b,2000,3500
    B,2026-12-02 08:00:00,a,200,2200
    B,2026-12-02 09:00:00,b,2200,3700
    B,2026-12-03 08:00:00,a,400,2400
    B,2026-12-03 09:00:00,b,2400,14400
    B,2026-12-04 08:00:00,a,900,2900
    B,2026-12-04 09:00:00,b,2900,4400
    C,2026-12-01 08:00:00,a,0,2000
    C,2026-12-01 09:00:00,b,2000,3500
    C,2026-12-02 08:00:00,a,200,2200
    C,2026-12-02 09:00:00,b,2200,3700
    C,2026-12-03 08:00:00,a,400,2400
    C,2026-12-03 09:00:00,b,2400,14400
    C,2026-12-04 08:00:00,a,900,2900
    C,2026-12-04 09:00:00,b,2900,4400

    """
  emptyings = """
    A,2026-12-01 05:00:00,
    A,2026-12-02 05:00:00,3500
    A,2026-12-03 05:00:00,3500
    A,2026-12-04 05:00:00,13501
    A,2026-12-05 05:00:00,3500
    B,2026-12-01 05:00:00,
    B,2026-12-02 05:00:00,3500
    B,2026-12-03 05:00:00,3500
    B,2026-12-04 05:00:00,13500
    B,2026-12-05 05:00:00,3500
    C,2026-12-01 05:00:00,
    C,2026-12-02 05:00:00,3500
    C,2026-12-03 05:00:00,3500
    C,2026-12-04 05:00:00,
    C,2026-12-05 05:00:00,3500

    """
  with_tool(() => {
    expect check(deposits, emptyings) == CommandResult {
      exit_code: 1,
      stdout: """
        Checked 24 deposits in 3 bins: 1 suspect bin, 10 charges to review.
        Too few emptyings in a row could be compared to look for a bias in: C

        Suspect bins and periods
        Bin  From                 To                   Fault                  Evidence
        A    2026-12-01 08:00:00  2026-12-04 09:00:00  creeping empty weight  the empty bin went from 0 g to 900 g

        Held back by a heavy deposit
        Bin  From                 To                   Fault                  Evidence
        B    2026-12-01 08:00:00  2026-12-04 09:00:00  creeping empty weight  the empty bin went from 0 g to 900 g
        C    2026-12-01 08:00:00  2026-12-04 09:00:00  creeping empty weight  the empty bin went from 0 g to 900 g

        Not compared with the hauler
        Bin  Loads  Deposits  Why
        C        1         2  the hauler gave no weight

        Charges to review
        Row  Bin  Time                 Card    Weight  Why
          2  A    2026-12-01 08:00:00  a      2,000 g  creeping empty weight
          3  A    2026-12-01 09:00:00  b      1,500 g  creeping empty weight
          4  A    2026-12-02 08:00:00  a      2,000 g  creeping empty weight
          5  A    2026-12-02 09:00:00  b      1,500 g  creeping empty weight
          6  A    2026-12-03 08:00:00  a      2,000 g  creeping empty weight
          7  A    2026-12-03 09:00:00  b     12,000 g  creeping empty weight; unusually heavy
          8  A    2026-12-04 08:00:00  a      2,000 g  creeping empty weight
          9  A    2026-12-04 09:00:00  b      1,500 g  creeping empty weight
         15  B    2026-12-03 09:00:00  b     12,000 g  unusually heavy
         23  C    2026-12-03 09:00:00  b     12,000 g  unusually heavy

        """,
    }
  })
}

test "neither remains that go slowly nor a leftover that goes late make a suspect" with scenarios {
  deposits = """
    A,2026-12-01 08:00:00,a,0,2000
    A,2026-12-01 09:00:00,b,2000,3500
    A,2026-12-02 08:00:00,a,0,2000
    A,2026-12-02 09:00:00,b,2000,14000
    A,2026-12-03 08:00:00,a,4500,6500
    A,2026-12-03 09:00:00,b,6500,8000
    A,2026-12-04 08:00:00,a,3750,5750
    A,2026-12-04 09:00:00,b,5750,7250
    A,2026-12-05 08:00:00,a,3000,5000
    A,2026-12-05 09:00:00,b,5000,6500
    A,2026-12-06 08:00:00,a,2250,4250
    A,2026-12-06 09:00:00,b,4250,5750
    A,2026-12-07 08:00:00,a,1500,3500
    A,2026-12-07 09:00:00,b,3500,5000
    A,2026-12-08 08:00:00,a,750,2750
    A,2026-12-08 09:00:00,b,2750,4250
    A,2026-12-09 08:00:00,a,0,2000
    A,2026-12-09 09:00:00,b,2000,3500
    B,2026-12-01 08:00:00,a,0,2000
    B,2026-12-01 09:00:00,b,2000,14000
    B,2026-12-02 08:00:00,a,12000,14000
    B,2026-12-02 09:00:00,b,14000,15500
    B,2026-12-03 08:00:00,a,12000,14000
    B,2026-12-03 09:00:00,b,14000,15500
    B,2026-12-04 08:00:00,a,12000,14000
    B,2026-12-04 09:00:00,b,14000,15500
    B,2026-12-05 08:00:00,a,12000,14000
    B,2026-12-05 09:00:00,b,14000,15500
    B,2026-12-06 08:00:00,a,0,2000
    B,2026-12-06 09:00:00,b,2000,3500
    B,2026-12-07 08:00:00,a,0,2000
    B,2026-12-07 09:00:00,b,2000,3500

    """
  emptyings = """
    A,2026-12-01 05:00:00,
    A,2026-12-02 05:00:00,3500
    A,2026-12-03 05:00:00,9500
    A,2026-12-04 05:00:00,4250
    A,2026-12-05 05:00:00,4250
    A,2026-12-06 05:00:00,4250
    A,2026-12-07 05:00:00,4250
    A,2026-12-08 05:00:00,4250
    A,2026-12-09 05:00:00,4250
    A,2026-12-10 05:00:00,3500
    B,2026-12-01 05:00:00,
    B,2026-12-02 05:00:00,2000
    B,2026-12-03 05:00:00,3500
    B,2026-12-04 05:00:00,3500
    B,2026-12-05 05:00:00,3500
    B,2026-12-06 05:00:00,15500
    B,2026-12-07 05:00:00,4500
    B,2026-12-08 05:00:00,4500

    """
  with_tool(() => {
    expect check(deposits, emptyings) == CommandResult {
      exit_code: 1,
      stdout: """
        Checked 32 deposits in 2 bins: 0 suspect bins, 2 charges to review.

        Held back by a heavy deposit
        Bin  From                 To                   Fault                  Evidence
        A    2026-12-03 08:00:00  2026-12-09 09:00:00  creeping empty weight  the empty bin went from 4,500 g to 0 g
        A    2026-12-03 08:00:00  2026-12-08 09:00:00  reads low              6 emptyings charged 21,000 g, hauled 25,500 g (-18%)
        B    2026-12-05 08:00:00  2026-12-07 09:00:00  reads low              3 emptyings charged 10,500 g, hauled 24,500 g (-57%)

        Charges to review
        Row  Bin  Time                 Card    Weight  Why
          5  A    2026-12-02 09:00:00  b     12,000 g  unusually heavy
         21  B    2026-12-01 09:00:00  b     12,000 g  unusually heavy

        """,
    }
  })
}
