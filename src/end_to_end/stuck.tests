// Stuck readings, and the deposit at which a scale comes free.
import server/scenarios { CommandResult }
import ../main { check, sheet_of_bills, with_tool }

test "a stuck reading that flickers is still stuck" with scenarios {
  deposits = """
    A,2026-12-01 08:00:00,a,0,2000
    A,2026-12-01 09:00:00,b,10,4000
    A,2026-12-01 10:00:00,c,0,6000
    A,2026-12-01 11:00:00,d,10,8000
    A,2026-12-01 12:00:00,e,0,9500

    """
  emptyings = "A,2026-12-02 05:30:00,9500\n"
  with_tool(() => {
    expect check(deposits, emptyings) == CommandResult {
      exit_code: 1,
      stdout: """
        Checked 5 deposits in 1 bin: 1 suspect bin, 5 charges to review.
        Too few emptyings in a row could be compared to look for a bias in: A

        Suspect bins and periods
        Bin  From                 To                   Fault          Evidence
        A    2026-12-01 08:00:00  2026-12-01 12:00:00  stuck reading  5 deposits in a row on a frozen reading, charged 29,480 g

        Not compared with the hauler
        Bin  Loads  Deposits  Why
        A        1         5  lighter than the hauler's, but some weights are stuck, repeated or before the records

        Charges to review
        Row  Bin  Time                 Card   Weight  Why
          2  A    2026-12-01 08:00:00  a     2,000 g  stuck reading
          3  A    2026-12-01 09:00:00  b     3,990 g  stuck reading
          4  A    2026-12-01 10:00:00  c     6,000 g  stuck reading
          5  A    2026-12-01 11:00:00  d     7,990 g  stuck reading
          6  A    2026-12-01 12:00:00  e     9,500 g  stuck reading

        """,
    }
  })
}

test "two deposits share a reading if theirs are less than 20 g apart" with scenarios {
  deposits = """
    E,2026-12-01 08:00:00,E.a,1000,9000
    E,2026-12-01 09:00:00,E.b,3000,9019
    E,2026-12-01 10:00:00,E.c,6000,9000
    F,2026-12-01 08:00:00,F.a,0,20
    F,2026-12-01 09:00:00,F.b,20,40
    F,2026-12-01 10:00:00,F.c,40,60

    """
  emptyings = """
    E,2026-12-02 05:00:00,9000
    F,2026-12-02 05:00:00,60

    """
  with_tool(() => {
    expect sheet_of_bills(deposits, emptyings) == """
      E.a,1,1,8000,8000,0,0
      E.b,1,1,6019,6019,0,0
      E.c,1,1,3000,3000,0,0
      F.a,1,0,20,0,20,0
      F.b,1,0,20,0,20,0
      F.c,1,0,20,0,20,0

      """
  })
}

test "the deposit at which a stuck scale comes free is listed with the run" with scenarios {
  deposits = """
    A,2026-12-01 08:00:00,a,0,3000
    A,2026-12-01 09:00:00,b,3000,3000
    A,2026-12-01 10:00:00,c,3000,3000
    A,2026-12-01 11:00:00,d,3000,3000
    A,2026-12-01 12:00:00,e,3000,11000
    A,2026-12-01 13:00:00,f,11000,12000

    """
  emptyings = "A,2026-12-02 05:30:00,12000\n"
  with_tool(() => {
    expect check(deposits, emptyings) == CommandResult {
      exit_code: 1,
      stdout: """
        Checked 6 deposits in 1 bin: 1 suspect bin, 4 charges to review.
        Too few emptyings in a row could be compared to look for a bias in: A

        Suspect bins and periods
        Bin  From                 To                   Fault          Evidence
        A    2026-12-01 09:00:00  2026-12-01 12:00:00  stuck reading  4 deposits in a row on a frozen reading, charged 8,000 g

        Not compared with the hauler
        Bin  Loads  Deposits  Why
        A        1         6  lighter than the hauler's, but some weights are stuck, repeated or before the records

        Charges to review
        Row  Bin  Time                 Card   Weight  Why
          3  A    2026-12-01 09:00:00  b         0 g  stuck reading
          4  A    2026-12-01 10:00:00  c         0 g  stuck reading
          5  A    2026-12-01 11:00:00  d         0 g  stuck reading
          6  A    2026-12-01 12:00:00  e     8,000 g  stuck reading

        """,
    }
  })
}

test "a freed deposit is stuck only after three visits, in their load and from their reading"
    with scenarios {
  deposits = """
    A,2026-12-01 08:00:00,A.a,0,3000
    A,2026-12-01 09:00:00,A.b,3000,3000
    A,2026-12-01 10:00:00,A.c,3000,3000
    A,2026-12-01 11:00:00,A.e,3000,5000
    B,2026-12-01 08:00:00,B.a,0,3000
    B,2026-12-01 09:00:00,B.b,3000,3000
    B,2026-12-01 10:00:00,B.c,3000,3000
    B,2026-12-01 11:00:00,B.d,3000,3000
    B,2026-12-01 12:00:00,B.e,3019,15019
    B,2026-12-01 13:00:00,B.f,15019,16019
    C,2026-12-01 08:00:00,C.a,0,3000
    C,2026-12-01 09:00:00,C.b,3000,3000
    C,2026-12-01 10:00:00,C.c,3000,3000
    C,2026-12-01 11:00:00,C.d,3000,3000
    C,2026-12-01 12:00:00,C.e,3020,5020
    D,2026-12-01 08:00:00,D.b,0,0
    D,2026-12-01 09:00:00,D.c,0,0
    D,2026-12-01 10:00:00,D.d,0,0
    D,2026-12-02 08:00:00,D.e,0,2000

    """
  emptyings = """
    A,2026-12-02 05:00:00,5000
    B,2026-12-02 05:00:00,16019
    C,2026-12-02 05:00:00,5020
    D,2026-12-02 05:00:00,4000
    D,2026-12-03 05:00:00,2000

    """
  with_tool(() => {
    expect sheet_of_bills(deposits, emptyings) == """
      A.a,1,0,3000,0,3000,390
      A.b,1,0,0,0,0,0
      A.c,1,0,0,0,0,0
      A.e,1,0,2000,0,2000,260
      B.a,1,0,3000,0,3000,390
      B.b,1,1,0,0,0,0
      B.c,1,1,0,0,0,0
      B.d,1,1,0,0,0,0
      B.e,1,1,12000,12000,0,0
      B.f,1,0,1000,0,1000,130
      C.a,1,0,3000,0,3000,390
      C.b,1,1,0,0,0,0
      C.c,1,1,0,0,0,0
      C.d,1,1,0,0,0,0
      C.e,1,0,2000,0,2000,260
      D.b,1,1,0,0,0,0
      D.c,1,1,0,0,0,0
      D.d,1,1,0,0,0,0
      D.e,1,0,2000,0,2000,260

      """
  })
}

test "a freed deposit counts toward a second run only where charges would go unlisted"
    with scenarios {
  // Two more visits share its reading in A, and three in B. In C they're repeats from its start.
  deposits = """
    A,2026-12-01 08:00:00,a,500,500
    A,2026-12-01 09:00:00,b,500,500
    A,2026-12-01 10:00:00,c,500,500
    A,2026-12-01 11:00:00,d,500,9000
    A,2026-12-01 12:00:00,e,2000,9000
    A,2026-12-01 13:00:00,f,4000,9000
    B,2026-12-01 08:00:00,a,500,500
    B,2026-12-01 09:00:00,b,500,500
    B,2026-12-01 10:00:00,c,500,500
    B,2026-12-01 11:00:00,d,500,9000
    B,2026-12-01 12:00:00,e,2000,9000
    B,2026-12-01 13:00:00,f,4000,9000
    B,2026-12-01 14:00:00,g,6000,9000
    C,2026-12-01 08:00:00,a,500,500
    C,2026-12-01 09:00:00,b,500,500
    C,2026-12-01 10:00:00,c,500,500
    C,2026-12-01 11:00:00,d,500,9000
    C,2026-12-01 12:00:00,e,500,9500
    C,2026-12-01 13:00:00,f,500,9900

    """
  emptyings = """
    A,2026-12-01 05:00:00,
    A,2026-12-02 05:00:00,
    B,2026-12-01 05:00:00,
    B,2026-12-02 05:00:00,
    C,2026-12-01 05:00:00,
    C,2026-12-02 05:00:00,

    """
  with_tool(() => {
    expect check(deposits, emptyings) == CommandResult {
      exit_code: 1,
      stdout: """
        Checked 19 deposits in 3 bins: 3 suspect bins, 19 charges to review.
        Too few emptyings in a row could be compared to look for a bias in: A, B, C

        Suspect bins and periods
        Bin  From                 To                   Fault             Evidence
        A    2026-12-01 08:00:00  2026-12-01 11:00:00  stuck reading     4 deposits in a row on a frozen reading, charged 8,500 g
        A    2026-12-01 11:00:00  2026-12-01 13:00:00  stuck reading     3 deposits in a row on a frozen reading, charged 20,500 g
        B    2026-12-01 08:00:00  2026-12-01 11:00:00  stuck reading     4 deposits in a row on a frozen reading, charged 8,500 g
        B    2026-12-01 12:00:00  2026-12-01 14:00:00  stuck reading     3 deposits in a row on a frozen reading, charged 15,000 g
        C    2026-12-01 08:00:00  2026-12-01 11:00:00  stuck reading     4 deposits in a row on a frozen reading, charged 8,500 g
        C    2026-12-01 12:00:00  2026-12-01 13:00:00  repeated deposit  2 repeats charged 18,400 g again

        Not compared with the hauler
        Bin  Loads  Deposits  Why
        A        1         6  the hauler gave no weight
        B        1         7  the hauler gave no weight
        C        1         6  the hauler gave no weight

        Charges to review
        Row  Bin  Time                 Card   Weight  Why
          2  A    2026-12-01 08:00:00  a         0 g  stuck reading
          3  A    2026-12-01 09:00:00  b         0 g  stuck reading
          4  A    2026-12-01 10:00:00  c         0 g  stuck reading
          5  A    2026-12-01 11:00:00  d     8,500 g  stuck reading
          6  A    2026-12-01 12:00:00  e     7,000 g  stuck reading
          7  A    2026-12-01 13:00:00  f     5,000 g  stuck reading
          8  B    2026-12-01 08:00:00  a         0 g  stuck reading
          9  B    2026-12-01 09:00:00  b         0 g  stuck reading
         10  B    2026-12-01 10:00:00  c         0 g  stuck reading
         11  B    2026-12-01 11:00:00  d     8,500 g  stuck reading
         12  B    2026-12-01 12:00:00  e     7,000 g  stuck reading
         13  B    2026-12-01 13:00:00  f     5,000 g  stuck reading
         14  B    2026-12-01 14:00:00  g     3,000 g  stuck reading
         15  C    2026-12-01 08:00:00  a         0 g  stuck reading
         16  C    2026-12-01 09:00:00  b         0 g  stuck reading
         17  C    2026-12-01 10:00:00  c         0 g  stuck reading
         18  C    2026-12-01 11:00:00  d     8,500 g  stuck reading
         19  C    2026-12-01 12:00:00  e     9,000 g  repeated deposit
         20  C    2026-12-01 13:00:00  f     9,400 g  repeated deposit

        """,
    }
  })
}
