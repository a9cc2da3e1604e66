// The rows of files, and the headers of sheets, that several subjects' tests share.

pub const charges_header = "\u{feff}row,bin,time,card,before_g,after_g,charged_g,why\r\n"
pub const bills_header = "\u{feff}card,deposits,to_review,recorded_g,taken_off_g,billed_g,won\r\n"
pub const statement_header = "\u{feff}row,bin,time,recorded_g,billed_g,why\r\n"

pub const one_deposit = "A,2027-01-05 07:30,1203,0,800\n"
pub const one_emptying = "A,2027-01-06 06:00,800\n"

// Three days at two bins, with nothing to review.
pub const sound_deposits = """
  A,2026-12-01 08:00:00,101-302,0,1540
  A,2026-12-01 19:00:00,101-1103,1540,9230
  A,2026-12-02 08:00:00,101-302,10,1540
  A,2026-12-02 09:00:00,101-705,1540,1530
  A,2026-12-03 08:00:00,101-1103,0,70
  A,2026-12-03 09:00:00,101-302,70,1600
  B,2026-12-03 21:00:00,101-302,0,785

  """

pub const sound_emptyings = """
  A,2026-12-02 05:00:00,9000
  A,2026-12-03 05:00:00,1500
  A,2026-12-04 05:00:00,1600
  B,2026-12-04 05:00:00,800

  """

// A scale that reads high across the end of November, with a repeat and a lean.
pub const high_deposits = """
  A,2026-11-29 08:00:00,p,0,2000
  A,2026-11-29 09:00:00,q,2000,4000
  A,2026-11-29 10:00:00,r,4000,6000
  A,2026-11-30 20:00:00,p,0,3100
  A,2026-11-30 23:59:59,q,3100,5400
  A,2026-12-01 00:00:00,r,5400,7000
  A,2026-12-01 08:00:00,q,0,6000
  A,2026-12-01 08:00:03,q,0,6000
  A,2026-12-01 09:00:00,p,6000,8400
  A,2026-12-01 10:00:00,r,7200,9600
  A,2026-12-02 08:00:00,q,0,3500
  A,2026-12-02 09:00:00,p,3500,6000
  A,2026-12-02 10:00:00,s,4000,5000
  A,2026-12-03 08:00:00,q,0,2200

  """

pub const high_emptyings = """
  A,2026-11-30 05:00:00,5000
  A,2026-12-01 05:00:00,6000
  A,2026-12-02 05:00:00,8006
  A,2026-12-03 05:00:00,5100
  A,2026-12-04 05:00:00,2100

  """

// Five days that read 30% high, with a heavy deposit in the middle one.
pub const held_back_deposits = """
  A,2026-12-01 08:00:00,p,0,3900
  A,2026-12-01 09:00:00,q,3900,6500
  A,2026-12-02 08:00:00,p,0,3900
  A,2026-12-02 09:00:00,q,3900,6500
  A,2026-12-03 08:00:00,p,0,3900
  A,2026-12-03 09:00:00,q,3900,16900
  A,2026-12-04 08:00:00,p,0,3900
  A,2026-12-04 09:00:00,q,3900,6500
  A,2026-12-05 08:00:00,p,0,3900
  A,2026-12-05 09:00:00,q,3900,6500

  """

pub const held_back_emptyings = """
  A,2026-12-02 05:00:00,5000
  A,2026-12-03 05:00:00,5000
  A,2026-12-04 05:00:00,13000
  A,2026-12-05 05:00:00,5000
  A,2026-12-06 05:00:00,5000

  """
