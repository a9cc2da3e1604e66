// What the checks find wrong with a scale, and the reasons that they give for reviewing a charge.

import ./records { Deposit }

pub type Fault = repeated

// A fault of one bin in one period. It puts these deposits in doubt, which are in order of time.
pub data Finding { fault: Fault, deposits: List<Deposit> } where deposits.size > 0

pub table Reason | label: Str {
  repeated       | "repeated deposit"
  heavy          | "unusually heavy"
  fell           | "reading fell"
}

pub fn Finding.reason(self) -> Reason {
  match @fault {
    :repeated => :repeated
  }
}

pub fn Finding.start(self) -> Moment { @deposits[0].time }

pub fn Finding.end(self) -> Moment { @deposits[@deposits.size - 1].time }
