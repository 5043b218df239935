// The fits that can be chosen, and how each judges the rows' squeezes, which are in whole newtons.

pub table Fit | label: Str {
  even        | "Even"
  firm_ankle  | "Firm ankle"
  easy_ankle  | "Easy ankle"
}

// Both limits are snug.
pub data Band { least: Int, most: Int }

pub table Fit.band(self, row: Int) -> Band {
  :even       | _      => Band { least: 8, most: 25 }
  :firm_ankle | 0 or 1 => Band { least: 26, most: 50 }
  :firm_ankle | 2 or 3 => Band { least: 8, most: 40 }
  :firm_ankle | _      => Band { least: 8, most: 20 }
  :easy_ankle | 0 or 1 => Band { least: 2, most: 12 }
  :easy_ankle | 2 or 3 => Band { least: 4, most: 20 }
  :easy_ankle | _      => Band { least: 12, most: 25 }
}

// Claims go by these two, which spell the limits out again so as to share nothing with the code.
pub spec fn least_snug(fit: Fit, row: Int) -> Int {
  match fit {
    :even => 8
    :firm_ankle => if row < 2 { 26 } else { 8 }
    :easy_ankle => if row < 2 { 2 } else if row < 4 { 4 } else { 12 }
  }
}

pub spec fn most_snug(fit: Fit, row: Int) -> Int {
  match fit {
    :even => 25
    :firm_ankle => if row < 2 { 50 } else if row < 4 { 40 } else { 20 }
    :easy_ankle => if row < 2 { 12 } else if row < 4 { 20 } else { 25 }
  }
}

pub spec fn outside_snug(fit: Fit, row: Int, squeeze: Int) -> Int {
  (least, most) = (least_snug(fit, row), most_snug(fit, row))
  if squeeze < least { squeeze - least } else if squeeze > most { squeeze - most } else { 0 }
}

// A row's fault is how far it is from snug. That's below 0 if it's loose, and above 0 if it
// pinches.
pub fn Fit.faults(self, squeezes: [Int]) -> List<Int> {
  claim result.size == squeezes.size
  claim every row, fault in result { fault == outside_snug(self, row, squeezes[row]) }

  List.filled_by(squeezes.size, row => {
    Band { least, most } = @band(row)
    squeezes[row] - squeezes[row].clamp(least, most)
  })
}

pub type Feel = loose | snug | pinching

pub spec fn is_all_snug(faults: [Int]) -> Bool {
  every fault in faults { fault == 0 }
}

pub spec fn has_loose_row(faults: [Int]) -> Bool {
  any fault in faults { fault < 0 }
}

pub spec fn has_pinching_row(faults: [Int]) -> Bool {
  any fault in faults { fault > 0 }
}

pub fn feel(fault: Int) -> Feel {
  claim (result == :loose) == (fault < 0) and (result == :pinching) == (fault > 0)

  if fault < 0 { :loose } else if fault == 0 { :snug } else { :pinching }
}

pub fn rows_that_feel(faults: [Int], wanted: Feel) -> Int {
  claim result == match wanted {
    :loose => faults.count(fault => fault < 0)
    :snug => faults.count(fault => fault == 0)
    :pinching => faults.count(fault => fault > 0)
  }

  faults.count(fault => feel(fault) == wanted)
}

pub fn is_snug(faults: [Int]) -> Bool {
  // The foot never calls a shoe snug that's loose or pinches anywhere.
  claim result == is_all_snug(faults)

  faults.all(fault => feel(fault) == :snug)
}
