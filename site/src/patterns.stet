// Some well-known ways to lace a shoe.
import ./threading { Threading }

pub table Pattern | label: Str     | spelling: Str {
  criss_cross     | "Criss-cross"  | "L1-R2-L3-R4-L5-R6-L6-R5-L4-R3-L2-R1"
  straight_bar    | "Straight bar" | "L1-L2-R2-R4-L4-L6-R6-R5-L5-L3-R3-R1"
  shoe_shop       | "Shoe shop"    | "L1-R6-L6-R5-L5-R4-L4-R3-L3-R2-L2-R1"
  army            | "Army"         | "L1-R2-R3-L4-L5-R6-L6-R5-R4-L3-L2-R1"
  lattice         | "Lattice"      | "L1-R4-R5-L2-L3-R6-L6-R3-R2-L5-L4-R1"
  window          | "Window"       | "L1-R2-L3-L4-R5-L6-R6-L5-R4-R3-L2-R1"
}

pub fn Pattern.threading(self) -> Threading {
  Threading.parse(@spelling) else panic("{@label} is misspelled")
}

// The pattern that this threading follows, from either end.
pub fn recognize(threading: Threading) -> Pattern? {
  Pattern.all.first_where(pattern => {
    order = pattern.threading().order
    order == threading.order or order.reversed() == threading.order
  })
}
