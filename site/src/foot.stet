// The squashy foot: how hard it pushes back on each row of eyelets, and how it wiggles.
import ./fits { Fit }
import ./threading { Row, row_count }

pub table Shape | label: Str {
  everyday      | "Everyday"
  high_instep   | "High instep"
  wide_toes     | "Wide toes"
}

// How far each flap can close at this row before it meets the foot, in millimeters.
pub fn Shape.room(self, row: Row) -> F64 {
  match self {
    :everyday => 3.0
    :high_instep => [4.0, -1.0, -4.0, -1.0, 4.0, 5.0][row]
    :wide_toes => [6.0, 6.0, 5.0, 2.0, -2.0, -4.0][row]
  }
}

// How far the hardest wiggle swells a row, and how far a full lean carries the top one.
const swell = 6.0
const sway = 7.0

// `lean` runs from -1 at the left to 1 at the right. Leaning sends a ripple along the foot, whose
// strength is `vigor`, from 0 to 1. `fit` is how it likes to be laced, which moves nothing.
pub data Foot {
  shape: Shape = :everyday,
  fit: Fit = :even,
  lean: F64 = 0.0,
  vigor: F64 = 0.0,
  ripple: F64 = 0.0,
}

// Takes one step toward a lean.
pub fn Foot.lean_toward(edit self, aim: F64) {
  travel = (aim.clamp(-1.0, 1.0) - @lean) * 0.06
  @lean += travel
  @ripple += travel.abs() * 1.7
  @vigor += (min(travel.abs() * 70.0, 1.0) - @vigor) * 0.025
}

pub fn Foot.is_still(self) -> Bool { @vigor < 0.002 }

// How far the wiggle has swollen this row, or shrunk it if that's negative.
pub fn Foot.swelling(self, row: Row) -> F64 { swell * @vigor * (@ripple - F64(row) * 1.1).sin() }

// How far the lean has carried this row to the right. The ankle goes furthest.
pub fn Foot.offset(self, row: Row) -> F64 { sway * @lean * F64(row_count - row) / F64(row_count) }

// The push on each flap, in newtons, when both have closed by `closure` millimeters. Flesh gives
// easily at first, and then less and less.
pub fn Foot.push(self, row: Row, closure: F64) -> F64 {
  squash = max(closure - @shape.room(row) + @swelling(row), 0.0)
  squash + 0.16 * squash * squash
}
