// A hand that has hold of one strand.
import ./vector { Vector }

// A hand pulls this many newtons for each millimeter that it's aimed past the lace's reach.
const eagerness = 0.6
const strength = 45.0

// A pointer holds on until it's lifted. A tug is made by a button, and lets go by itself.
pub type Owner = pointer(id: Int) | tug(steps_left: Int)

// The hand's `aim` glides toward its `goal`. On a loose end, `dangling` is the length of lace that
// hangs past the fingers.
pub data Hand { owner: Owner, strand: Int, aim: Vector, goal: Vector, dangling: F64 = 0.0 }

pub fn Hand.glide(edit self) {
  fastest = if @owner is :tug(_) { 0.5 } else { 6.0 }
  @aim += ((@goal - @aim) * 0.15).limited_to(fastest)
  if @owner is :tug(steps_left) { @owner = :tug(steps_left - 1) }
}

pub fn Hand.has_let_go(self) -> Bool { @owner is :tug(steps_left) and steps_left <= 0 }

// The force of a pull that's aimed this many millimeters further than the lace will go.
pub fn pull(overreach: F64) -> F64 { (overreach * eagerness).clamp(0.0, strength) }
