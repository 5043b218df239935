// A hand that has hold of one strand.
import ./vector { Vector }

// A hand pulls this many newtons for each millimeter that it's aimed past the lace's reach.
const eagerness = 0.6
const strength = 45.0

// Aimed this many millimeters past it, a hand is pulling its hardest.
pub const full_overreach = strength / eagerness

// A button's hand moves this many millimeters in a step, at most.
pub const tug_speed = 0.5

// A pointer holds on until it's lifted. A tug is made by a button, and lets go when its time is up.
// So does the hand that's evening the ends, which evening.stet steers.
pub type Owner = pointer(id: Int) | tug(steps_left: Int) | evening(steps_left: Int)

// The hand's `aim` glides toward its `goal`. On a loose end, `dangling` is the length of lace that
// hangs past the fingers. A hand that `is_done` lets go without waiting for its time to be up.
pub data Hand {
  owner: Owner,
  strand: Int,
  aim: Vector,
  goal: Vector,
  dangling: F64 = 0.0,
  is_done: Bool = false,
}

pub fn Hand.glide(edit self) {
  fastest = if @owner is :tug(_) { tug_speed } else { 6.0 }
  @aim += ((@goal - @aim) * 0.15).limited_to(fastest)
}

pub fn Hand.count_down(edit self) {
  if @owner is :tug(steps_left) { @owner = :tug(steps_left - 1) }
  if @owner is :evening(steps_left) { @owner = :evening(steps_left - 1) }
}

pub fn Hand.is_evening(self) -> Bool { @owner is :evening(_) }

pub fn Hand.has_let_go(self) -> Bool {
  @is_done or (@owner is :tug(steps_left) | :evening(steps_left) and steps_left <= 0)
}

// The force of a pull that's aimed this many millimeters further than the lace will go.
pub fn pull(overreach: F64) -> F64 { (overreach * eagerness).clamp(0.0, strength) }
