// A hand that has hold of one strand.
import ./vector { Vector }

// A hand pulls this many newtons for each millimeter that it's aimed past the lace's reach.
const eagerness = 0.6
const strength = 45.0

// A button's hand moves this many millimeters in a step, at most.
const tug_speed = 0.5

// Evening aims this many millimeters past the lace's reach for each one that its end is short.
// Much less, and it would give up short of even. Much more, and the knot would keep too much.
const keenness = 20.0

// A pointer holds on until it's lifted. A tug is made by a button, and lets go by itself. So does
// the hand that's evening the ends, which may finish early.
pub type Owner = pointer(id: Int) | tug(steps_left: Int) | evening(steps_left: Int)

// The hand's `aim` glides toward its `goal`. On a loose end, `dangling` is the length of lace that
// hangs past the fingers.
pub data Hand { owner: Owner, strand: Int, aim: Vector, goal: Vector, dangling: F64 = 0.0 }

pub fn Hand.glide(edit self) {
  fastest = if @owner is :tug(_) { tug_speed } else { 6.0 }
  @aim += ((@goal - @aim) * 0.15).limited_to(fastest)
}

pub fn Hand.count_down(edit self) {
  if @owner is :tug(steps_left) { @owner = :tug(steps_left - 1) }
  if @owner is :evening(steps_left) { @owner = :evening(steps_left - 1) }
}

// Draws out an end that's `shortfall` millimeters short of the other, and has `length` of them
// beyond its anchor. The knot keeps all that's drawn, so this eases off as the gap closes.
// It returns true once it's easing off, since the stretch in the end will then draw out the rest.
pub fn Hand.draw_out(edit self, anchor: Vector, length: F64, shortfall: F64) -> Bool {
  overreach = anchor.distance_to(@aim) + @dangling - length
  travel = min((shortfall * keenness).clamp(0.0, strength / eagerness) - overreach, tug_speed)

  // Past its goal the hand might leave the picture, so it takes lace through its fingers instead.
  moved = min(travel, anchor.distance_to(@goal) - anchor.distance_to(@aim))
  @aim = anchor + anchor.direction_to(@goal) * (anchor.distance_to(@aim) + moved)
  @dangling += travel - moved
  shortfall * keenness <= overreach
}

pub fn Hand.is_evening(self) -> Bool { @owner is :evening(_) }

pub fn Hand.has_let_go(self) -> Bool {
  @owner is :tug(steps_left) | :evening(steps_left) and steps_left <= 0
}

// The force of a pull that's aimed this many millimeters further than the lace will go.
pub fn pull(overreach: F64) -> F64 { (overreach * eagerness).clamp(0.0, strength) }
