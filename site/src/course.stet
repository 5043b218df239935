// Where each strand runs, in millimeters. This turns the shoe's geometry into the whole numbers
// that the lace's rules work on.
import ./friction { Turn, newton }
import ./hand { Hand }
import ./lace { Reach, Route, millimeter, stiffness, total_length }
import ./vector { Vector }

// A hand lifts the lace off the shoe, so only this share of its pull drags the leather sideways.
const lifted_share = 0.5

// `from_start` and `from_stop` point along the strand from its two eyelets. A loose end has one
// eyelet, and they're the same. `share` is how much of its tension drags on them.
pub data Course {
  reach: F64,
  from_start: Vector,
  from_stop: Vector,
  share: F64 = 1.0,
  fingers: Vector? = none,
}

pub fn in_millimeters(length: Int) -> F64 { F64(length) / F64(millimeter) }
pub fn in_newtons(force: Int) -> F64 { F64(force) / F64(newton) }

// How many millimeters a strand stretches under a hand that's aimed this far past its reach.
fn stretch(overreach: F64) -> F64 {
  hand.pull(overreach) * F64(newton) / F64(stiffness * millimeter)
}

// The newtons in a strand of this length that has to reach this far.
pub fn unrounded_tension(reach: F64, length: F64) -> F64 {
  max(reach - length, 0.0) * F64(stiffness * millimeter) / F64(newton)
}

// A span runs straight from one eyelet to the next, unless a finger has hooked it.
pub fn span(start: Vector, stop: Vector, length: F64, holder: Hand?) -> Course {
  chord = start.distance_to(stop)
  held = holder else return Course {
    reach: chord,
    from_start: start.direction_to(stop),
    from_stop: stop.direction_to(start),
  }

  taut = max(chord, length)
  wanted = detour(start, held.aim, stop)
  reach = if wanted <= taut { wanted } else { taut + stretch(wanted - taut) }
  fingers = furthest_toward(held.aim, start, stop, reach)
  Course {
    reach,
    from_start: start.direction_to(fingers),
    from_stop: stop.direction_to(fingers),
    share: lifted_share + (1.0 - lifted_share) * (chord / max(reach, 1.0)).powi(8),
    fingers,
  }
}

fn detour(start: Vector, by_way_of: Vector, stop: Vector) -> F64 {
  start.distance_to(by_way_of) + by_way_of.distance_to(stop)
}

// How far toward `aim` a finger can draw a span that will reach only so far.
fn furthest_toward(aim: Vector, start: Vector, stop: Vector, reach: F64) -> Vector {
  var near = start.toward(stop, 0.5), far = aim
  for _ in 0..16 {
    middle = near.toward(far, 0.5)
    if detour(start, middle, stop) <= reach { near = middle } else { far = middle }
  }

  near
}

// A free end lies slack along `heading`, unless a hand has it.
pub fn free_end(eyelet: Vector, heading: Vector, length: F64, holder: Hand?) -> Course {
  held = holder else return Course { reach: 0.0, from_start: heading, from_stop: heading }
  (reach, fingers) = haul(eyelet, length, held)
  direction = eyelet.direction_to(fingers)
  Course { reach, from_start: direction, from_stop: direction, share: lifted_share, fingers }
}

// A knotted end runs to the knot, which keeps `tail` millimeters of it from slipping back.
pub fn knotted_end(eyelet: Vector, knot: Vector, tail: F64, length: F64, holder: Hand?) -> Course {
  inside = eyelet.distance_to(knot)
  direction = eyelet.direction_to(knot)
  kept = Course { reach: inside + tail, from_start: direction, from_stop: direction }
  held = holder else return kept
  (outside, fingers) = haul(knot, length - inside, held)
  Course { ..kept, reach: inside + max(outside, tail), fingers }
}

// How far a hand makes an end reach from its anchor, and where the fingers get to.
fn haul(anchor: Vector, length: F64, held: Hand) -> (F64, Vector) {
  wanted = anchor.distance_to(held.aim) + held.dangling
  if wanted <= length { return (wanted, held.aim) }
  reach = length + stretch(wanted - length)

  // If the end is being drawn back in, the fingers give up some of what dangles.
  (reach, anchor + anchor.direction_to(held.aim) * max(reach - held.dangling, min(reach, 8.0)))
}

pub fn route_of(courses: [Course]) -> Route {
  require courses.size > 0

  Route {
    reaches: courses.map(course => whole_reach(course.reach)),
    turns: List.filled_by(
      courses.size - 1,
      at => turn_between(courses[at].from_stop, courses[at + 1].from_start),
    ),
  }
}

pub fn whole_reach(millimeters: F64) -> Reach {
  (millimeters * F64(millimeter)).round().to_int_clamped(0, 10 * total_length)
}

// Both directions point away from the eyelet, so opposite ones make no turn at all.
fn turn_between(one: Vector, other: Vector) -> Turn {
  (-one.dot(other)).clamp(-1.0, 1.0).acos().to_degrees().round().to_int_clamped(0, 180)
}
