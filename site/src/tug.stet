// The pulls that a button gives a strand, in place of a drag.
import ./shoe { End, Shoe, steps_per_second }
import ./vector { Vector, point }

const tug_steps = 320
const evening_steps = 5 * steps_per_second

// How far a tug hauls an end, and how much more than its slack it asks of a span, in millimeters.
const end_stroke = 90.0
const span_stroke = 60.0

pub fn tug(edit shoe: Shoe, strand: Int) {
  // A tug only puts a hand on the lace. It's the steps that move it.
  claim shoe.has_lace_and_forces_of(old shoe)

  if shoe.order().is_empty() { return }

  (place, travel) = if shoe.end_at(strand) is some(end) {
    sideways(shoe, end)
  } else {
    lifting(shoe, strand)
  }

  shoe.grab(:tug(tug_steps), strand, place, place + travel)
}

pub fn tug_both_ends(edit shoe: Shoe) {
  claim shoe.has_lace_and_forces_of(old shoe)

  for end in End.all { tug(edit shoe, shoe.strand_of(end)) }
}

// Puts a hand on a knotted shoe's shorter end, to draw it out until it matches the longer.
pub fn even_the_ends(edit shoe: Shoe) {
  claim shoe.has_lace_and_forces_of(old shoe)

  // It has five seconds, at 240 steps a second.
  claim every hand in shoe.hands {
    hand.owner == :evening(1200) or any was in old shoe.hands { identical(hand, was) }
  }

  shorter: End = if shoe.shortfall(:first) > 0.0 { :first } else { :last }
  (place, travel) = sideways(shoe, shorter)
  shoe.grab(:evening(evening_steps), shoe.strand_of(shorter), place, place + travel)
}

// Each of these says where the tug starts, and how it travels.
fn sideways(shoe: Shoe, end: End) -> (Vector, Vector) {
  heading = point(shoe.falls_to(end), -0.3).unit()
  (shoe.anchor(end) + heading * min(shoe.free_length(end), 30.0), heading * end_stroke)
}

fn lifting(shoe: Shoe, strand: Int) -> (Vector, Vector) {
  (start, stop) = (shoe.eyelet_position(strand - 1), shoe.eyelet_position(strand))
  chord = start.distance_to(stop)
  path = max(shoe.length(strand), chord) + span_stroke
  (start.toward(stop, 0.5), shoe.slack_side(strand) * ((path * path - chord * chord).sqrt() / 2.0))
}
