// The pulls that a button gives a strand, in place of a drag.
import ./shoe { End, Shoe }
import ./vector { Vector }

const tug_steps = 320

// A tug asks this many millimeters of a span, beyond its slack.
const span_stroke = 60.0

pub fn tug(edit shoe: Shoe, strand: Int) {
  // A tug only puts a hand on the lace. It's the steps that move it.
  claim shoe.has_lengths_forces_and_locks_of(old shoe)

  if shoe.order().is_empty() { return }

  (place, travel) = if shoe.end_at(strand) is some(end) {
    shoe.sideways_stroke(end)
  } else {
    lifting(shoe, strand)
  }

  shoe.grab(:tug(tug_steps), strand, place, place + travel)
}

pub fn tug_both_ends(edit shoe: Shoe) {
  claim shoe.has_lengths_forces_and_locks_of(old shoe)

  for end in End.all { tug(edit shoe, shoe.strand_of(end)) }
}

// Where a tug takes hold of a span, and how it travels.
fn lifting(shoe: Shoe, strand: Int) -> (Vector, Vector) {
  (start, stop) = (shoe.eyelet_position(strand - 1), shoe.eyelet_position(strand))
  chord = start.distance_to(stop)
  path = max(shoe.length(strand), chord) + span_stroke
  (start.toward(stop, 0.5), shoe.slack_side(strand) * ((path * path - chord * chord).sqrt() / 2.0))
}
