// "Even the ends", where a hand draws a knotted shoe's shorter end out to the length of the longer.
//
// 1. `start_evening` puts the hand on the shorter end, if `bench.even_the_ends` finds them uneven.
// 2. In each step, `draw_out` steers the hand, and `tail_while_evening` holds the longer end.
// 3. The hand lets go once it's done or its time is up, unless another move calls `stop_evening`.
// 4. When the shoe has settled, `bench.report_ends` says how the ends stand.
part of shoe

const evening_steps = 5 * steps_per_second

// Evening aims this many millimeters past the lace's reach for each one that its end is short.
// Much less, and it would give up short of even. Much more, and the knot would keep too much.
const keenness = 20.0

// Evening leaves its last millimeters until a tug or a wiggle is over, since the flaps then spring
// back, and can lengthen a knotted end by about this many.
const spring_back = 15.0

pub fn Shoe.start_evening(edit self) {
  claim @has_lengths_forces_and_locks_of(old self)

  // It has five seconds, at 240 steps a second.
  claim every hand in @hands {
    hand.owner == :evening(1200) or any was in old @hands { identical(hand, was) }
  }

  shorter: End = if @shortfall(:first) > 0.0 { :first } else { :last }
  (place, travel) = @sideways_stroke(shorter)
  @grab(:evening(evening_steps), @strand_of(shorter), place, place + travel)
}

// The knot keeps all that's drawn, so the hand eases off as the gap closes.
fn Shoe.draw_out(self, edit puller: Hand, end: End) {
  is_disturbed = @wiggle_steps_left > 0 or @hands.any(other => other.owner is :tug(_))
  wanted_overreach = (@shortfall(end) - if is_disturbed { spring_back } else { 0.0 }) * keenness
  anchor = @anchor(end)
  distance = anchor.distance_to(puller.aim)
  overreach = distance + puller.dangling - @free_length(end)
  travel = min(wanted_overreach.clamp(0.0, hand.full_overreach) - overreach, hand.tug_speed)

  // Past its goal the hand might leave the picture, so it takes lace through its fingers instead.
  moved = min(travel, anchor.distance_to(puller.goal) - distance)
  puller.aim = anchor + anchor.direction_to(puller.goal) * (distance + moved)
  puller.dangling += travel - moved

  // Once it's easing off, the stretch in the end will draw out the rest. But it stays on while
  // another hand or a wiggle may yet move an end.
  is_left_alone = @hands.size == 1 and @leg_hold is none and not @is_wiggling()
  puller.is_done = wanted_overreach <= overreach and is_left_alone
}

// What the knot keeps of an end, given the `tail` that it would keep otherwise. The longer end gets
// no slack while the other is drawn out to match it, or it would creep in as the flaps close, and
// finish as the shorter one.
fn Shoe.tail_while_evening(self, end: End, tail: F64) -> F64 {
  is_being_matched = @holder(@strand_of(end.other()))?.owner is some(:evening(_))
  if is_being_matched { max(tail, @tail_if_tied(end)) } else { tail }
}

pub fn Shoe.stop_evening(edit self) {
  claim identical(@hands, (old self).hands_but_for_evening())

  @hands.retain(hand => not hand.is_evening())
}

pub spec fn Shoe.hands_but_for_evening(self) -> [Hand] {
  @hands.filter(hand => hand.owner is not :evening(_))
}

// How much shorter this end is than the other.
fn Shoe.shortfall(self, end: End) -> F64 {
  @length(@strand_of(end.other())) - @length(@strand_of(end))
}

fn End.other(self) -> End {
  if self == :first { :last } else { :first }
}
