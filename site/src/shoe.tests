import ./helpers {
  lock_and_settle, settle, threaded, threaded_through, tightened, tug_and_settle, wiggle_and_settle,
}
import ./moves { Move, play }
import ./patterns { Pattern }
import ./places { eyelet_l1, toe_span }
import ./threading { all_eyelets, row_count }
import ./tug

fn squeezes(shoe: Shoe) -> List<F64> { List.filled_by(row_count, row => shoe.squeeze(row)) }

test "a freshly laced shoe is slack, and stays as it's laid" (pattern: Pattern) {
  var shoe = tightened(0, pattern: pattern)
  lengths = shoe.lace.lengths()
  settle(edit shoe)
  expect shoe.lace.lengths() == lengths
  for strand in 0..13 { expect shoe.tension(strand) == 0.0 }
}

// The longest way through the eyelets that aren't in the set `used`, going on from `last`.
fn longest_way(edit known: Map<(Int, Int), F64>, used: Int, last: Eyelet) -> F64 {
  if known.get((used, last.index())) is some(length) { return length }
  var longest = 0.0
  for index, next in all_eyelets {
    if used & (1 << index) != 0 { continue }
    longest =
      max(longest, loose_span(last, next) + longest_way(edit known, used | (1 << index), next))
  }

  known[(used, last.index())] = longest
  longest
}

test "the lace is long enough for the longest of all the orders" {
  var known = Map<(Int, Int), F64>()
  for index, first in all_eyelets {
    expect longest_way(edit known, 1 << index, first) + 2.0 * 15.0 < 1200.0
  }
}

test "a loose end runs straight out of its eyelet, and doubles back to a knot" {
  var shoe = Shoe(threaded("L1-R1"))
  expect shoe.contest(0).turn == 0 and shoe.contest(1).turn == 0
  shoe.tie(:half_knot)
  shoe.step()
  expect shoe.contest(0).turn == 180 and shoe.contest(1).turn == 180
}

test "the top tightens first while the toe stays loose" {
  rows = squeezes(tightened(1))
  expect rows[0] > 10.0 and rows[0] > rows[1] > rows[2] > rows[3]
  expect rows[5] < 0.5
}

test "a pull gets further down a lacing whose turns are gentler" {
  expect tightened(2, pattern: :straight_bar).tension(6) > tightened(2).tension(6) + 2.0
}

test "wiggling lets the slack creep around, and evens the shoe out" {
  var shoe = tightened(2)
  expect shoe.squeeze(0) - shoe.squeeze(5) > 25.0
  wiggle_and_settle(edit shoe)
  expect shoe.squeeze(0) - shoe.squeeze(5) < 8.0 and shoe.squeeze(5) > 4.0
}

test "shaking the leg by hand evens it out too" {
  var shoe = tightened(2)
  shoe.grab_leg(1)
  for stroke in 0..10 {
    shoe.lean(1, if stroke % 2 == 0 { 1.0 } else { -1.0 })
    for _ in 0..steps_per_second / 3 { shoe.step() }
  }

  shoe.release(1)
  settle(edit shoe)
  expect shoe.squeeze(0) - shoe.squeeze(5) < 8.0 and shoe.squeeze(5) > 4.0
}

test "a tugged span takes lace from its neighbors, and is left slack" {
  var shoe = tightened(0)
  before = shoe.lace.lengths()
  tug_and_settle(edit shoe, 6)
  after = shoe.lace.lengths()
  expect after[6] > before[6] + 2000 and after[5] < before[5] and after[7] < before[7]
  expect shoe.tension(6) == 0.0
}

test "a knot holds what was pulled, until it's untied" {
  var shoe = tightened(2)
  shoe.tie(:bow)
  settle(edit shoe)
  expect shoe.squeeze(0) > 25.0
  shoe.tie(:untied)
  settle(edit shoe)
  expect shoe.squeeze(0) < 2.0
}

test "pulling an end undoes a bow, but pulling a span doesn't" {
  var shoe = tightened(0)
  shoe.tie(:bow)
  tug.tug(edit shoe, 3)
  expect shoe.knot == :bow
  tug.tug(edit shoe, 12)
  expect shoe.knot == :half_knot
}

test "ends that are too short, or in too few eyelets, can't be tied" {
  var shoe = Shoe(threaded(each("", "L1", "L3-R6-L1-R5-L2-R4-L6-R1-L5-R2-L4-R3")))
  shoe.tie(:untied)
  for _ in 0..3 { tug_and_settle(edit shoe, 0) }
  shoe.tie(:half_knot)
  expect shoe.knot == :untied
}

test "two hands can't hold one strand, and a tug gives way to a pointer" {
  var shoe = tightened(0)
  tug.tug(edit shoe, 4)
  on_span = point(0, 180)
  for pointer in [1, 2] { shoe.grab(:pointer(pointer), 4, on_span, on_span) }
  shoe.release(2)
  expect shoe.hands.map(hand => hand.owner) == [:pointer(1)]
}

test "the leg follows the last pointer to take it, until that one lets go" {
  var shoe = tightened(0)
  shoe.grab_leg(1)
  shoe.grab_leg(2)
  shoe.lean(2, 0.5)
  shoe.lean(1, -1.0)
  shoe.release(1)
  for _ in 0..5 * steps_per_second { shoe.step() }
  expect shoe.foot.lean.is_near(0.5, 0.001) and not shoe.is_settled()
  shoe.release(2)
  settle(edit shoe)
  expect shoe.foot.lean.is_near(0.0, 0.001)
}

test "a span that's held tight and locked at both eyelets keeps what was drawn into it" {
  var shoe = tightened(0)
  shoe.grab(:pointer(1), 6, toe_span, toe_span + point(0, 68))
  for _ in 0..steps_per_second { shoe.step() }
  shoe.set_locks(threaded("R6-L6").order, true)
  drawn = shoe.length(6)
  expect drawn > 100.0 and shoe.hands.size == 1
  shoe.release(1)
  for _ in 0..4 {
    tug.tug_both_ends(edit shoe)
    wiggle_and_settle(edit shoe)
  }

  expect shoe.length(6) == drawn and shoe.tension(5) > 5.0 and shoe.tension(6) == 0.0
}

test "a lock that's opened lets the lace slide again" {
  var shoe = tightened(2)
  lock_and_settle(edit shoe, "L1-R1")
  shoe.tie(:untied)
  settle(edit shoe)
  expect shoe.outcome(0) == :locked and shoe.tension(1) > 5.0
  shoe.set_locks(all_eyelets, false)
  settle(edit shoe)
  expect shoe.outcome(0) == :holds and shoe.tension(1) < 2.0
}

test "letting out gives 5 mm of each end back through the knot, and slides nothing itself" {
  var shoe = tightened(2)
  before = copy shoe
  shoe.let_out()
  expect shoe.lace == before.lace and not shoe.is_settled()
  shoe.step()
  for strand in [0, 12] {
    expect shoe.courses[strand].reach.is_near(before.courses[strand].reach - 5.0, 0.01)
  }
}

// One end has been drawn in until it has about 35 mm to tie with, and the other pulled tight.
fn short_ended() -> Shoe {
  var shoe = Shoe(threaded("L1-R1"))
  shoe.grab(:pointer(1), 0, eyelet_l1 - point(24, 0), point(-2000, eyelet_l1.y))
  while shoe.length(2) > 65.0 { shoe.step() }
  shoe.release(1)
  shoe.tie(:half_knot)
  for _ in 0..2 { tug_and_settle(edit shoe, 0) }
  shoe
}

test "however often it's let out, a tight shoe's short end keeps what a knot needs" {
  var shoe = short_ended()
  expect shoe.tension(2) > 10.0 and 25.0 < shoe.free_length(:last) < 45.0
  for _ in 0..20 {
    shoe.let_out()
    settle(edit shoe)
    expect shoe.free_length(:last) >= 20.0 and shoe.can_tie()
  }

  expect shoe.to_let_out(:last) == 0 and shoe.to_let_out(:first) == 5 and shoe.squeeze(0) < 2.0
}

test "slack ends stop being let out at 20 mm, and an untied shoe isn't let out at all" {
  var shoe = tightened(0)
  for _ in 0..40 { shoe.let_out() }
  expect not shoe.has_any_to_let_out() and shoe.tails.all(tail => 20.0 <= tail < 21.0)
  shoe.tie(:untied)
  before = copy shoe
  shoe.let_out()
  expect shoe == before
}

test "any lacing, mauled by several hands at once, stays in shape and then settles" (
  eyelets: [Eyelet; 24],
  moves: [Move; 8],
) {
  set_time_limit(120s)
  var shoe = Shoe(threaded_through(eyelets))
  for move in moves {
    play(edit shoe, move)
    for _ in 0..60 { shoe.step() }
    for eyelet in all_eyelets { expect shoe.leather.offset(eyelet).length() < 60.0 }
  }

  shoe.let_go()
  settle(edit shoe)
}

// The claims take each reach and turn as given, so this measures them another way. Only a span that
// no hand has is straight.
test "each step's tensions and turns are measured from where the eyelets then were" (
  pattern: Pattern,
) {
  var shoe = tightened(1, pattern: pattern)
  tug.tug_both_ends(edit shoe)
  shoe.wiggle()
  for _ in 0..steps_per_second {
    (places, lengths) = (List.filled_by(12, at => shoe.eyelet_position(at)), shoe.lace.lengths())
    shoe.step()
    for strand in 1..12 {
      // Each millimeter of stretch makes 6 N.
      chord = places[strand] - places[strand - 1]
      stretch = chord.x.hypot(chord.y) - F64(lengths[strand]) / 100.0
      expect shoe.tension(strand).is_near(6.0 * max(stretch, 0.0), 0.031)
    }

    for at in 1..11 {
      (coming, going) = (places[at] - places[at - 1], places[at + 1] - places[at])
      bend = (going.y.atan2(going.x) - coming.y.atan2(coming.x)).to_degrees().abs()
      expect F64(shoe.contest(at).turn).is_near(min(bend, 360.0 - bend), 0.501)
    }
  }
}
