// Evening the ends, off the page. evening_page.tests has its button, key and message.
import ./ends
import ./helpers { lock_and_settle, settle, threaded, threaded_through, tightened, tug_and_settle }
import ./moves { Move, play }
import ./patterns { Pattern }
import ./places { left_end }
import ./tug

// Returns how many seconds the pulling took, and how many newtons it pulled at the last.
fn even_and_settle(edit shoe: Shoe) -> (F64, F64) {
  shoe.start_evening()
  var steps = 0, force = 0.0
  while shoe.hands.first_where(hand => hand.is_evening()) is some(hand) {
    force = shoe.tension(hand.strand)
    shoe.step()
    steps += 1
    expect steps < 6 * steps_per_second
  }

  settle(edit shoe)
  (F64(steps) / F64(steps_per_second), force)
}

test "evening makes up for a tug on either end, in every pattern and on every foot" {
  set_time_limit(120s)
  var shoe = Shoe(Pattern.all[each(0..6)].threading(), foot: Foot { shape: Shape.all[each(0..3)] })
  tugged = each(0, 12)
  tug_and_settle(edit shoe, tugged)
  longer = shoe.length(tugged)
  expect not ends.are_even(shoe.lace)
  expect 0.5 < even_and_settle(edit shoe).0 < 2.0
  expect ends.are_even(shoe.lace) and shoe.length(12 - tugged).is_near(longer, 5.0)
}

test "evening makes up for a tug that's still going on" {
  var shoe = tightened(0)
  tug.tug(edit shoe, 0)
  for _ in 0..each(50, 100, 200) { shoe.step() }
  expect not ends.are_even(shoe.lace)
  _ = even_and_settle(edit shoe)
  expect ends.are_even(shoe.lace) and shoe.length(12) > 230.0
}

test "evening waits for the slack that a tugged span gives back" {
  var shoe = Shoe(threaded("L1-R2"))
  shoe.tie(:half_knot)
  for _ in 0..2 { tug_and_settle(edit shoe, 0) }
  tug.tug(edit shoe, 1)
  for _ in 0..steps_per_second / 2 { shoe.step() }
  _ = even_and_settle(edit shoe)
  reached = shoe.length(2)
  tug_and_settle(edit shoe, 2)
  expect shoe.length(2) < reached + 2.0
}

test "evening doesn't overtake a locked end by straining against a tug" {
  var shoe = Shoe(threaded("L1-R2"), foot: Foot { shape: :high_instep })
  shoe.tie(:half_knot)
  for _ in 0..3 { shoe.let_out() }
  lock_and_settle(edit shoe, "L1")
  tug.tug(edit shoe, 1)
  for _ in 0..steps_per_second / 2 { shoe.step() }
  expect not ends.are_even(shoe.lace)
  _ = even_and_settle(edit shoe)
  expect ends.are_even(shoe.lace)
}

test "evening doesn't overtake a locked end in the middle of a wiggle" {
  var shoe = Shoe(threaded("L1-R2-L2-R1"), foot: Foot { shape: :wide_toes })
  shoe.tie(:half_knot)
  lock_and_settle(edit shoe, "R1")
  tug_and_settle(edit shoe, 1)
  for _ in 0..2 {
    shoe.let_out()
    settle(edit shoe)
  }

  shoe.wiggle()
  for _ in 0..steps_per_second / 2 { shoe.step() }
  expect not ends.are_even(shoe.lace)
  _ = even_and_settle(edit shoe)
  expect ends.are_even(shoe.lace)
}

test "evening takes up the slack that a pointer gives back" {
  var shoe = Shoe(threaded("L1-R2"))
  shoe.tie(:half_knot)
  for _ in 0..2 { tug_and_settle(edit shoe, 0) }
  shoe.grab(:pointer(1), 1, point(0, 117), point(0, 200))
  shoe.start_evening()
  for _ in 0..3 * steps_per_second { shoe.step() }
  held = shoe.length(2)
  shoe.release(1)
  settle(edit shoe)
  expect shoe.length(2) > held + 2.0
}

test "a slack longer end keeps its length as the flaps close, and isn't overtaken" {
  var shoe = Shoe(threaded("L1-R2-R3-L2-R1"), foot: Foot { shape: :high_instep })
  shoe.tie(:half_knot)
  tug_and_settle(edit shoe, 5)
  for _ in 0..4 {
    shoe.let_out()
    settle(edit shoe)
  }

  longer = shoe.length(5)
  _ = even_and_settle(edit shoe)
  expect shoe.length(5).is_near(longer, 6.0) and shoe.length(0) < shoe.length(5) + 4.0
}

test "evening gives up on an end that's locked" {
  var shoe = tightened(0)
  tug_and_settle(edit shoe, 0)
  lock_and_settle(edit shoe, "R1")
  before = shoe.length(12)
  _ = even_and_settle(edit shoe)
  expect shoe.length(12) == before and shoe.lace.locks[11]
}

test "evening leaves an end to the pointer that holds it" {
  var shoe = tightened(0)
  tug_and_settle(edit shoe, 0)
  shoe.grab(:pointer(1), 12, left_end, left_end)
  shoe.start_evening()
  expect shoe.hands.map(hand => hand.owner) == [:pointer(1)]
}

// No lacing has both a wider gap than this one and the slack to close it.
test "evening closes a gap of nearly half the lace in time, with its hand in a phone's picture" {
  var shoe = Shoe(threaded("L1-R1"))
  shoe.set_locks(threaded("L1").order, true)
  shoe.grab(:pointer(1), 1, point(0, 106), point(0, 2000))
  while shoe.length(2) > 65.0 { shoe.step() }
  shoe.release(1)
  shoe.tie(:half_knot)
  settle(edit shoe)
  expect ends.gap(shoe.lace) > 490

  var watched = copy shoe
  watched.start_evening()
  while watched.hands.first() is some(hand) {
    expect hand.aim.x.abs() < 150.0
    watched.step()
  }

  _ = even_and_settle(edit shoe)
  expect ends.are_even(shoe.lace)
}

// These leave the ends knotted and no pointer on the shoe.
type ButtonMove = Move where it is :tug_end(_) | :tug_strand(_) | :let_out | :wiggle | :lock(_)

test "on any lacing, evening ends in time, and leaves the ends apart only after doing its utmost" (
  eyelets: [Eyelet; 16],
  shape: Shape,
  moves: [ButtonMove; 5],
  is_hasty: Bool,
) {
  set_time_limit(240s)
  threading = threaded_through(threaded("L1-R2").order + eyelets[..])
  var shoe = Shoe(threading, foot: Foot { shape })
  shoe.tie(:bow)
  for move in moves {
    settle(edit shoe)
    play(edit shoe, move)
  }

  if is_hasty {
    for _ in 0..steps_per_second / 2 { shoe.step() }
  } else {
    settle(edit shoe)
  }

  if shoe.knot == :untied or ends.are_even(shoe.lace) { return }
  shorter = if shoe.length(0) < shoe.length(threading.order.size) {
    0
  } else {
    threading.order.size
  }

  (seconds, force) = even_and_settle(edit shoe)
  expect shoe.knot == :half_knot and shoe.lace.threading == threading
  expect shoe.lace.lengths().sum() == 120_000
  if ends.are_even(shoe.lace) { return }

  expect shoe.length(shorter) < shoe.length(threading.order.size - shorter)
  expect seconds >= 5.0 and force > 44.9
}
