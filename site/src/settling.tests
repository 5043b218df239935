import test_tabs { css, role, wait }
import ./driving { click_and_settle, link_to, open_page }
import ./helpers {
  knotted, lock_and_settle, pull_and_settle, settle, threaded, threaded_through, tightened,
  tug_and_settle, wiggle_and_settle,
}
import ./moves { Move, play }
import ./patterns { Pattern }
import ./places { toe_span }
import ./reading { advice, ends, order }
import ./threading { all_eyelets }
import ./tug

// The claims go by speeds and by the foot's vigor, so this looks at where things are.
test "a shoe that has settled would barely move if its clock ran on" (pattern: Pattern) {
  var shoe = tightened(2, pattern: pattern)
  wiggle_and_settle(edit shoe)
  settled = copy shoe
  for _ in 0..10 * steps_per_second { shoe.step() }
  for eyelet in all_eyelets {
    expect shoe.leather.position(eyelet).distance_to(settled.leather.position(eyelet)) < 0.05
  }

  for strand in 0..13 {
    expect shoe.length(strand).is_near(settled.length(strand), 0.05)
  }
}

// A tremble that's too slow to keep this shoe awake could be fast enough in another.
test "any lacing that's left alone stops dead in the end, close to where it settled" (
  eyelets: [Eyelet; 24],
  moves: [Move; 3],
) {
  set_time_limit(240s)
  var shoe = knotted(threaded_through(eyelets).spelled(), 2)
  for move in moves {
    play(edit shoe, move)
    for _ in 0..60 { shoe.step() }
  }

  shoe.let_go()
  settle(edit shoe)
  settled = copy shoe.leather
  for _ in 0..20 * steps_per_second { shoe.step() }
  stopped = copy shoe.leather
  for _ in 0..10 {
    shoe.step()
    for eyelet in all_eyelets {
      expect shoe.leather.position(eyelet).distance_to(stopped.position(eyelet)) < 1e-5
      expect shoe.leather.position(eyelet).distance_to(settled.position(eyelet)) < 0.25
    }
  }
}

// Nothing creeps for longer, since all the slack may have to come in by one end.
test "a very tight shoe that's untied settles in time, whatever is locked" (
  pattern: Pattern,
  shape: Shape,
  lock: Eyelet,
) {
  set_time_limit(240s)
  var shoe = Shoe(pattern.threading(), foot: Foot { shape })
  for _ in 0..10 {
    tug.tug_both_ends(edit shoe)
    shoe.wiggle()
    for _ in 0..3 * steps_per_second { shoe.step() }
  }

  shoe.set_locks([lock], true)
  shoe.tie(:untied)
  settle(edit shoe)
}

test "a shoe is hurried only after ten seconds alone, and not while it's held or after a change" {
  var shoe = tightened(1)
  if each(false, true) {
    shoe.grab_leg(1)
  } else {
    shoe.grab(:pointer(1), 6, toe_span, toe_span + point(0, 68))
  }

  for _ in 0..12 * steps_per_second { shoe.step() }
  shoe.release(1)
  for _ in 0..10 * steps_per_second {
    expect shoe.pace() == 1
    shoe.step()
  }

  expect shoe.pace() > 1
  play(edit shoe, each(Move.wiggle, Move.let_out, Move.pull_ends, Move.tie(:untied)))
  expect shoe.pace() == 1
}

const trembler = "L1-L6-R5-R4-L3-L5-R2-L4-R3-R1-R6-L2"

// Each move comes at the very step when the shoe settles. At other timings it doesn't tremble.
test "leather that's trembling after a tug comes to rest within 15 seconds" {
  var shoe = Shoe(threaded(trembler))
  for end in [0, 12, 0] { tug_and_settle(edit shoe, end) }
  lock_and_settle(edit shoe, "R1")
  pull_and_settle(edit shoe)
  tug.tug(edit shoe, 0)
  for _ in 0..15 * steps_per_second { shoe.step() }
  expect shoe.is_settled()
  expect shoe.length(0).is_near(251.0, 3.0) and shoe.length(12).is_near(228.0, 3.0)
}

// These are the same moves on the page, at a timing that leaves no tremble.
test "a last tug on a tangle with a lock is judged within 15 seconds" with test_tabs {
  set_time_limit(120s)
  tab = open_page("/?lacing={trembler}")
  for end in ["L1", "L2", "L1"] { click_and_settle(tab, "Tug the end at {end}") }
  for button in ["Lock R1", "Pull both ends"] { click_and_settle(tab, button) }
  tab.click("Tug the end at L1")
  expect advice(tab).starts_with("Keep pulling")
  wait(15s)
  expect advice(tab).starts_with("Shake the leg")
}

test "a very tight shoe that can creep loose by just one end still settles within 15 seconds"
    with test_tabs {
  set_time_limit(240s)
  tab = open_page(link_to(:straight_bar))
  for _ in 0..10 {
    for key in ["p", "w"] { tab.press(key) }
    wait(3s)
  }

  click_and_settle(tab, "Lock R1")
  tab.click("Untied")
  wait(10s)
  (creeping, threaded) = (ends(tab), order(tab))
  expect tab.texts(role(:status)).all(text => text.is_empty())
  wait(5s)
  expect tab.texts(role(:status)).any(text => not text.is_empty())
  rested = ends(tab)
  expect rested.0 < creeping.0 - 3 and rested.1 == creeping.1
  expect tab.has_text(css(".sum"), "= 1200 mm") and order(tab) == threaded
}
