import ./foot { Shape }
import ./helpers {
  faults_on_even, knotted, lock_and_settle, pull_and_settle, settle, threaded, threaded_through,
  tightened, tug_and_settle, wiggle_and_settle,
}
import ./patterns { Pattern }
import ./shoe { Knot }
import ./threading { Eyelet, Threading, all_eyelets }
import ./tug

// What a knotted shoe would need if its rows squeezed like this. It has lace to let out.
fn need_at(rows: [Int], fit: Fit, spelling: Str, locks: Str = "") -> Need {
  var shoe = knotted(spelling, 1)
  shoe.change_fit(fit)
  shoe.set_locks(threaded(locks).order, true)
  need_of(shoe, rows, Tries())
}

fn laced(spelling: Str, locks: Str = "") -> Lace {
  var lace = copy Shoe(threaded(spelling)).lace
  lace.set_locks(threaded(locks).order, true)
  lace
}

test "a shake is asked for only if evening the rows out would suit them all" {
  top = "L1-R2-L3-R3-L2-R1"
  expect need_at([25, 25, 20, 0, 0, 0], :firm_ankle, top) == :keep_pulling
  expect need_at([52, 25, 20, 0, 0, 0], :firm_ankle, top) == :shake
  expect need_at([13, 6, 3, 0, 0, 0], :easy_ankle, top) == :shake
  expect need_at([13, 13, 13, 0, 0, 0], :easy_ankle, top) == :let_out
  expect need_at([1, 12, 20, 0, 0, 0], :easy_ankle, top) == :shake
}

test "the advice follows the threading" {
  expect advice(Shoe(threaded("")), Tries()).starts_with("Pick any")
  expect advice(Shoe(threaded("L1")), Tries()).ends_with("Any order will do.")
  expect advice(Shoe(threaded("L1-R1")), Tries()).ends_with("tie a half knot.")
  expect advice(tightened(6), Tries()).starts_with("Too tight.")
}

test "a foot that hurts isn't told to keep pulling" {
  (one_row, first_page) = (knotted("L1-R1", 2), tightened(2))
  expect squeezes(one_row)[0] == 58 and squeezes(first_page)[0] == 29
  expect advice(one_row, Tries()).starts_with("Too tight.")
  expect advice(first_page, Tries()).starts_with("Shake the leg")
  expect advice(tightened(1), Tries()).starts_with("Keep pulling")
}

test "once the laced rows are snug, the advice names the loose ones that aren't laced" {
  (spelling, pulls, tally, words) = each(
    ("L1-R2-L3-R4-L5-R5-L4-R3-L2-R1", 2, 5, "Row 6 isn't laced, so it stays loose."),
    ("L1-R2-L3-R3-L2-R1", 1, 3, "Rows 4, 5 and 6 aren't laced, so they stay loose."),
  )
  var shoe = knotted(spelling, pulls)
  wiggle_and_settle(edit shoe)
  expect rows_that_feel(faults_of(shoe), :snug) == tally and advice(shoe, Tries()) == words
}

test "a row with one eyelet threaded is laced, and an empty row is named only if it's loose" {
  expect need_at([9, 0, 0, 0, 0, 0], :even, "L1-R1-L2") == :keep_pulling
  expect need_at([9, 9, 0, 0, 0, 0], :even, "L1-R1-L2") == :lace_more_rows
  expect need_at([0, 0, 9, 0, 0, 0], :even, "L1-R1-L2") == :start_pulling
  expect need_at([0, 0, 26, 0, 0, 0], :even, "L1-R1-L2") == :shake

  // Its neighbors press row 3 on a high instep.
  var shoe = knotted("L2-R2-R4-L4", 0)
  shoe.change_foot(:high_instep)
  pull_and_settle(edit shoe)
  wiggle_and_settle(edit shoe)
  expect squeezes(shoe) == [1, 18, 9, 20, 1, 0]
  expect advice(shoe, Tries()) == "Rows 1, 5 and 6 aren't laced, so they stay loose."
  expect not_laced([-1, 0, 0, 0, 0, -1], laced("L2-L3-L4-L5"))
    == "Rows 1 and 6 aren't laced, so they stay loose."
}

test "the row that's given up on is the laced one furthest from snug, and of equals the lowest" {
  full = laced(Pattern.criss_cross.spelling)
  expect worst_row(faults_on_even([30, 9, 2, 9, 9, 9]), full, :open) == 2
    and worst_row(faults_on_even([32, 9, 2, 9, 9, 9]), full, :open) == 0
  expect worst_row(faults_on_even([31, 9, 2, 9, 9, 9]), full, :open) == 2
    and worst_row(faults_on_even([2, 9, 9, 31, 9, 9]), full, :open) == 3
  expect worst_row(faults_on_even([9, 7, 0, 0, 0, 0]), laced("R2-L1"), :open) == 1
}

test "the moves are chosen by the rows that aren't locked in, and then a lock is blamed" {
  (spelling, locks) = (Pattern.criss_cross.spelling, "R4-L4")
  lace = laced(spelling, locks: locks)
  expect need_at([30, 30, 30, 0, 0, 0], :even, spelling, locks: locks) == :let_out
  expect need_at([7, 9, 9, 25, 25, 25], :even, spelling, locks: locks) == :keep_pulling
  expect need_at([9, 9, 9, 9, 7, 9], :even, spelling, locks: locks) == :open_a_lock
  expect worst_row(faults_on_even([0, 9, 9, 2, 31, 9]), lace, :locked_in) == 4
  expect worst_row(faults_on_even([7, 9, 9, 0, 0, 0]), lace, :open) == 0

  // A lock is blamed before the lacing is.
  expect need_at([7, 0, 0, 0, 0, 0], :even, "L1-R1", locks: "L1-R1") == :open_a_lock
}

test "of the rows that row 4's locks would shut in, the one to get snug is the furthest from it" {
  (criss_cross, lattice) = (laced(Pattern.criss_cross.spelling), laced(Pattern.lattice.spelling))
  expect rows_standing(with_row_4_locked(criss_cross), :locked_in) == [3, 4, 5]
  expect rows_standing(with_row_4_locked(lattice), :locked_in) == [1, 2, 3, 4, 5]
  expect worst_row([9, -3, 2, 1, 0, 0], with_row_4_locked(lattice), :locked_in) == 1
  expect worst_row([9, -3, 3, 1, 0, 0], with_row_4_locked(lattice), :locked_in) == 2
}

test "a row that isn't laced is no reason to let out" {
  spelling = "L1-L2-L4-L5-L6"
  expect need_at([9, 9, 26, 9, 9, 9], :even, spelling) == :lace_more_rows
  expect not_laced([0, 0, 1, 0, 0, 0], laced(spelling))
    == "Row 3 isn't laced, but its neighbors make it pinch."
}

test "a foot that a locked-in row pinches isn't told to pull, though the ankle is loose" {
  var shoe = tightened(5)
  wiggle_and_settle(edit shoe)
  lock_and_settle(edit shoe, "R4-L4")
  shoe.change_foot(:wide_toes)
  for knot in [Knot.untied, Knot.half_knot] {
    shoe.tie(knot)
    wiggle_and_settle(edit shoe)
  }

  expect is_too_loose(squeezes(shoe), :even, shoe.lace)
  expect faults_of(shoe)[5] > 0 and try_at(:pull, shoe, Tries()) is none
  expect advice(shoe, Tries()) == "Row 6 is locked in, and isn't snug. Open a lock to change it."
}

test "a shake is asked for in place of letting out ends that are slack or spent, and it's a try" {
  var shoe = tightened(6)
  shoe.change_fit(:easy_ankle)
  lock_and_settle(edit shoe, "R4-L4")
  expect advice(shoe, Tries()) == "Too tight. Let out a little."
  expect try_at(:pull, shoe, Tries()) is none and try_at(:wiggle, shoe, Tries()) is none

  // Either way, the rows haven't yet had time to ease.
  if each(false, true) {
    for _ in 0..3 { shoe.let_out() }
    shoe.step()
    expect shoe.tension(0) < 1.0 and shoe.tension(12) < 1.0 and shoe.has_any_to_let_out()
  } else {
    for _ in 0..100 { shoe.let_out() }
    expect shoe.tension(0) > 1.0 and not shoe.has_any_to_let_out()
  }

  expect is_too_tight(squeezes(shoe), :easy_ankle, shoe.lace)
  expect advice(shoe, Tries()).starts_with("Shake") and try_at(:wiggle, shoe, Tries()) is not none
}

test "a fit in zones starts with the toe, unless it has a lock or an empty eyelet" {
  fit = each(Fit.firm_ankle, Fit.easy_ankle)
  var shoe = tightened(each(0, 2)), partial = knotted("L1-R2-L3-R4-L5-R6-L6-R5-L4-R3-L2", 0)
  shoe.change_fit(fit)
  partial.change_fit(fit)
  expect advice(shoe, Tries()) == "Get the toe snug first, and then lock it in."
  expect advice(partial, Tries()).starts_with("Drag a loose end")
  lock_and_settle(edit shoe, "L6")
  expect not advice(shoe, Tries()).contains("toe")
}

// Wiggles, pulls, lets out, locks or unlocks as the advice says, until it says otherwise or the
// moves run out. Returns what it says then.
fn follow(edit shoe: Shoe, moves: Int) -> Text {
  var tries = Tries()
  for _ in 0..moves {
    words = advice(shoe, tries)
    match words.cut(' ').0 {
      "Shake" => {
        tries.begin(try_at(:wiggle, shoe, tries))
        shoe.wiggle()
      }
      "Drag" | "Keep" => {
        tries.begin(try_at(:pull, shoe, tries))
        tug.tug_both_ends(edit shoe)
      }
      "Too" => shoe.let_out()
      "The" => {
        tries = Tries()
        shoe.set_locks(shoe.lace.threading.eyelets_in(3), true)
      }
      "Row" if words.ends_with("Open a lock to change it.") => {
        tries = Tries()
        first = shoe.lace.locks.find(true) else panic("there's no lock to open")
        shoe.set_locks(shoe.lace.threading.eyelets_in(shoe.order()[first].row), false)
      }
      else => break
    }

    settle(edit shoe)
    tries.judge(squeezes(shoe), shoe.foot.fit)
  }

  advice(shoe, tries)
}

fn advised(spelling: Str, shape: Shape, moves: Int) -> Text {
  var shoe = knotted(spelling, 0)
  shoe.change_foot(shape)
  follow(edit shoe, moves)
}

test "following the advice makes every pattern but Lattice snug on every foot" {
  set_time_limit(120s)
  for pattern in Pattern.all.filter(pattern => pattern != :lattice) {
    for shape in Shape.all {
      expect advised(pattern.spelling, shape, 6).starts_with("Every row is snug")
    }
  }
}

// There are seven tallies, and none gets more than five tries.
test "whatever the lacing and the foot, following the advice comes to an end" (
  picks: [Eyelet; 16],
  shape: Shape,
) {
  set_time_limit(240s)
  threading = threaded_through(picks)
  if threading.order.size < 2 { return }

  words = advised(threading.spelled(), shape, 35)
  endings = ["Every row is snug", "Row", "Pulling and wiggling aren't helping"]
  expect endings.any(ending => words.starts_with(ending))
}

type Few = Int where 0 <= it <= 4

// A drawn order is used if there's no pattern.
data Start { pattern: Pattern?, pulls: Few, lock_count: Few, has_bow: Bool }

test "whatever the fit and the locks, following the advice comes to an end" (
  picks: [Eyelet; 24],
  locks: [Eyelet; 4],
  shape: Shape,
  fit: Fit,
  start: Start,
) {
  set_time_limit(240s)
  threading = threaded_through(picks)
  if threading.order.size < 2 { return }

  var shoe = knotted(start.pattern?.spelling else threading.spelled(), start.pulls)
  shoe.set_locks(locks[..start.lock_count], true)
  shoe.change_foot(shape)
  shoe.change_fit(fit)
  if start.has_bow { shoe.tie(:bow) }
  settle(edit shoe)
  expect is_an_ending(follow(edit shoe, 300))
}

fn is_an_ending(words: Str) -> Bool {
  ["Every row", "Snug", "Get ", "Pulling and wiggling"].any(ending => words.starts_with(ending))
    or words.contains("n't laced")
}

// Few of the shoes above have a snug toe, so few are ever told to lock it in.
test "once the toe is snug, following the advice comes to an end, locks included" (
  picks: [Eyelet; 12],
  pattern: Pattern?,
  shape: Shape,
  is_firm: Bool,
  extra_pulls: Few,
) {
  set_time_limit(240s)
  threading = threaded_through(picks[..] + all_eyelets)
  var shoe = knotted(pattern?.spelling else threading.spelled(), 0)
  shoe.change_foot(shape)
  shoe.change_fit(if is_firm { :firm_ankle } else { :easy_ankle })
  for _ in 0..6 {
    if not advice(shoe, Tries()).starts_with("Get the toe") { break }
    for _ in 0..=extra_pulls { pull_and_settle(edit shoe) }
    wiggle_and_settle(edit shoe)
  }

  expect is_an_ending(follow(edit shoe, 300))
}

test "on Criss-cross, locking row 4 of a snug shoe and following the advice gets either new fit" {
  var shoe = tightened(0)
  _ = follow(edit shoe, 6)
  shoe.change_fit(each(Fit.firm_ankle, Fit.easy_ankle))
  expect advice(shoe, Tries()) == "The toe is snug. Lock row 4 to keep it so."
  lock_and_settle(edit shoe, "R4-L4")
  expect follow(edit shoe, 8).starts_with("Every row is snug")
}

// This isn't a rule, but a limit that README.md gives. If Lattice gets snug, change both.
test "on Lattice, the advice gives up within 20 moves on every foot" {
  set_time_limit(120s)
  for shape in Shape.all {
    expect advised(Pattern.lattice.spelling, shape, 20).starts_with("Pulling and wiggling")
  }
}

// A search found these. A number is a strand to tug.
table lattice_solution(shape: Shape) -> Str {
  :everyday    => "pull pull 0 wiggle 3 1 9"
  :high_instep => "pull pull 2 12 wiggle 4 5 10 11 9 11 9 2 5 5"
  :wide_toes   => "pull pull 0 wiggle 3 1 9 3 11 3 9"
}

test "tugging single strands can make Lattice snug on every foot" (shape: Shape) {
  var shoe = tightened(0, pattern: :lattice)
  shoe.change_foot(shape)
  for move in lattice_solution(shape).split(' ') {
    match move {
      "pull" => tug.tug_both_ends(edit shoe)
      "wiggle" => shoe.wiggle()
      else => tug.tug(edit shoe, move.to_int() else panic("{move} isn't a move"))
    }

    settle(edit shoe)
  }

  expect is_happy(shoe)
}

test "an end that's too short to tie isn't just to be pulled while it's locked" {
  var shoe = Shoe(Pattern.criss_cross.threading())
  shoe.tie(:untied)
  for _ in 0..10 {
    if not shoe.can_tie() { break }
    tug_and_settle(edit shoe, 11)
  }

  lock_and_settle(edit shoe, "R1")
  expect advice(shoe, Tries())
    == "An end is too short to tie. Open any lock that holds it, and pull it out."
}

test "following the advice gets an end that was drawn in tied again" {
  var shoe = tightened(0)
  shoe.tie(:untied)
  expect advice(shoe, Tries()).starts_with("Untied ends slip back.")
  for _ in 0..10 {
    if not shoe.can_tie() { break }
    tug_and_settle(edit shoe, 11)
  }

  expect advice(shoe, Tries()) == "An end is too short to tie. Pull it out further."
  tug_and_settle(edit shoe, 12)
  shoe.tie(:half_knot)
  expect shoe.knot == :half_knot
}
