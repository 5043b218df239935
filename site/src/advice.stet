// The advice in words, what can be relied on of it, and which moves follow it.
import ./fits { Fit, has_pinching_row, is_all_snug, is_snug, rows_that_feel }
import ./friction { newton }
import ./lace { Lace, Standing }
import ./rows { faults_of, is_happy, squeezes }
import ./shoe { Shoe }
import ./threading { Eyelet, row_count }
import ./tries { Move, Tries, Try }

// This chooses which advice to give.
part needs

spec fn asks_for_pull(words: Str) -> Bool {
  words.starts_with("Keep pulling") or words.starts_with("Drag a loose end")
}

spec fn asks_for_move(words: Str) -> Bool {
  asks_for_pull(words) or words.starts_with("Shake") or words.starts_with("Too tight")
}

spec fn is_about_locking(words: Str) -> Bool {
  words.starts_with("The toe is snug") or words.starts_with("Get row")
}

spec fn blames_a_lock(words: Str) -> Bool { words.ends_with(" to change it.") }

pub fn advice(shoe: Shoe, tries: Tries) -> Text {
  spec faults = faults_of(shoe)
  spec is_judged = shoe.knot != :untied and not shoe.order().is_empty() and not shoe.is_wiggling()
  spec has_open_fault = has_fault(faults, shoe.lace, :open)
  spec has_locked_fault = has_fault(faults, shoe.lace, :locked_in)

  // A laced and knotted shoe that's keeping still is called snug exactly when it is.
  claim (result.starts_with("Snug") or result.starts_with("Every row is snug"))
    == (is_happy(shoe) and shoe.knot != :untied and not shoe.order().is_empty())

  // A move is asked for only for the sake of a row that's laced, and isn't locked in. Nobody is
  // told to let out unless such a row pinches, or to pull unless one is loose.
  claim if asks_for_move(result) { has_open_fault }
  claim if result.starts_with("Too tight") { has_pinch(faults, shoe.lace, :open) }
  claim if asks_for_pull(result) { has_loose(faults, shoe.lace, :open) }

  // Nor is anyone told to let out ends that are slack, or that have nothing to give.
  claim if result.starts_with("Too tight") {
    shoe.pull_on_knot() >= 1000 and shoe.has_any_to_let_out()
  }

  // It blames a lock when the only laced rows at fault are locked in. Otherwise it does so only if
  // one of those pinches.
  claim if is_judged and has_locked_fault and not has_open_fault { blames_a_lock(result) }
  claim if blames_a_lock(result) {
    has_locked_fault and (not has_open_fault or has_pinch(faults, shoe.lace, :locked_in))
  }

  // It blames the lacing exactly when the laced rows are snug and another isn't.
  claim (result.starts_with("Row") and not blames_a_lock(result))
    == (is_judged and not is_all_snug(faults) and not has_open_fault and not has_locked_fault)

  // On a knotted shoe, nobody is told to pull while a row pinches, even one that's locked in.
  claim if shoe.knot != :untied and has_pinching_row(faults) { not asks_for_pull(result) }

  // A fit in zones starts with the toe and a lock, in place of any move.
  spec lacks_a_lock =
    shoe.foot.fit != :even and shoe.order().size == 12 and not shoe.lace.locks.has(true)
  claim if lacks_a_lock { not asks_for_move(result) }
  claim (result.starts_with("Get the toe") or is_about_locking(result))
    == (lacks_a_lock and is_judged and has_open_fault)
  claim if result.starts_with("Get the toe") { faults[4] != 0 or faults[5] != 0 }
  claim if is_about_locking(result) { faults[4] == 0 and faults[5] == 0 }

  // Nobody is told to lock in a row that isn't snug, or to put the lock off if there's no such row.
  spec would_lock_in_a_fault = has_fault(faults, with_row_4_locked(shoe.lace), :locked_in)
  claim if result.starts_with("The toe is snug") { not would_lock_in_a_fault }
  claim if result.starts_with("Get row") { would_lock_in_a_fault }

  // It doesn't ask again for a pull that did nothing, or for any try once five have missed. It
  // gives up only then, and only over a row that's laced and isn't locked in.
  claim if tries.is_stalled { not asks_for_pull(result) }
  claim if tries.misses >= 5 {
    not asks_for_pull(result) and not result.starts_with("Shake")
  }

  claim if result.starts_with("Pulling and wiggling") { tries.misses >= 5 and has_open_fault }

  words_for(need_of(shoe, squeezes(shoe), tries), shoe)
}

fn words_for(need: Need, shoe: Shoe) -> Text {
  claim (result.starts_with("Snug") or result.starts_with("Every row is snug"))
    == (need is :tie_bow | :test_bow)
  claim asks_for_pull(result) == (need is :start_pulling | :keep_pulling)
  claim result.starts_with("Shake") == (need == :shake)
  claim result.starts_with("Too tight") == (need == :let_out)
  claim result.starts_with("Get the toe") == (need == :get_toe_snug)
  claim result.starts_with("Get row") == (need == :get_row_snug)
  claim result.starts_with("The toe is snug") == (need == :lock_row_4)
  claim blames_a_lock(result) == (need == :open_a_lock)
  claim result.starts_with("Row") == (need is :open_a_lock | :lace_more_rows)
  claim result.starts_with("Pulling and wiggling") == (need == :give_up)

  match need {
    :thread_first_eyelet => "Pick any eyelet to start threading."
    :wait_out_wiggle => "Each wiggle lets a little slack creep past an eyelet."
    :thread_next_eyelet => "Pick the next eyelet. Any order will do."
    :thread_or_tie => "Pick the next eyelet, or stop here and tie a half knot."
    :unlock_short_end => "An end is too short to tie. Open any lock that holds it, and pull it out."
    :pull_out_short_end => "An end is too short to tie. Pull it out further."
    :tie_half_knot => "Untied ends slip back. A half knot keeps what you pull."
    :tie_bow => "Every row is snug. Finish it with a bow."
    :test_bow => "Snug, and tied. Will it stay that way if the foot wiggles?"
    :open_a_lock => {
      row = worst_row(faults_of(shoe), shoe.lace, :locked_in) else panic("no row is locked in")
      "Row {row + 1} is locked in, and isn't snug. Open a lock to change it."
    }
    :lace_more_rows => not_laced(faults_of(shoe), shoe.lace)
    :get_toe_snug => "Get the toe snug first, and then lock it in."
    :get_row_snug => {
      row = worst_row(faults_of(shoe), with_row_4_locked(shoe.lace), :locked_in)
        else panic("no row would be locked in")
      "Get row {row + 1} snug before you lock the toe in."
    }
    :lock_row_4 => "The toe is snug. Lock row 4 to keep it so."
    :let_out => "Too tight. Let out a little."
    :give_up => {
      row = worst_row(faults_of(shoe), shoe.lace, :open) else panic("no row is open")
      "Pulling and wiggling aren't helping row {row + 1}. Tug single spans, or try another lacing."
    }
    :shake => "Shake the leg, or tug a span, to move the slack around."
    :start_pulling => "Drag a loose end, or any span. Can you get all six rows snug?"
    :keep_pulling => "Keep pulling. Each eyelet holds a little back from the next."
  }
}

// The row of this standing that's furthest from snug, and of equals the one nearest the toe.
fn worst_row(faults: [Int], lace: Lace, standing: Standing) -> Int? {
  require faults.size == row_count
  claim (result is none) == every row in 0..6 { lace.standing(row) != standing }
  claim if result is some(worst) {
    0 <= worst < 6 and lace.standing(worst) == standing and every row in 0..6 {
      spec (off, worst_off) = (faults[row].abs(), faults[worst].abs())
      lace.standing(row) != standing or off < worst_off or (off == worst_off and row <= worst)
    }
  }

  rows_standing(lace, standing).max_by(row => (faults[row].abs(), row))
}

fn not_laced(faults: [Int], lace: Lace) -> Text {
  claim result.starts_with("Row") and not blames_a_lock(result)

  names = all_rows.filter(row => faults[row] < 0).map(row => "{row + 1}")
  if names.is_empty() {
    row = worst_row(faults, lace, :unlaced) else panic("every row is laced")
    return "Row {row + 1} isn't laced, but its neighbors make it pinch."
  }

  last = names.size - 1
  if last == 0 { return "Row {names[0]} isn't laced, so it stays loose." }
  "Rows {names[..last].join(", ")} and {names[last]} aren't laced, so they stay loose."
}

// The try that this move would be, or none if it's not what the advice asks for.
pub fn try_at(move: Move, shoe: Shoe, tries: Tries) -> Try? {
  claim (result is not none) == match move {
    :pull => asks_for_pull(advice(shoe, tries))
    :wiggle => advice(shoe, tries).starts_with("Shake")
  }

  claim if result is some(asked) { asked.move == move and asked.before == squeezes(shoe) }

  before = squeezes(shoe)
  asked: Move = match need_of(shoe, before, tries) {
    :start_pulling | :keep_pulling => :pull
    :shake => :wiggle
    else => return none
  }

  if move == asked { Try { move, before } } else { none }
}

// Each pull or shake that's made as advised uses up a try, however the shoe then settles. So the
// advice asks for 35 at most. In between, each letting out uses up some of an end.
pub proof fn advice_comes_to_an_end(shoe: Shoe, tries: Tries, move: Move, settled: Shoe) {
  claim 0 <= tries.left() <= 35
  claim judged(tries, none, settled).left() <= tries.left()
  claim if try_at(move, shoe, tries) is some(asked) {
    judged(tries, asked, settled).left() < tries.left()
  }
}

// This is for claims, which can't call a method that edits.
fn judged(take tries: Tries, asked: Try?, settled: Shoe) -> Tries {
  tries.begin(asked)
  tries.judge(squeezes(settled), settled.foot.fit)
  tries
}

// Whoever locks row 4 as advised isn't told to open it again while the rows stay as they are.
pub proof fn advice_stands_by_its_lock(shoe: Shoe, tries: Tries, locked: Shoe, later: Tries) {
  claim if advice(shoe, tries).starts_with("The toe is snug")
      and locked.lace == with_row_4_locked(shoe.lace)
      and faults_of(locked) == faults_of(shoe) {
    not blames_a_lock(advice(locked, later))
  }
}
