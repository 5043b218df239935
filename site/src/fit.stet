// How the shoe feels to the foot, what the foot says about it, and what to try next.
//
// It goes by each row's fault, which is how far its squeeze is above or below the fit's band.
import ./bands { Fit, outside_snug }
import ./shoe { Shoe }
import ./threading { Threading, row_count }
import ./tries { Move, Tries, Try }

const rows = List.filled_by(row_count, row => row)

pub type Feel = loose | snug | pinching

spec fn is_all_snug(faults: [Int]) -> Bool {
  every fault in faults { fault == 0 }
}

spec fn has_loose_row(faults: [Int]) -> Bool {
  any fault in faults { fault < 0 }
}

spec fn has_pinching_row(faults: [Int]) -> Bool {
  any fault in faults { fault > 0 }
}

spec fn is_laced(threading: Threading, row: Int) -> Bool {
  any eyelet in threading.order { eyelet.row == row }
}

spec fn has_loose_laced_row(faults: [Int], threading: Threading) -> Bool {
  any row, fault in faults { is_laced(threading, row) and fault < 0 }
}

spec fn has_laced_fault(faults: [Int], threading: Threading) -> Bool {
  any row, fault in faults { is_laced(threading, row) and fault != 0 }
}

spec fn asks_for_pull(words: Str) -> Bool {
  words.starts_with("Keep pulling") or words.starts_with("Drag a loose end")
}

pub fn feel(fault: Int) -> Feel {
  claim (result == :loose) == (fault < 0) and (result == :pinching) == (fault > 0)

  if fault < 0 { :loose } else if fault == 0 { :snug } else { :pinching }
}

// Each row's squeeze in whole newtons, as the page shows it.
pub fn squeezes(shoe: Shoe) -> List<Int> {
  claim result.size == row_count

  List.filled_by(row_count, row => shoe.squeeze(row).round().to_int_clamped())
}

pub fn faults_of(shoe: Shoe) -> List<Int> {
  claim result.size == row_count
  claim every row, fault in result {
    fault == outside_snug(shoe.foot.fit, row, squeezes(shoe)[row])
  }

  shoe.foot.fit.faults(squeezes(shoe))
}

pub fn rows_that_feel(faults: [Int], wanted: Feel) -> Int {
  claim result == match wanted {
    :loose => faults.count(fault => fault < 0)
    :snug => faults.count(fault => fault == 0)
    :pinching => faults.count(fault => fault > 0)
  }

  faults.count(fault => feel(fault) == wanted)
}

pub fn is_snug(faults: [Int]) -> Bool {
  // The foot never calls a shoe snug that's loose or pinches anywhere.
  claim result == is_all_snug(faults)

  faults.all(fault => feel(fault) == :snug)
}

// The row that has this fault. Of equal rows, it's the one nearest the toe.
fn row_with(faults: [Int], fault: Int?) -> Int {
  faults.find_last_where(other => other == fault) else 0
}

table place_of(row: Int) -> Str {
  0 or 1 => "at the top"
  2 or 3 => "in the middle"
  else   => "at the toe"
}

spec fn part(row: Int) -> Str {
  if row < 2 { "at the top" } else if row < 4 { "in the middle" } else { "at the toe" }
}

pub fn remark(faults: [Int]) -> Text {
  require faults.size == row_count
  claim (result == "Ahh. That's just right.") == is_all_snug(faults)
  claim (result == "I'm swimming in here.") == (every fault in faults { fault < 0 })
  claim (result == "I can't feel my toes!") == (every fault in faults { fault > 0 })

  // Otherwise it has just the complaints that are due, and each names a part that has that fault.
  claim if has_pinching_row(faults) and not has_loose_row(faults) {
    result == "I can't feel my toes!"
      or any row, fault in faults { fault > 0 and result == "Ow! It pinches {part(row)}." }
  }

  claim if has_loose_row(faults) and not has_pinching_row(faults) {
    result == "I'm swimming in here." or any row, fault in faults {
      fault < 0 and result == "Better, but it's loose {part(row)}."
    }
  }

  claim if has_loose_row(faults) and has_pinching_row(faults) {
    any tight in 0..row_count {
      any slack in 0..row_count {
        faults[tight] > 0
          and faults[slack] < 0
          and result
            == if part(tight) == part(slack) {
              "Row {tight + 1} pinches, and row {slack + 1} is loose."
            } else {
              "It pinches {part(tight)}, and it's loose {part(slack)}."
            }
      }
    }
  }

  // It never says opposite things of one place.
  claim every row in 0..row_count {
    result != "It pinches {part(row)}, and it's loose {part(row)}."
  }

  (tightest, loosest) = (row_with(faults, faults.max()), row_with(faults, faults.min()))
  match (rows_that_feel(faults, :loose), rows_that_feel(faults, :pinching)) {
    (0, 0) => "Ahh. That's just right."
    (threading.row_count, _) => "I'm swimming in here."
    (_, threading.row_count) => "I can't feel my toes!"
    (0, _) => "Ow! It pinches {place_of(tightest)}."
    (_, 0) => "Better, but it's loose {place_of(loosest)}."
    _ if place_of(tightest) == place_of(loosest) =>
      "Row {tightest + 1} pinches, and row {loosest + 1} is loose."
    else => "It pinches {place_of(tightest)}, and it's loose {place_of(loosest)}."
  }
}

pub fn is_happy(shoe: Shoe) -> Bool {
  claim result == (is_all_snug(faults_of(shoe)) and not shoe.is_wiggling())

  is_snug(faults_of(shoe)) and not shoe.is_wiggling()
}

// What's in the foot's speech bubble.
pub fn saying(shoe: Shoe) -> Text {
  claim (result == "Perfect. Let's go for a walk!") == (is_happy(shoe) and shoe.knot == :bow)
  claim (result == "Wiggle, wiggle…") == shoe.is_wiggling()
  claim shoe.is_wiggling()
    or (is_happy(shoe) and shoe.knot == :bow)
    or result == remark(faults_of(shoe))

  if shoe.is_wiggling() { return "Wiggle, wiggle…" }
  if is_happy(shoe) and shoe.knot == :bow { return "Perfect. Let's go for a walk!" }
  remark(faults_of(shoe))
}

pub fn advice(shoe: Shoe, tries: Tries) -> Text {
  // A laced and knotted shoe that's keeping still is called snug exactly when it is.
  claim (result.starts_with("Snug") or result.starts_with("Every row is snug"))
    == (is_happy(shoe) and shoe.knot != :untied and not shoe.order().is_empty())

  // Nobody is told to loosen a shoe that pinches nowhere, or to tighten one that's loose nowhere.
  claim if result.starts_with("Too tight") { has_pinching_row(faults_of(shoe)) }
  claim if asks_for_pull(result) { has_loose_laced_row(faults_of(shoe), shoe.lace.threading) }

  // A shake is asked for only for the sake of a row that's laced.
  claim if result.starts_with("Shake") { has_laced_fault(faults_of(shoe), shoe.lace.threading) }

  // It blames the lacing exactly when the laced rows are snug and another is loose.
  claim result.starts_with("Row")
    == (shoe.knot != :untied
      and not shoe.order().is_empty()
      and not shoe.is_wiggling()
      and has_loose_row(faults_of(shoe))
      and not has_laced_fault(faults_of(shoe), shoe.lace.threading))

  // On a knotted shoe, nobody is told to pull while a row pinches.
  claim if shoe.knot != :untied and has_pinching_row(faults_of(shoe)) { not asks_for_pull(result) }

  // It doesn't ask again for a pull that did nothing, or for anything once five tries have missed.
  // It gives up only then, and only over a laced row.
  claim if tries.is_stalled { not asks_for_pull(result) }
  claim if tries.misses >= 5 {
    not asks_for_pull(result) and not result.starts_with("Shake")
  }

  claim if result.starts_with("Pulling and wiggling") {
    tries.misses >= 5 and has_laced_fault(faults_of(shoe), shoe.lace.threading)
  }

  if shoe.order().is_empty() { return "Pick any eyelet to start threading." }
  if shoe.is_wiggling() {
    return "Each wiggle lets a little slack creep past an eyelet."
  }

  if shoe.knot != :untied { return advice_on_fit(shoe, next_need(shoe, tries)) }
  match (shoe.lace.threading.is_full(), shoe.can_tie()) {
    (false, false) => "Pick the next eyelet. Any order will do."
    (false, true) => "Pick the next eyelet, or stop here and tie a half knot."
    (true, false) => "An end is too short to tie. Pull it out further."
    (true, true) => "Untied ends slip back. A half knot keeps what you pull."
  }
}

// The try that this move would be, or none if it's not what the advice asks for.
pub fn try_at(move: Move, shoe: Shoe, tries: Tries) -> Try? {
  claim (result is not none) == match move {
    :pull => asks_for_pull(advice(shoe, tries))
    :wiggle => advice(shoe, tries).starts_with("Shake")
  }

  claim if result is some(asked) { asked.move == move and asked.before == squeezes(shoe) }

  if shoe.order().is_empty() or shoe.is_wiggling() or shoe.knot == :untied { return none }
  asked: Move = match next_need(shoe, tries) {
    :first_pull | :pull => :pull
    :shake => :wiggle
    else => return none
  }

  if move == asked { Try { move, before: squeezes(shoe) } } else { none }
}

// Each move that's made as advised uses up a try, however the shoe then settles. So the advice asks
// for 35 at most.
pub proof fn advice_comes_to_an_end(shoe: Shoe, tries: Tries, move: Move, settled: Shoe) {
  claim 0 <= tries.left() <= 35
  claim judged(tries, none, settled).left() <= tries.left()
  claim if try_at(move, shoe, tries) is some(asked) {
    judged(tries, asked, settled).left() < tries.left()
  }
}

// This is for claims, which can't call a method that edits.
fn judged(take tries: Tries, asked: Try?, settled: Shoe) -> Tries {
  tries.begin(asked)
  tries.judge(squeezes(settled), settled.foot.fit)
  tries
}

// What a knotted shoe needs next.
type Need = nothing | first_pull | pull | shake | loosening | more_eyelets | something_else

// What has been tried can replace only a pull or a shake.
fn next_need(shoe: Shoe, tries: Tries) -> Need {
  need = need_of(squeezes(shoe), shoe.foot.fit, shoe.lace.threading)
  if need is not :first_pull | :pull | :shake { return need }
  if tries.are_spent() { :something_else } else if tries.is_stalled { :shake } else { need }
}

// It goes by the laced rows, since no pull or shake can reach the others.
fn need_of(squeezes: [Int], fit: Fit, threading: Threading) -> Need {
  require squeezes.size == row_count
  spec off = fit.faults(squeezes)
  claim result != :something_else and (result == :nothing) == is_all_snug(off)
  claim (result == :more_eyelets) == (has_loose_row(off) and not has_laced_fault(off, threading))
  claim if result == :loosening { has_pinching_row(off) }
  claim if result == :shake { has_laced_fault(off, threading) }
  claim if result is :first_pull | :pull {
    has_loose_laced_row(off, threading) and not has_pinching_row(off)
  }

  faults = fit.faults(squeezes)
  laced = rows.filter(row => threading.laces(row))
  if is_snug(faults) { return :nothing }
  if laced.all(row => faults[row] == 0) {
    return if rows_that_feel(faults, :loose) > 0 { :more_eyelets } else { :loosening }
  }

  // A shake evens the rows out, so it's enough only if their average would suit them all.
  average = laced.sum(row => squeezes[row]) / laced.size
  is_low = laced.any(row => average <= fit.band(row).least + 2)
  is_high = laced.any(row => average >= fit.band(row).most - 2)
  if is_low and rows_that_feel(faults, :pinching) == 0 {
    if laced.all(row => faults[row] < 0) { :first_pull } else { :pull }
  } else if is_high and laced.any(row => faults[row] > 0) {
    :loosening
  } else {
    :shake
  }
}

fn advice_on_fit(shoe: Shoe, need: Need) -> Text {
  claim (result.starts_with("Snug") or result.starts_with("Every row is snug"))
    == (need == :nothing)
  claim asks_for_pull(result) == (need is :first_pull | :pull)
  claim result.starts_with("Shake") == (need == :shake)
  claim result.starts_with("Too tight") == (need == :loosening)
  claim result.starts_with("Row") == (need == :more_eyelets)
  claim result.starts_with("Pulling and wiggling") == (need == :something_else)

  (faults, threading) = (faults_of(shoe), shoe.lace.threading)
  match need {
    :nothing if shoe.knot == :bow => "Snug, and tied. Will it stay that way if the foot wiggles?"
    :nothing => "Every row is snug. Finish it with a bow."
    :first_pull => "Drag a loose end, or any span. Can you get all six rows snug?"
    :pull => "Keep pulling. Each eyelet holds a little back from the next."
    :shake => "Shake the leg, or tug a span, to move the slack around."
    :loosening => "Too tight. Untie the ends for a moment to let some lace back in."
    :more_eyelets => not_laced(rows.filter(row => feel(faults[row]) == :loose))
    :something_else => {
      row = worst_row(faults, threading) else panic("no row is laced")
      "Pulling and wiggling aren't helping row {row + 1}. Tug single spans, or try another lacing."
    }
  }
}

// The laced row that's furthest from snug, and of equals the one nearest the toe.
fn worst_row(faults: [Int], threading: Threading) -> Int? {
  require faults.size == row_count
  claim (result is none) == threading.order.is_empty()
  claim if result is some(worst) {
    0 <= worst < 6 and is_laced(threading, worst) and every row in 0..6 {
      spec (off, worst_off) = (faults[row].abs(), faults[worst].abs())
      not is_laced(threading, row) or off < worst_off or (off == worst_off and row <= worst)
    }
  }

  threading.order.map(eyelet => Int(eyelet.row)).max_by(row => (faults[row].abs(), row))
}

fn not_laced(loose_rows: [Int]) -> Text {
  claim result.starts_with("Row")

  names = loose_rows.map(row => "{row + 1}")
  last = names.size - 1
  if last == 0 { return "Row {names[0]} isn't laced, so it stays loose." }
  "Rows {names[..last].join(", ")} and {names[last]} aren't laced, so they stay loose."
}
