// Chooses what to advise. `need_of` has the whole order of which advice wins, and advice.stet puts
// its answer into words.
part of advice

// Rows count from 0 here, so the toe is rows 5 and 6 on the page, and row 4's locks keep it snug.
const toe_rows = [4, 5]
const toe_lock_row = 3

// A shake brings the rows only roughly to their average. So it's asked for in place of a pull or
// letting out only if that average is more than this many newtons inside every open row's band.
const shake_margin = 2

const all_rows = List.filled_by(row_count, row => row)

// What the person is asked to do.
type Need =
  | thread_first_eyelet
  | wait_out_wiggle
  | thread_next_eyelet
  | thread_or_tie
  | unlock_short_end
  | pull_out_short_end
  | tie_half_knot
  | tie_bow
  | test_bow
  | open_a_lock
  | lace_more_rows
  | get_toe_snug
  | get_row_snug
  | lock_row_4
  | let_out
  | give_up
  | shake
  | start_pulling
  | keep_pulling

spec fn has_fault(faults: [Int], lace: Lace, standing: Standing) -> Bool {
  any row, fault in faults { lace.standing(row) == standing and fault != 0 }
}

spec fn has_loose(faults: [Int], lace: Lace, standing: Standing) -> Bool {
  any row, fault in faults { lace.standing(row) == standing and fault < 0 }
}

spec fn has_pinch(faults: [Int], lace: Lace, standing: Standing) -> Bool {
  any row, fault in faults { lace.standing(row) == standing and fault > 0 }
}

// `squeezes` are the shoe's rows. The first rule that applies wins, and nothing overrules it.
fn need_of(shoe: Shoe, squeezes: [Int], tries: Tries) -> Need {
  require squeezes.size == row_count
  spec off = shoe.foot.fit.faults(squeezes)
  spec is_judged = shoe.knot != :untied and not shoe.order().is_empty() and not shoe.is_wiggling()
  spec has_open_fault = has_fault(off, shoe.lace, :open)
  spec has_locked_fault = has_fault(off, shoe.lace, :locked_in)
  claim (result is :tie_bow | :test_bow) == (is_judged and is_all_snug(off))
  claim (result == :lace_more_rows)
    == (is_judged and not is_all_snug(off) and not has_open_fault and not has_locked_fault)
  claim if is_judged and has_locked_fault and not has_open_fault { result == :open_a_lock }
  claim if result == :open_a_lock {
    has_locked_fault and (not has_open_fault or has_pinch(off, shoe.lace, :locked_in))
  }

  claim if result is :get_toe_snug | :get_row_snug | :lock_row_4 | :give_up | :shake {
    has_open_fault
  }

  claim if result == :let_out { has_pinch(off, shoe.lace, :open) }
  claim if result is :start_pulling | :keep_pulling {
    has_loose(off, shoe.lace, :open) and every fault in off { fault <= 0 }
  }

  if shoe.order().is_empty() { return :thread_first_eyelet }
  if shoe.is_wiggling() { return :wait_out_wiggle }
  if shoe.knot == :untied { return need_of_untied(shoe) }

  (lace, fit) = (shoe.lace, shoe.foot.fit)
  faults = fit.faults(squeezes)
  if is_snug(faults) {
    return if shoe.knot == :bow { :test_bow } else { :tie_bow }
  }

  // No move can reach a row that isn't open.
  if are_snug(faults, lace, :open) {
    return if are_snug(faults, lace, :locked_in) { :lace_more_rows } else { :open_a_lock }
  }

  // A fit in zones needs a lock first, or a wiggle would even the zones out.
  if fit != :even and lace.threading.is_full() and not lace.has_locks() {
    if toe_rows.any(row => faults[row] != 0) { return :get_toe_snug }
    is_ready = are_snug(faults, with_row_4_locked(lace), :locked_in)
    return if is_ready { :lock_row_4 } else { :get_row_snug }
  }

  // Letting out isn't a try, so it's asked for even once the tries are spent.
  can_let_out = shoe.pull_on_knot() >= newton and shoe.has_any_to_let_out()
  if can_let_out and is_too_tight(squeezes, fit, lace) { return :let_out }
  if tries.are_spent() { return :give_up }
  if tries.is_stalled or not is_too_loose(squeezes, fit, lace) { return :shake }

  // A foot that hurts is never told to pull, and by now only a locked-in row can be pinching.
  if rows_that_feel(faults, :pinching) > 0 { return :open_a_lock }
  if rows_standing(lace, :open).all(row => faults[row] < 0) { return :start_pulling }
  :keep_pulling
}

fn need_of_untied(shoe: Shoe) -> Need {
  match (shoe.lace.threading.is_full(), shoe.can_tie()) {
    (false, false) => :thread_next_eyelet
    (false, true) => :thread_or_tie
    (true, false) if shoe.lace.has_locks() => :unlock_short_end
    (true, false) => :pull_out_short_end
    (true, true) => :tie_half_knot
  }
}

// An open row pinches, and evening the open rows out wouldn't be enough.
fn is_too_tight(squeezes: [Int], fit: Fit, lace: Lace) -> Bool {
  require squeezes.size == row_count
  claim if result { has_pinch(fit.faults(squeezes), lace, :open) }

  (faults, open) = (fit.faults(squeezes), rows_standing(lace, :open))
  open.any(row => faults[row] > 0)
    and open.any(row => average(squeezes, open) >= fit.band(row).most - shake_margin)
}

// Nothing pinches unless it's locked in, and evening the open rows out wouldn't be enough.
fn is_too_loose(squeezes: [Int], fit: Fit, lace: Lace) -> Bool {
  require squeezes.size == row_count
  spec off = fit.faults(squeezes)
  claim if result {
    not has_pinch(off, lace, :open) and not has_pinch(off, lace, :unlaced)
  }

  (faults, open) = (fit.faults(squeezes), rows_standing(lace, :open))
  all_rows.all(row => faults[row] <= 0 or lace.standing(row) == :locked_in)
    and open.any(row => average(squeezes, open) <= fit.band(row).least + shake_margin)
}

fn average(squeezes: [Int], rows: [Int]) -> Int { rows.sum(row => squeezes[row]) / rows.size }

fn are_snug(faults: [Int], lace: Lace, standing: Standing) -> Bool {
  require faults.size == row_count
  claim result == not has_fault(faults, lace, standing)

  rows_standing(lace, standing).all(row => faults[row] == 0)
}

fn rows_standing(lace: Lace, standing: Standing) -> List<Int> {
  claim every row in result { 0 <= row < row_count and lace.standing(row) == standing }
  claim every row in 0..row_count { lace.standing(row) != standing or result.has(row) }

  all_rows.filter(row => lace.standing(row) == standing)
}

fn with_row_4_locked(take lace: Lace) -> Lace {
  spec was = old lace
  claim result.threading == was.threading
  claim every at, eyelet in was.threading.order {
    result.locks[at] == (was.locks[at] or eyelet.row == 3)
  }

  lace.set_locks(
    [Eyelet { side: :left, row: toe_lock_row }, Eyelet { side: :right, row: toe_lock_row }],
    true,
  )
  lace
}
