// When a shoe counts as settled, so that the page can stop stepping it, and how it's made to settle
// within 15 seconds of being left alone.
//
// Each step is counted, and each move wakes the shoe, which starts the counts again. It has settled
// after enough calm steps in a row. If that takes too long it's overdue, and gets two kinds of
// help: a faster `pace` ends a slow creep, and `felt_tension` ends a tremble.
part of shoe

const calm_steps_to_settle = 200
const steps_until_overdue = 10 * steps_per_second

// An overdue shoe has 5 of its 15 seconds left. At this pace they hold 30 seconds' worth of steps,
// which makes 40 with the first 10. The slowest creep that's been found needs about 30 in all.
const overdue_pace = 6

type Settling {
  // The steps in a row in which nothing has moved, and nothing has been held.
  calm_steps: Int = 0,
  // The steps since the shoe was last changed, or held by a pointer.
  steps_alone: Int = 0,
}

pub fn Shoe.is_settled(self) -> Bool { @settling.calm_steps >= calm_steps_to_settle }

fn Shoe.is_overdue(self) -> Bool { @settling.steps_alone >= steps_until_overdue }

fn Shoe.wake(edit self) { @settling = Settling {} }

// Counts the step that has just been taken.
fn Shoe.count_toward_settling(edit self) {
  is_calm = @lace.marks == @lace_before.marks
    and @leather.is_still()
    and @hands.is_empty()
    and @leg_hold is none
    and not @is_wiggling()
  is_held = @leg_hold is not none or @hands.any(hand => hand.owner is :pointer(_))
  @settling = Settling {
    calm_steps: if is_calm { min(@settling.calm_steps + 1, calm_steps_to_settle) } else { 0 },
    steps_alone: if is_held { 0 } else { min(@settling.steps_alone + 1, steps_until_overdue) },
  }
}

// How many times faster than usual the steps should come.
pub fn Shoe.pace(self) -> Int {
  if @is_overdue() { overdue_pace } else { 1 }
}

// A tension goes by a rounded reach, so it jumps as an eyelet moves, and the jumps can keep the
// leather trembling for ever. An overdue shoe's leather feels it without them.
fn Shoe.felt_tension(self, strand: Int) -> F64 {
  if not @is_overdue() { return @tension(strand) }
  course.unrounded_tension(@courses[strand].reach, @length(strand))
}
