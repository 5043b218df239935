// What has come of following the advice so far, so that it doesn't lead anyone in circles.
import ./fits { Fit, rows_that_feel }
import ./threading { row_count }

// The advice gives up after this many tries in a row that don't beat the best tally.
const patience = 5

pub type Move = pull | wiggle

// A move that the advice asked for, and each row's squeeze before it.
pub data Try { move: Move, before: List<Int> } where before.size == row_count

// What a move does to the count of tries.
pub type Effect = nothing | counts(Try) | restarts

pub type Tries {
  pub readonly best_tally: Int = 0,
  pub readonly misses: Int = 0,
  // The latest try was a pull that changed nothing.
  pub readonly is_stalled: Bool = false,
  pub readonly unjudged: Try? = none,
}
  claim 0 <= @best_tally <= row_count and @misses >= 0

pub fn Tries.new() -> Tries { Tries {} }

pub fn Tries.are_spent(self) -> Bool {
  claim result == (@misses >= 5)

  @misses >= patience
}

// No more tries than this can be judged before they're spent.
pub spec fn Tries.left(self) -> Int { 5 * (6 - @best_tally) + max(5 - @misses, 0) }

// `asked` is none for a move that the advice didn't ask for. Tries that follow one another before
// the shoe has settled count as one, the last.
pub fn Tries.begin(edit self, asked: Try?) {
  claim self == Tries { ..old self, unjudged: if asked is none { old @unjudged } else { asked } }

  if asked is not none { @unjudged = asked }
}

// A try that's cut short says nothing about whether it would have helped.
pub fn Tries.abandon(edit self) {
  claim self == Tries { ..old self, unjudged: none }

  @unjudged = none
}

// Takes note of a shoe that has settled with these squeezes, whatever it was that moved it.
pub fn Tries.judge(edit self, squeezes: [Int], fit: Fit) {
  require squeezes.size == row_count
  spec snug_rows = fit.faults(squeezes).count(fault => fault == 0)
  claim @unjudged is none and @best_tally == max(old @best_tally, snug_rows)
  claim @misses
    == if snug_rows > old @best_tally {
      0
    } else if old @unjudged is none {
      old @misses
    } else {
      old @misses + 1
    }

  claim @is_stalled == match old @unjudged {
    none => old @is_stalled
    some(tried) => tried.move == :pull
      and every row in 0..6 { -1 <= squeezes[row] - tried.before[row] <= 1 }
  }

  if @unjudged.take() is some(tried) {
    @misses += 1
    @is_stalled = tried.move == :pull and are_alike(tried.before, squeezes)
  }

  tally = rows_that_feel(fit.faults(squeezes), :snug)
  if tally > @best_tally {
    @best_tally = tally
    @misses = 0
  }
}

fn are_alike(before: [Int], after: [Int]) -> Bool {
  for row, squeeze in after {
    if (squeeze - before[row]).abs() > 1 { return false }
  }

  true
}
