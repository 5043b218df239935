// The lace: its strands' lengths, its locks, and when it slides. Lengths are whole hundredths of a
// millimeter.
//
// A strand is a span between two eyelets, or one of the two loose ends. The eyelet at position `at`
// in the threading has strand `at` before it and strand `at + 1` after it.
import ./friction { Contest, Tension, Turn }
import ./threading { Eyelet, Threading, eyelet_count }

pub const millimeter = 100
pub const total_length = 1200 * millimeter

// An aglet can't be drawn through its eyelet, and nor can two eyelets meet.
pub const shortest_strand = 15 * millimeter

// README.md gives the rules in these figures.
claim millimeter == 100 and total_length == 120_000 and shortest_strand == 1500

// The tension that comes of each unit of stretch.
pub const stiffness = 60

// The most lace that can pass an eyelet in one step.
const fastest_slide = millimeter

pub type Reach = Int where 0 <= it <= 10 * total_length

// What the shoe and the hands ask of the lace: how far each strand has to reach, and how sharply
// the lace turns at each threaded eyelet.
pub data Route { reaches: List<Reach>, turns: List<Turn> } where reaches.size == turns.size + 1

// The marks say how far along the lace each strand starts, and then where the last one stops. So
// the lace has slid through the eyelet at `at` exactly when mark `at + 1` has changed. That eyelet
// is locked if `locks[at]` is true.
pub type Lace {
  pub readonly threading: Threading,
  pub readonly marks: List<Int>,
  pub readonly locks: List<Bool>,
}
  claim @marks.size == @threading.order.size + 2 and @locks.size == @threading.order.size
  claim @marks[0] == 0 and @marks[@marks.size - 1] == total_length
  claim every mark in @marks { 0 <= mark <= total_length }
  // No strand vanishes, so no eyelet passes another or comes off the end.
  claim every strand in 0..@marks.size - 1 {
    @marks[strand + 1] - @marks[strand] >= shortest_strand
  }
  // Nothing that's done to a lace changes its threading. Another order takes another Lace.
  claim every method { @threading == old @threading }
  // No lace passes a locked eyelet.
  claim every method {
    every at, is_locked in old @locks { not is_locked or @marks[at + 1] == old @marks[at + 1] }
  }
  claim every method except [set_locks] { @locks == old @locks }

// Lays a lace in with the spans that are asked for, and shares the rest between the two ends. If
// they're too long in all, the last ones are cut short.
pub fn Lace.new(threading: Threading, spans: [Reach]) -> Lace {
  require spans.size == max(threading.order.size - 1, 0)
  claim result.threading == threading and not result.locks.has(true)

  count = threading.order.size
  var marks: List<Int> = [0]
  for at in 0..count {
    wanted = if at == 0 { (total_length - spans.sum()) / 2 } else { spans[at - 1] }
    room = total_length - (count - at) * shortest_strand
    marks.push(min(marks[at] + max(wanted, shortest_strand), room))
  }

  marks.push(total_length)
  Lace { threading, marks, locks: List.filled(count, false) }
}

pub fn Lace.strand_count(self) -> Int { @marks.size - 1 }

pub fn Lace.length(self, strand: Int) -> Int { @marks[strand + 1] - @marks[strand] }

pub fn Lace.lengths(self) -> List<Int> {
  // The spans and the loose ends always add up to the same whole number.
  claim result.sum() == total_length
  claim result.size == @strand_count()
  claim every strand, length in result { length == @length(strand) }

  var lengths = List<Int>()
  for strand in 0..@strand_count() { lengths.push(@length(strand)) }
  lengths
}

// The lengths as the page shows them. Rounding the marks, and not the lengths, keeps the sum exact.
pub fn Lace.whole_millimeters(self) -> List<Int> {
  claim result.sum() * millimeter == total_length
  claim result.size == @strand_count()
  claim every strand, length in result {
    (length * millimeter - @length(strand)).abs() < millimeter
  }

  var lengths = List<Int>()
  for strand in 0..@strand_count() {
    invariant lengths.sum() == rounded(@marks[strand])

    lengths.push(rounded(@marks[strand + 1]) - rounded(@marks[strand]))
  }

  lengths
}

fn rounded(mark: Int) -> Int { (mark + millimeter / 2) / millimeter }

// Locks or unlocks those of these eyelets that are threaded.
pub fn Lace.set_locks(edit self, eyelets: [Eyelet], is_locked: Bool) {
  claim @marks == old @marks
  claim every at, eyelet in @threading.order {
    @locks[at] == if eyelets.has(eyelet) { is_locked } else { old @locks[at] }
  }

  @locks = List.filled_by(@locks.size, at => {
    if eyelets.has(@threading.order[at]) { is_locked } else { @locks[at] }
  })
}

pub fn Lace.is_locked(self, eyelet: Eyelet) -> Bool {
  @threading.order.find(eyelet) is some(at) and @locks[at]
}

pub fn Lace.has_locks(self) -> Bool { @locks.has(true) }

// A laced row is locked in if each of its threaded eyelets is locked or lies between two locks.
// Otherwise it's open, and lace can reach it from an end.
pub type Standing = unlaced | open | locked_in

pub fn Lace.standing(self, row: Int) -> Standing {
  claim (result == :unlaced) == every eyelet in @threading.order { eyelet.row != row }
  claim (result == :open) == any at, eyelet in @threading.order {
    spec has_lock_before = any other in 0..at { @locks[other] }
    spec has_lock_after = any other in at + 1..@locks.size { @locks[other] }
    eyelet.row == row and not @locks[at] and not (has_lock_before and has_lock_after)
  }

  if not @threading.laces(row) { return :unlaced }
  for at, eyelet in @threading.order {
    is_shut_in = @locks[..at + 1].has(true) and @locks[at..].has(true)
    if eyelet.row == row and not is_shut_in { return :open }
  }

  :locked_in
}

// The whole millimeters between the first lock and the last, if there are two or more.
pub fn Lace.length_locked_in(self) -> Int? {
  claim (result is not none) == any last in 0..@locks.size {
    any first in 0..last { @locks[first] and @locks[last] }
  }

  claim every last in 0..@locks.size {
    every first in 0..last {
      spec are_outermost = @locks[first]
        and @locks[last]
        and every at, is_locked in @locks { not is_locked or first <= at <= last }

      if are_outermost {
        result is some(length)
          and (length * millimeter - (@marks[last + 1] - @marks[first + 1])).abs() < millimeter
      }
    }
  }

  (first, last) = (try @locks.find(true), try @locks.find_last_where(is_locked => is_locked))
  if first == last { none } else { rounded(@marks[last + 1]) - rounded(@marks[first + 1]) }
}

// A strand pulls in proportion to its stretch, and a slack one doesn't push.
pub fn Lace.tension(self, route: Route, strand: Int) -> Tension {
  claim (result > 0) == (route.reaches[strand] > @marks[strand + 1] - @marks[strand])
  claim if result > 0 {
    result == stiffness * (route.reaches[strand] - (@marks[strand + 1] - @marks[strand]))
  }

  stiffness * max(route.reaches[strand] - @length(strand), 0)
}

pub fn Lace.contest(self, route: Route, at: Int) -> Contest {
  // An eyelet's contest is between the two strands that meet there, at its own turn.
  claim result.before == @tension(route, at) and result.after == @tension(route, at + 1)
  claim result.turn == route.turns[at]

  Contest { before: @tension(route, at), after: @tension(route, at + 1), turn: route.turns[at] }
}

// Lets the lace slide a little, at every eyelet at once.
pub fn Lace.slide(edit self, route: Route) {
  require route.turns.size == @threading.order.size

  // It slides through an eyelet only when the difference in tension beats the friction there.
  claim every at in 0..route.turns.size {
    if @marks[at + 1] != old @marks[at + 1] { (old self).contest(route, at).slips() }
  }

  // Then it does slide, unless it's locked, or the strand that would give has no lace left to
  // spare.
  claim every at in 0..route.turns.size {
    spec contest = (old self).contest(route, at)
    spec slacker = if contest.before < contest.after { at } else { at + 1 }
    if contest.slips() and not @locks[at] and (old self).length(slacker) >= shortest_strand + 2 {
      @marks[at + 1] != old @marks[at + 1]
    }
  }

  // Lace is never drawn out of the tighter strand and into the slacker one.
  claim every at in 0..route.turns.size {
    spec before = (old self).tension(route, at)
    spec after = (old self).tension(route, at + 1)
    (@marks[at + 1] <= old @marks[at + 1] or before > after)
      and (@marks[at + 1] >= old @marks[at + 1] or after > before)
  }

  var marks: List<Int> = [0]
  for at in 0..route.turns.size { marks.push(@marks[at + 1] + @shift(route, at)) }
  marks.push(total_length)
  @marks = marks
}

// How far an eyelet's mark moves. The more that friction is beaten by, the faster the lace runs.
fn Lace.shift(self, route: Route, at: Int) -> Int {
  contest = @contest(route, at)
  if @locks[at] or not contest.slips() { return 0 }

  // Half of this would end the contest in one step. A strand has two eyelets to feed it, and the
  // leather gives too, so going slower keeps the lace from overshooting.
  excess = (contest.difference() - contest.friction()) / stiffness
  amount = min((excess / 3).clamp(1, fastest_slide), @spare(@giver(route, at)))
  if contest.before > contest.after { amount } else { -amount }
}

// The slacker of an eyelet's two strands.
fn Lace.giver(self, route: Route, at: Int) -> Int {
  if @tension(route, at) > @tension(route, at + 1) { at + 1 } else { at }
}

// A strand may lose lace through both of its eyelets at once, so each can take only half.
fn Lace.spare(self, strand: Int) -> Int { (@length(strand) - shortest_strand) / 2 }
