// How the tests make a shoe and move it, off the page.
import ./fits { Fit }
import ./patterns { Pattern }
import ./shoe { Shoe, steps_per_second }
import ./threading { Eyelet, Threading }
import ./tug

pub fn threaded(spelling: Str) -> Threading {
  Threading.parse(spelling) else panic("{spelling} isn't an order")
}

// Threads these eyelets in order, and skips any that's repeated.
pub fn threaded_through(picks: [Eyelet]) -> Threading {
  var threading = Threading()
  for eyelet in picks { _ = threading.add(eyelet) }
  threading
}

// So every test that settles a shoe checks that it takes no more than 15 seconds.
pub fn settle(edit shoe: Shoe) {
  for _ in 0..15 * steps_per_second {
    for _ in 0..shoe.pace() {
      if shoe.is_settled() { return }
      shoe.step()
    }
  }

  panic("the shoe didn't settle in 15 seconds")
}

// A shoe in a half knot, whose ends have both been tugged this many times.
pub fn tightened(pulls: Int, pattern: Pattern = :criss_cross) -> Shoe {
  knotted(pattern.spelling, pulls)
}

// A lacing in a half knot, whose ends have both been tugged this many times.
pub fn knotted(spelling: Str, pulls: Int) -> Shoe {
  var shoe = Shoe(threaded(spelling))
  shoe.tie(:half_knot)
  for _ in 0..pulls { pull_and_settle(edit shoe) }
  shoe
}

pub fn pull_and_settle(edit shoe: Shoe) {
  tug.tug_both_ends(edit shoe)
  settle(edit shoe)
}

pub fn tug_and_settle(edit shoe: Shoe, strand: Int) {
  tug.tug(edit shoe, strand)
  settle(edit shoe)
}

// The eyelets are spelled as an order is.
pub fn lock_and_settle(edit shoe: Shoe, eyelets: Str) {
  shoe.set_locks(threaded(eyelets).order, true)
  settle(edit shoe)
}

pub fn wiggle_and_settle(edit shoe: Shoe) {
  shoe.wiggle()
  settle(edit shoe)
}

pub fn faults_on_even(squeezes: [Int]) -> List<Int> { Fit.even.faults(squeezes) }
