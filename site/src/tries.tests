const two_snug = [13, 3, 3, 8, 3, 6]
const three_snug = [13, 8, 3, 8, 3, 6]

fn Tries.make(edit self, move: Move, before: [Int], after: [Int]) {
  @begin(Try { move, before })
  @judge(after, :even)
}

fn after_misses(count: Int) -> Tries {
  var tries = Tries()
  tries.judge(two_snug, :even)
  for _ in 0..count { tries.make(:wiggle, two_snug, two_snug) }
  tries
}

test "the fifth try in a row that doesn't beat the best tally is the last" {
  expect not after_misses(4).are_spent() and after_misses(5).are_spent()

  // Getting back to the best doesn't beat it.
  var tries = after_misses(3)
  tries.make(:wiggle, two_snug, [13, 3, 3, 7, 3, 6])
  tries.make(:pull, [13, 3, 3, 7, 3, 6], two_snug)
  expect tries.are_spent()
}

test "a new best tally restarts the count, even if no try led to it" {
  var tries = after_misses(4)
  tries.make(:wiggle, two_snug, three_snug)
  expect tries.misses == 0 and tries.best_tally == 3

  tries = after_misses(5)
  tries.judge(two_snug, :even)
  expect tries.are_spent()
  tries.judge(three_snug, :even)
  expect tries.misses == 0
}

test "a pull stalls if no row changes by more than 1 N, until the next try" {
  var tries = Tries()
  tries.make(:pull, two_snug, [13, 3, 3, 8, 3, 4])
  expect not tries.is_stalled
  tries.make(:pull, two_snug, [14, 2, 4, 7, 3, 6])
  tries.judge(three_snug, :even)
  expect tries.is_stalled
  tries.make(:wiggle, two_snug, two_snug)
  expect not tries.is_stalled
}

test "the tally goes by the fit" {
  var tries = Tries()
  tries.judge([23, 19, 15, 14, 16, 19], :firm_ankle)
  expect tries.best_tally == 4
}
