import ./helpers { threaded }
import ./lace { Route }

// A lace in one eyelet, which has been drawn back until its first end is this many hundredths of a
// millimeter long.
fn with_first_end(length: Int) -> Lace {
  var lace = Lace(threaded("L1"), [])
  while lace.length(0) < length {
    lace.slide(Route { reaches: [lace.length(0) + 7, 0], turns: [0] })
  }

  lace
}

test "the message goes by the whole millimeters on show" {
  // The two ends of this lace add up to 1200 mm, so they're 602 and 598, and then 603 and 597.
  expect message(with_first_end(60_000)) == "The ends are even."
  expect message(with_first_end(60_249)) == "The ends are even."
  expect message(with_first_end(60_250)) == "The ends are 6 mm apart."
  expect message(with_first_end(60_700)) == "The ends are 14 mm apart."
}

test "ends that are exactly 5 mm apart are even, and 6 mm apart aren't" {
  var lace = Lace(threaded("L1-R1"), [7500])
  while lace.length(0) < 56_500 {
    lace.slide(Route { reaches: [lace.length(0) + 7, 0, 0], turns: [0, 0] })
  }

  while lace.length(2) > 56_000 {
    lace.slide(Route { reaches: [0, lace.length(1) + 7, 0], turns: [180, 0] })
  }

  expect lace.whole_millimeters() == [565, 75, 560] and are_even(lace)
  while lace.length(0) < 56_550 {
    lace.slide(Route { reaches: [lace.length(0) + 7, 0, 0], turns: [0, 0] })
  }

  expect lace.whole_millimeters() == [566, 74, 560] and not are_even(lace)
}
