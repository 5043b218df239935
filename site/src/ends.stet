// How the two loose ends compare, by the lengths that the page shows.
import ./lace { Lace, millimeter }

// The ends are even if they differ by no more than this many millimeters.
const tolerance = 5

pub fn gap(lace: Lace) -> Int {
  spec shown = lace.whole_millimeters()
  claim result == max(shown[0], shown[shown.size - 1]) - min(shown[0], shown[shown.size - 1])

  lengths = lace.whole_millimeters()
  (lengths[0] - lengths[lengths.size - 1]).abs()
}

pub fn are_even(lace: Lace) -> Bool {
  claim result == (gap(lace) <= 5)

  gap(lace) <= tolerance
}

pub fn message(lace: Lace) -> Text {
  claim result
    == if gap(lace) <= 5 { "The ends are even." } else { "The ends are {gap(lace)} mm apart." }

  // Whatever the rounding does, ends that are 7 mm apart or more are never called even.
  spec true_gap = (lace.length(0) - lace.length(lace.strand_count() - 1)).abs()
  claim if result == "The ends are even." { true_gap < 7 * millimeter }

  if are_even(lace) { "The ends are even." } else { "The ends are {gap(lace)} mm apart." }
}
