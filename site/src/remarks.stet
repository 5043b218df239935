// What the foot says about the shoe.
import ./fits { has_loose_row, has_pinching_row, is_all_snug, rows_that_feel }
import ./rows { faults_of, is_happy }
import ./shoe { Shoe }
import ./threading { row_count }

// The row that has this fault. Of equal rows, it's the one nearest the toe.
fn row_with(faults: [Int], fault: Int?) -> Int {
  faults.find_last_where(other => other == fault) else 0
}

table place_of(row: Int) -> Str {
  0 or 1 => "at the top"
  2 or 3 => "in the middle"
  else   => "at the toe"
}

spec fn part(row: Int) -> Str {
  if row < 2 { "at the top" } else if row < 4 { "in the middle" } else { "at the toe" }
}

pub fn remark(faults: [Int]) -> Text {
  require faults.size == row_count
  claim (result == "Ahh. That's just right.") == is_all_snug(faults)
  claim (result == "I'm swimming in here.") == (every fault in faults { fault < 0 })
  claim (result == "I can't feel my toes!") == (every fault in faults { fault > 0 })

  // Otherwise it has just the complaints that are due, and each names a part that has that fault.
  claim if has_pinching_row(faults) and not has_loose_row(faults) {
    result == "I can't feel my toes!"
      or any row, fault in faults { fault > 0 and result == "Ow! It pinches {part(row)}." }
  }

  claim if has_loose_row(faults) and not has_pinching_row(faults) {
    result == "I'm swimming in here." or any row, fault in faults {
      fault < 0 and result == "Better, but it's loose {part(row)}."
    }
  }

  claim if has_loose_row(faults) and has_pinching_row(faults) {
    any tight in 0..row_count {
      any slack in 0..row_count {
        faults[tight] > 0
          and faults[slack] < 0
          and result
            == if part(tight) == part(slack) {
              "Row {tight + 1} pinches, and row {slack + 1} is loose."
            } else {
              "It pinches {part(tight)}, and it's loose {part(slack)}."
            }
      }
    }
  }

  // It never says opposite things of one place.
  claim every row in 0..row_count {
    result != "It pinches {part(row)}, and it's loose {part(row)}."
  }

  (tightest, loosest) = (row_with(faults, faults.max()), row_with(faults, faults.min()))
  match (rows_that_feel(faults, :loose), rows_that_feel(faults, :pinching)) {
    (0, 0) => "Ahh. That's just right."
    (threading.row_count, _) => "I'm swimming in here."
    (_, threading.row_count) => "I can't feel my toes!"
    (0, _) => "Ow! It pinches {place_of(tightest)}."
    (_, 0) => "Better, but it's loose {place_of(loosest)}."
    _ if place_of(tightest) == place_of(loosest) =>
      "Row {tightest + 1} pinches, and row {loosest + 1} is loose."
    else => "It pinches {place_of(tightest)}, and it's loose {place_of(loosest)}."
  }
}

// What's in the foot's speech bubble.
pub fn saying(shoe: Shoe) -> Text {
  claim (result == "Perfect. Let's go for a walk!") == (is_happy(shoe) and shoe.knot == :bow)
  claim (result == "Wiggle, wiggle…") == shoe.is_wiggling()
  claim shoe.is_wiggling()
    or (is_happy(shoe) and shoe.knot == :bow)
    or result == remark(faults_of(shoe))

  if shoe.is_wiggling() { return "Wiggle, wiggle…" }
  if is_happy(shoe) and shoe.knot == :bow { return "Perfect. Let's go for a walk!" }
  remark(faults_of(shoe))
}
