// Reads a shoe's six rows, as the gauges show them.
import ./fits { is_all_snug, is_snug, outside_snug }
import ./shoe { Shoe }
import ./threading { row_count }

// Each row's squeeze in whole newtons, as the page shows it.
pub fn squeezes(shoe: Shoe) -> List<Int> {
  claim result.size == row_count

  List.filled_by(row_count, row => shoe.squeeze(row).round().to_int_clamped())
}

pub fn faults_of(shoe: Shoe) -> List<Int> {
  claim result.size == row_count
  claim every row, fault in result {
    fault == outside_snug(shoe.foot.fit, row, squeezes(shoe)[row])
  }

  shoe.foot.fit.faults(squeezes(shoe))
}

pub fn is_happy(shoe: Shoe) -> Bool {
  claim result == (is_all_snug(faults_of(shoe)) and not shoe.is_wiggling())

  is_snug(faults_of(shoe)) and not shoe.is_wiggling()
}
