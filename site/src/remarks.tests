import ./fits { Fit }
import ./helpers { faults_on_even, knotted }
import ./rows { squeezes }

test "the foot names the worst places" {
  expect remark(faults_on_even([8, 25, 9, 9, 9, 9])) == "Ahh. That's just right."
  expect remark(faults_on_even([7, 0, 0, 0, 0, 0])) == "I'm swimming in here."
  expect remark(faults_on_even([26, 26, 26, 26, 26, 26])) == "I can't feel my toes!"
  expect remark(faults_on_even([26, 9, 9, 40, 9, 9])) == "Ow! It pinches in the middle."
  expect remark(faults_on_even([9, 1, 9, 9, 7, 9])) == "Better, but it's loose at the top."
  expect remark(faults_on_even([9, 30, 0, 0, 0, 0]))
    == "It pinches at the top, and it's loose at the toe."
}

test "the worst place is the one that's furthest from its own band" {
  expect remark(Fit.firm_ankle.faults([52, 30, 9, 9, 9, 25])) == "Ow! It pinches at the toe."
  expect remark(Fit.firm_ankle.faults([20, 30, 7, 9, 9, 9])) == "Better, but it's loose at the top."
  expect remark(Fit.easy_ankle.faults([2, 2, 4, 4, 25, 25])) == "Ahh. That's just right."
}

test "the foot names the rows when both of its complaints are about one part" {
  shoe = knotted("L2-R3-L4-R5-L6-R6-L5-R4-L3-R2", 8)
  expect squeezes(shoe) == [7, 55, 38, 25, 16, 11]
  expect saying(shoe) == "Row 2 pinches, and row 1 is loose."
  expect remark(faults_on_even([9, 9, 30, 7, 9, 9])) == "Row 3 pinches, and row 4 is loose."
  expect remark(faults_on_even([30, 0, 9, 9, 0, 30])) == "Row 6 pinches, and row 5 is loose."
}
