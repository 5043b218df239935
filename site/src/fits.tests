test "both of each row's limits count as snug, and a newton more or less doesn't" {
  (fit, least, most) = each(
    (Fit.even, [8, 8, 8, 8, 8, 8], [25, 25, 25, 25, 25, 25]),
    (Fit.firm_ankle, [26, 26, 8, 8, 8, 8], [50, 50, 40, 40, 20, 20]),
    (Fit.easy_ankle, [2, 2, 4, 4, 12, 12], [12, 12, 20, 20, 25, 25]),
  )
  expect fit.faults(least) == [0; 6] and fit.faults(most) == [0; 6]
  expect fit.faults(least.map(squeeze => squeeze - 1)) == [-1; 6]
  expect fit.faults(most.map(squeeze => squeeze + 1)) == [1; 6]
}

test "both limits count as snug" {
  expect Fit.even.faults([0, 7, 8, 25, 26]).map(fault => feel(fault))
    == [:loose, :loose, :snug, :snug, :pinching]
}
