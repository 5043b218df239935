import math { pi }

test "friction, worked out by hand" {
  expect friction(0, 10 * newton) == 400
  expect friction(100, 0) == 1000
  expect friction(100, 10 * newton) == 4450
}

test "friction follows the capstan equation to within a twentieth" (turn: Turn) {
  share = F64(friction(turn, 1000 * newton) - friction(turn, 0)) / F64(1000 * newton)
  exact = (0.172 * F64(turn) * pi / 180.0).exp() - 1.0
  expect share.is_near(exact, exact / 20.0)
}

test "a tie goes to friction, whichever side is tighter" {
  expect not Contest { before: 10_000, after: 14_450, turn: 100 }.slips()
  expect Contest { before: 10_000, after: 14_451, turn: 100 }.slips()
  expect not Contest { before: 14_450, after: 10_000, turn: 100 }.slips()
  expect Contest { before: 14_451, after: 10_000, turn: 100 }.slips()
}
