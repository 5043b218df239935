// Draws one row together with a steady force on each of its eyelets, until the leather is at rest.
fn pinched(row: Row, newtons: F64, foot: Foot = Foot {}) -> Leather {
  var pulls = [Vector {}; eyelet_count], leather = Leather()
  pulls[2 * row] = point(newtons, 0.0)
  pulls[2 * row + 1] = point(-newtons, 0.0)
  for _ in 0..1000 { leather.give(pulls, foot) }
  expect leather.is_still()
  leather
}

test "a row that's drawn together takes its neighbors part of the way" {
  leather = pinched(0, 20.0)
  expect leather.closure(0) > leather.closure(1) > leather.closure(2) > 0.0
  expect leather.skew(0).is_near(0.0, 0.001)
}

test "the foot squashes less for each further newton" {
  first = pinched(2, 30.0).closure(2)
  expect first < pinched(2, 60.0).closure(2) < 2.0 * first
}

test "a high instep holds the middle rows open, and wide toes hold the last" {
  expect pinched(2, 0.0, foot: Foot { shape: :high_instep }).closure(2) < -1.0
  expect pinched(5, 0.0, foot: Foot { shape: :wide_toes }).closure(5) < -1.0
}

test "no force makes the flaps cross" {
  expect pinched(5, 5000.0).position(Eyelet { side: :right, row: 5 }).x.is_near(9.0, 0.001)
}

test "the leather follows a leaning foot, most of all at the ankle" {
  leather = pinched(0, 0.0, foot: Foot { lean: 1.0 })
  expect leather.skew(0) > leather.skew(5) > 0.0
}
