test "an arc joins its eyelets, and is as long as the lace in it" (slack: u8) {
  (start, stop, length) = (point(-30, 100), point(30, 125), 65.0 + F64(slack))
  points = arc(start, stop, length, point(0, 1), 32)
  expect points[0].distance_to(start) < 0.01 and points[32].distance_to(stop) < 0.01
  expect length_of(points).is_near(length, length / 200.0)
  expect points[16].y >= 112.5
}

test "a loose end of any length stays on the floor that's in view" {
  for length in 15..1200 by 35 {
    points = trail(
      point(0, 106),
      Fall { side: 1.0, slope: -0.2, out: 120.0, down: 190.0 },
      F64(length),
      48,
    )
    expect length_of(points).is_near(F64(length), 0.01)
    expect points.all(place => 0.0 <= place.x < 230.0 and 0.0 < place.y < 380.0)
  }
}

test "a bow's loop comes back to the knot" {
  points = bow_loop(point(5, 106), -1.0, 150.0, 20)
  expect points[20].distance_to(point(5, 106)) < 0.01 and length_of(points).is_near(150.0, 0.01)
}

test "folds start at the eyelet, and are as long as the lace in them" {
  way = each(-1.0, 1.0)
  for length in 15..1200 by 35 {
    points = folds(point(-33, 198), -1.0, 180.0, way, F64(length), 1000)
    expect points[0] == point(-33, 198) and length_of(points).is_near(F64(length), 1.0)
  }
}
