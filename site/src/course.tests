import ./vector { point }

fn aimed_at(aim: Vector, dangling: F64 = 0.0) -> Hand {
  Hand { owner: :pointer(1), strand: 0, aim, goal: aim, dangling }
}

test "the turns and reaches of a path that goes straight on, then square, then back" {
  corners = [point(0, 0), point(30, 40), point(60, 80), point(100, 50), point(80, 65)]
  route = route_of(List.filled_by(4, at => span(corners[at], corners[at + 1], 60.0, none)))
  expect route.reaches == [5000, 5000, 5000, 2500]
  expect route.turns == [0, 90, 180]
}

test "a hooked span follows the finger for as long as it's slack" {
  course = span(point(-30, 0), point(30, 0), 110.0, aimed_at(point(0, 40)))
  expect course.reach.is_near(100.0, 0.01)
  expect course.from_start.distance_to(point(0.6, 0.8)) < 0.001
}

test "a finger that's aimed 20 mm past a span's reach stretches it by 2 mm, which is 12 N" {
  course = span(point(-30, 0), point(30, 0), 80.0, aimed_at(point(0, 40)))
  expect course.reach.is_near(82.0, 0.01)
  expect course.fingers is some(fingers) and fingers.y.is_near(27.95, 0.01)
}

test "no hand pulls harder than 45 N, which is 7.5 mm of stretch" {
  course = free_end(point(0, 0), point(1, 0), 100.0, aimed_at(point(0, 9000), dangling: 60.0))
  expect course.reach.is_near(107.5, 0.01)
  expect course.fingers is some(fingers) and fingers.y.is_near(47.5, 0.01)
}

test "a knot keeps its tail, however little the hand asks for" {
  (eyelet, knot) = (point(-30, 0), point(0, 0))
  expect knotted_end(eyelet, knot, 100.0, 128.0, none).reach == 130.0
  expect knotted_end(eyelet, knot, 100.0, 128.0, aimed_at(point(5, 0))).reach == 130.0
}
