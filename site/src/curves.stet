// Turns lists of points into SVG paths.
import ./vector { Vector }

pub fn spot(place: Vector) -> Text { "{place.x.round_to(1)} {place.y.round_to(1)}" }

// Straight lines from each point to the next.
pub fn jointed(points: [Vector]) -> Text { "M " + points.map(place => spot(place)).join(" L ") }

// A smooth line through the points.
pub fn flowing(points: [Vector]) -> Text {
  spline(points.size - 1, at => points[at.clamp(0, points.size - 1)])
}

// A smooth line through the points, and back to the first.
pub fn rounded(points: [Vector]) -> Text {
  spline(points.size, at => points[at.floor_mod(points.size)]) + " Z"
}

// This is a Catmull-Rom spline, which leaves each point parallel to the line between its neighbors.
fn spline(segments: Int, point_at: fn(Int) -> Vector) -> Text {
  var path = "M {spot(point_at(0))}"
  for at in 0..segments {
    (start, stop) = (point_at(at), point_at(at + 1))
    leaving = start + (stop - point_at(at - 1)) / 6.0
    arriving = stop - (point_at(at + 2) - start) / 6.0
    path.add(" C {spot(leaving)} {spot(arriving)} {spot(stop)}")
  }

  path
}

expect flowing([Vector {}, Vector { x: 6.0, y: 12.0 }]) == "M 0 0 C 1 2 5 10 6 12"
expect jointed([Vector { x: 0.26 }, Vector { y: -3.0 }]) == "M 0.3 0 L 0 -3"
