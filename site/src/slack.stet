// The shapes that a length of slack lace falls into. Each is a list of `segments + 1` points.
import math { pi, tau }
import ./vector { Vector, point }

pub fn length_of(points: [Vector]) -> F64 {
  var length = 0.0
  for at in 1..points.size { length += points[at - 1].distance_to(points[at]) }
  length
}

// An arc of this length between two points, which bellies toward `side`. It's straight if it's
// taut.
pub fn arc(start: Vector, stop: Vector, length: F64, side: Vector, segments: Int) -> List<Vector> {
  chord = start.distance_to(stop)
  if length <= chord + 0.01 {
    return List.filled_by(segments + 1, at => start.toward(stop, F64(at) / F64(segments)))
  }

  along = start.direction_to(stop)
  across = if along.perpendicular().dot(side) < 0.0 {
    -along.perpendicular()
  } else {
    along.perpendicular()
  }

  half_angle = half_angle_for(chord / length)
  radius = length / (2.0 * half_angle)
  List.filled_by(segments + 1, at => {
    angle = half_angle * (2.0 * F64(at) / F64(segments) - 1.0)
    start.toward(stop, 0.5)
      + along * (radius * angle.sin())
      + across * (radius * (angle.cos() - half_angle.cos()))
  })
}

// An arc that turns through 2a has a chord of sin(a) / a times its length.
fn half_angle_for(chord_share: F64) -> F64 {
  var low = 0.0, high = pi
  for _ in 0..24 {
    middle = (low + high) / 2.0
    if middle.sin() / middle > chord_share { low = middle } else { high = middle }
  }

  (low + high) / 2.0
}

// The way that a loose end runs. It sets off to one `side`, at `slope` radians below the level, has
// turned down the floor after about `out` millimeters, and then has room for `down` more.
pub data Fall { side: F64, slope: F64, out: F64, down: F64 }

const wavelength = 125.0

// A loose end, which winds like a river by as much as it takes to fit its length into the room. It
// winds back toward the shoe, so that a longer one reaches no further out.
pub fn trail(start: Vector, fall: Fall, length: F64, segments: Int) -> List<Vector> {
  winding_length = max(length - fall.out, 1.0)
  winding = (2.83 * (1.0 - min(fall.down / winding_length, 0.93).sqrt()).sqrt()).clamp(0.0, 2.05)
  stride = length / F64(segments)

  var points: List<Vector> = [start]
  for at in 0..segments {
    past_bend = (F64(at) + 0.5) * stride - fall.out
    turned = eased((past_bend + 45.0) / 90.0)
    wander = winding * eased((past_bend + 30.0) / 70.0) * (past_bend * tau / wavelength).sin()
    angle = fall.slope + (pi / 2.0 - fall.slope) * turned + wander
    points.push(points[at] + point(fall.side * angle.cos(), angle.sin()) * stride)
  }

  points
}

// A folded end runs to and fro between these distances from the middle of the shoe, which fit
// beside it on a phone, and turns by half circles.
const inner_fold = 100.0
const outer_fold = 140.0
const turn_radius = 7.0
const fold_length = outer_fold - inner_fold + pi * turn_radius

// How much of the floor, from top to bottom, an end of this length takes up once it's folded. About
// 60 mm of it goes in getting there.
pub fn folded_height(length: F64) -> F64 {
  max(length - 60.0, 0.0) / fold_length * 2.0 * turn_radius
}

// A loose end that's laid neatly, to take up little room. It runs out to one `side` and then lies
// in folds, which start at `level` and go down the floor, or up it if `way` is -1.
pub fn folds(
  start: Vector,
  side: F64,
  level: F64,
  way: F64,
  length: F64,
  segments: Int,
) -> List<Vector> {
  corner = point(side * inner_fold, level)
  lead = start.distance_to(corner)
  List.filled_by(segments + 1, at => {
    along = length * F64(at) / F64(segments)
    if along <= lead { return start.toward(corner, along / lead) }
    place = along_folds(along - lead)
    corner + point(side * place.x, way * place.y)
  })
}

// Where this much lace gets to, from the start of the first fold.
fn along_folds(length: F64) -> Vector {
  (width, fold) = (outer_fold - inner_fold, (length / fold_length).floor())
  rest = length - fold * fold_length
  angle = max(rest - width, 0.0) / turn_radius
  across = min(rest, width) + turn_radius * angle.sin()
  point(
    if fold % 2.0 == 0.0 { across } else { width - across },
    turn_radius * (2.0 * fold + 1.0 - angle.cos()),
  )
}

fn eased(share: F64) -> F64 {
  part = share.clamp(0.0, 1.0)
  part * part * (3.0 - 2.0 * part)
}

// One loop of a bow, which leaves the knot and comes back to it.
pub fn bow_loop(knot: Vector, side: F64, length: F64, segments: Int) -> List<Vector> {
  petal = List.filled_by(segments + 1, at => {
    angle = pi * F64(at) / F64(segments)
    out = angle.sin()
    point(side * out, -0.3 * out - 0.52 * out * out * angle.cos())
  })

  scale = length / length_of(petal)
  petal.map(place => knot + place * scale)
}
