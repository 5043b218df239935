// Where the lace is drawn. It flops toward the shapes that the simulation calls for, and has no
// effect on the simulation.
import ./shoe { End, Shoe }
import ./slack { Fall }
import ./vector { Vector, point }

const span_segments = 12
const end_segments = 48

// Folds stop this far down the floor, above a phone's tally.
const lowest_fold = 298.0

// A span's points run from eyelet to eyelet, and an end's from its anchor out to its aglet. An end
// that's in a hand is drawn out straight as far as the point `held`.
pub data Cord { points: List<Vector>, speeds: List<Vector>, held: Int = 0, belly: Vector? = none }

pub type Drape { pub readonly cords: List<Cord> }

pub fn Drape.new(shoe: Shoe) -> Drape {
  Drape {
    cords: List.filled_by(shoe.lace.strand_count(), strand => at_rest(shape(shoe, strand, none).0)),
  }
}

fn at_rest(points: [Vector]) -> Cord {
  Cord { points, speeds: List.filled(points.size, Vector {}) }
}

// The drape for a new threading. Each strand starts out where the old one lay, and flies into
// place.
pub fn Drape.rethreaded(self, shoe: Shoe) -> Drape {
  var drape = Drape(shoe)
  for strand, edit cord in drape.cords {
    from = @cords.get(strand)?.points else [cord.points[0]]
    count = cord.points.size
    cord.points = List.filled_by(count, at => from[at * (from.size - 1) / (count - 1)])
  }

  drape
}

pub fn Drape.follow(edit self, shoe: Shoe) {
  for strand, edit cord in @cords {
    is_end = shoe.end_at(strand) is not none
    if not is_end and shoe.courses[strand].fingers is some(fingers) {
      // A span that's let go stays on the side that it was pulled to.
      cord.belly = fingers - cord.points[0].toward(cord.points[span_segments], 0.5)
    }

    (targets, held) = shape(shoe, strand, cord.belly)
    cord.held = held
    is_rigid = not is_end and (held > 0 or shoe.tension(strand) > 0.5)
    for at, target in targets {
      is_pinned = is_rigid or at <= held or (not is_end and at == span_segments)
      cord.chase(
        at,
        target,
        if is_pinned { none } else if is_end { trailing(at - held) } else { 0.09 },
      )
    }
  }
}

// The further that a point is from the hand or the knot, the lazier it is.
fn trailing(distance: Int) -> F64 { 0.012 + 0.3 / F64(distance * distance + 2) }

// Moves a point toward its target on a spring, or straight there if it has none.
fn Cord.chase(edit self, at: Int, target: Vector, spring: F64?) {
  pull = spring else {
    @points[at] = target
    @speeds[at] = Vector {}
    return
  }

  @speeds[at] = @speeds[at] * (1.0 - 1.2 * pull.sqrt()) + (target - @points[at]) * pull
  @points[at] += @speeds[at]
}

// The strand that's nearest to a place, if any is within `radius`.
pub fn Drape.strand_near(self, shoe: Shoe, place: Vector, radius: F64) -> Int? {
  var nearest: Int? = none, least = radius
  for strand, cord in @cords {
    points = lead_in(shoe, strand) + cord.points
    for at in 1..points.size {
      distance = distance_to_segment(place, points[at - 1], points[at])
      if distance < least { (nearest, least) = (strand, distance) }
    }
  }

  nearest
}

// A knotted end runs from its eyelet to the knot before its cord begins.
pub fn lead_in(shoe: Shoe, strand: Int) -> List<Vector> {
  if shoe.knot != :untied and shoe.end_at(strand) is some(end) { [shoe.root(end)] } else { [] }
}

fn distance_to_segment(place: Vector, start: Vector, stop: Vector) -> F64 {
  along = stop - start
  share = (place - start).dot(along) / max(along.dot(along), 1e-9)
  place.distance_to(start.toward(stop, share.clamp(0.0, 1.0)))
}

// The points that a strand should have, and which of them is in a hand.
fn shape(shoe: Shoe, strand: Int, belly: Vector?) -> (List<Vector>, Int) {
  if shoe.order().is_empty() {
    return (slack.folds(point(-70.0, 38.0), -1.0, 38.0, 1.0, shoe.length(0), end_segments), 0)
  }

  end = shoe.end_at(strand) else return span_shape(shoe, strand, belly else shoe.slack_side(strand))
  if shoe.courses[strand].fingers is some(fingers) { return held_end(shoe, end, fingers) }
  (if shoe.knot == :bow { bowed_end(shoe, end) } else { lying_end(shoe, end) }, 0)
}

fn span_shape(shoe: Shoe, strand: Int, belly: Vector) -> (List<Vector>, Int) {
  (start, stop) = (shoe.eyelet_position(strand - 1), shoe.eyelet_position(strand))
  length = shoe.length(strand)
  fingers = shoe.courses[strand].fingers
    else return (slack.arc(start, stop, length, belly, span_segments), 0)

  half = span_segments / 2
  spare = max(length - shoe.courses[strand].reach, 0.0) / 2.0
  going = slack.arc(start, fingers, start.distance_to(fingers) + spare, belly, half)
  coming = slack.arc(fingers, stop, fingers.distance_to(stop) + spare, belly, half)
  (going + coming[1..], half)
}

fn lying_end(shoe: Shoe, end: End) -> List<Vector> {
  if shoe.falls_to(:first) == shoe.falls_to(:last) { return folded_end(shoe, end) }
  (anchor, side) = (shoe.anchor(end), shoe.falls_to(end))

  // The ends lie a little differently, as real ones would.
  (slope, clearance) = if end == :first { (-0.42, 121.0) } else { (-0.32, 109.0) }
  fall = Fall { side, slope, out: clearance - anchor.x * side, down: 290.0 - anchor.y }
  resting(anchor, fall, shoe.free_length(end), end_segments)
}

// An end that's too long to wind down the floor of a phone is folded instead. It sets off the same
// way, if that leaves room for the folds.
fn resting(start: Vector, fall: Fall, length: F64, segments: Int) -> List<Vector> {
  if length <= fall.out + 2.4 * fall.down { return slack.trail(start, fall, length, segments) }
  level = min(start.y + fall.out * fall.slope.sin(), lowest_fold - slack.folded_height(length))
  slack.folds(start, fall.side, level, 1.0, length, segments)
}

// Two ends that fall to one side share it. The upper is folded up the floor from a line between
// them, and the lower down it. The line moves to leave each enough room, clear of the captions.
fn folded_end(shoe: Shoe, end: End) -> List<Vector> {
  is_first_higher = shoe.eyelet_of(:first).row < shoe.eyelet_of(:last).row
  (upper, lower) = if is_first_higher { (End.first, End.last) } else { (End.last, End.first) }
  highest = 58.0 + slack.folded_height(shoe.free_length(upper))
  lowest = lowest_fold - slack.folded_height(shoe.free_length(lower))

  // Any further from the eyelets, and the two would touch on their way to it.
  line = min(max(shoe.knot_position().y, highest), lowest).clamp(70.0, 265.0)
  way = if end == upper { -1.0 } else { 1.0 }
  slack.folds(
    shoe.root(end),
    shoe.falls_to(end),
    line + way * 10.0,
    way,
    shoe.free_length(end),
    end_segments,
  )
}

fn held_end(shoe: Shoe, end: End, fingers: Vector) -> (List<Vector>, Int) {
  (anchor, length) = (shoe.anchor(end), max(shoe.free_length(end), 1.0))
  dangling =
    (shoe.holder(shoe.strand_of(end))?.dangling else 0.0).clamp(0.0, max(length - 8.0, 0.0))
  held = (F64(end_segments) * (1.0 - dangling / length)).round().to_int_clamped(1, end_segments - 1)
  fall = Fall {
    side: if fingers.x < 0.0 { -1.0 } else { 1.0 },
    slope: 0.2,
    out: 25.0,
    down: max(300.0 - fingers.y, 40.0),
  }

  drawn_out = slack.arc(anchor, fingers, length - dangling, point(0.0, 1.0), held)
  (drawn_out + slack.trail(fingers, fall, dangling, end_segments - held)[1..], held)
}

fn bowed_end(shoe: Shoe, end: End) -> List<Vector> {
  (knot, side, length) = (shoe.anchor(end), shoe.falls_to(end), max(shoe.free_length(end), 1.0))
  looped = min(length * 0.58, 210.0)
  half = end_segments / 2
  fall = Fall { side: -side, slope: 0.32, out: 104.0 + knot.x * side, down: 260.0 - knot.y }
  slack.bow_loop(knot, side, looped, half) + resting(knot, fall, length - looped, half)[1..]
}
