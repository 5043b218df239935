// The shapes of the shoe and the leg, as the lace and the foot have bent them.
import ./shoe { Shoe }
import ./threading { Eyelet, Row, Side, row_count }
import ./vector { Vector, point }

// The sole is stiff, and never moves.
pub const sole = "M 0 44 C 40 44 58 52 63 76 C 70 120 88 190 88 250 C 88 304 54 328 0 328"
  + " C -54 328 -88 304 -88 250 C -88 190 -70 120 -63 76 C -58 52 -40 44 0 44 Z"

// How far the shoe's wall is from its middle at each row, when nothing pulls on it.
const wall_widths = [63.0, 68.0, 72.0, 76.0, 79.0, 81.0]

// The leather between an eyelet and the edge of its flap.
const margin = 9.0

fn eyelet_at(shoe: Shoe, side: Side, row: Row) -> Vector {
  shoe.leather.position(Eyelet { side, row })
}

// The wall follows its eyelet part of the way in.
pub fn wall(shoe: Shoe, side: Side, row: Row) -> Vector {
  eyelet = Eyelet { side, row }
  dragged = shoe.leather.offset(eyelet).x * 0.55
  point(
    side.outward * (wall_widths[row] + shoe.foot.swelling(row) * 0.3) + dragged,
    eyelet_at(shoe, side, row).y,
  )
}

// What's squeezed out of the foot at one row swells it at the ankle or the toes.
pub fn bulge(shoe: Shoe, row: Row) -> F64 { max(shoe.leather.closure(row) - 3.0, 0.0) * 0.4 }

fn toe(shoe: Shoe, side: Side) -> List<Vector> {
  swell = bulge(shoe, row_count - 1) * 0.5
  lift = shoe.foot.swelling(row_count - 1) * 0.6
  [
    point(side.outward * (81.0 + swell), 252.0),
    point(side.outward * (72.0 + swell + lift * 0.4), 286.0),
    point(side.outward * (43.0 + swell), 311.0 - lift),
  ]
}

fn down_one_side(shoe: Shoe, side: Side) -> List<Vector> {
  under_flap = wall(shoe, side, row_count - 2) - point(side.outward * 20.0, 0.0)
  [under_flap, wall(shoe, side, row_count - 1)] + toe(shoe, side)
}

// The front of the shoe, from under the flaps to the toe.
pub fn vamp(shoe: Shoe) -> List<Vector> {
  tip = point(0.0, 319.0 - shoe.foot.swelling(row_count - 1) * 0.7)
  down_one_side(shoe, :left) + [tip] + down_one_side(shoe, :right).reversed()
}

// The seam across the toe.
pub fn toe_cap(shoe: Shoe) -> List<Vector> {
  flex = shoe.foot.swelling(row_count - 1) * 0.7
  [
    toe(shoe, :left)[1] + point(1.0, -3.0),
    point(-40.0, 269.0 - flex),
    point(0.0, 265.0 - flex),
    point(40.0, 269.0 - flex),
    toe(shoe, :right)[1] + point(-1.0, -3.0),
  ]
}

// The edge of a flap that faces the other, from top to bottom. It scallops between the eyelets as
// they're pulled. `inset` moves it into the flap, for a row of stitches.
pub fn flap_edge(shoe: Shoe, side: Side, inset: F64 = 0.0) -> List<Vector> {
  inward = point(-side.outward * (margin - inset), 0.0)
  var edge = List<Vector>()
  for row in 0..row_count {
    edge.push(eyelet_at(shoe, side, row) + inward)
    if row == row_count - 1 { break }
    scallop =
      (strain(shoe, Eyelet { side, row }) + strain(shoe, Eyelet { side, row: row + 1 })) * 1.5
    between = eyelet_at(shoe, side, row).toward(eyelet_at(shoe, side, row + 1), 0.5)
    edge.push(between + inward + point(side.outward * scallop, 0.0))
  }

  edge
}

// The rim that runs from the top of a flap back round the ankle.
pub fn collar(shoe: Shoe, side: Side) -> List<Vector> {
  top = eyelet_at(shoe, side, 0)
  ankle = point(side.outward * (41.0 + bulge(shoe, 0) * 0.5), 72.0) + sway(shoe, 90.0)
  [ankle + point(side.outward * 4.0, -21.0), ankle, top + point(-side.outward * 3.0, -14.0)]
}

pub fn flap(shoe: Shoe, side: Side) -> List<Vector> {
  bottom = eyelet_at(shoe, side, row_count - 1)
  seam = [
    bottom + point(-side.outward * 4.0, 14.0),
    point(side.outward * 56.0, 241.0),
    toe(shoe, side)[0] + point(-side.outward, -3.0),
  ]
  outside = List.filled_by(row_count, row => wall(shoe, side, row)).reversed()
  heel = collar(shoe, side)[0] + point(side.outward * 11.0, 17.0)
  collar(shoe, side) + flap_edge(shoe, side) + seam + outside + [heel]
}

pub fn tongue(shoe: Shoe) -> List<Vector> {
  top = point(shoe.leather.skew(0), 76.0 - bulge(shoe, 0) * 0.6)
  [
    top,
    top + point(24.0, 3.0),
    top + point(37.0, 20.0),
    point(44.0, 150.0),
    point(42.0, 226.0),
    point(0.0, 238.0),
    point(-42.0, 226.0),
    point(-44.0, 150.0),
    top + point(-37.0, 20.0),
    top + point(-24.0, 3.0),
  ]
}

// How hard the leather round an eyelet is being worked, from 0 to 1.
pub fn strain(shoe: Shoe, eyelet: Eyelet) -> F64 {
  at = shoe.order().find(eyelet) else return 0.0
  min((shoe.tension(at) + shoe.tension(at + 1)) / 50.0, 1.0).sqrt()
}

// The creases that fan out behind an eyelet. They grow with the strain on it.
pub fn puckers(shoe: Shoe, eyelet: Eyelet) -> List<List<Vector>> {
  center = shoe.leather.position(eyelet)
  reach = 9.0 + 21.0 * strain(shoe, eyelet)
  outward = eyelet.side.outward
  [-0.42, 0.04, 0.46].map(slope => {
    // No two rows crease quite alike.
    wander = (F64(eyelet.index()) * 2.4 + slope * 9.0).sin()
    along = point(outward, slope).unit()
    [
      center + along * 7.0,
      center + along * (reach * 0.65 + 3.0) + point(0.0, wander * 1.2),
      center + along * (reach + 2.0 + wander * 2.0) + point(0.0, -slope * 3.0),
    ]
  })
}

// A fold down the tongue, which crumples as the flaps close over it. `across` is from -1 to 1.
pub fn tongue_fold(shoe: Shoe, across: F64) -> List<Vector> {
  List.filled_by(row_count, row => {
    middle = eyelet_at(shoe, :left, row).toward(eyelet_at(shoe, :right, row), 0.5 + across * 0.22)
    middle + point((F64(row) * 2.6 + across * 4.0).sin() * shoe.leather.closure(row) * 0.16, 0.0)
  })
}

// How far the leaning leg has moved at this height.
pub fn sway(shoe: Shoe, y: F64) -> Vector {
  point(shoe.foot.lean * (4.0 + (100.0 - y) * 0.17), 0.0)
}

// The edge of the leg at this height. The ankle puffs out over a tight top row.
pub fn leg_edge(shoe: Shoe, side: Side, y: F64) -> Vector {
  puff = bulge(shoe, 0) * 1.3 * (-((y - 54.0) / 20.0).powi(2)).exp()
  point(side.outward * (35.0 + ((y - 42.0) / 26.0).powi(2) + puff), y) + sway(shoe, y)
}

pub fn leg(shoe: Shoe) -> List<Vector> {
  heights = [-20.0, 10.0, 30.0, 44.0, 56.0, 70.0, 100.0]
  heights.map(y => leg_edge(shoe, :left, y))
    + heights.reversed().map(y => leg_edge(shoe, :right, y))
}

pub fn is_on_leg(shoe: Shoe, place: Vector) -> Bool {
  place.y < 78.0 and (place.x - sway(shoe, place.y).x).abs() < 46.0
}
