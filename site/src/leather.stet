// The shoe's two soft flaps. Each eyelet is a small weight, sprung to its place and its neighbors.
import ./foot { Foot }
import ./threading { Eyelet, Row, all_eyelets, eyelet_count, row_count }
import ./vector { Vector, point }

const top_row = 106.0
const row_spacing = 23.0

// The flaps can't close further than this from the middle, and one row can't ride over the next.
const nearest_to_middle = 9.0
const furthest_along = 9.0

// These springs are in newtons for each millimeter.
const closing_spring = 0.2
const skewing_spring = 2.0
const lengthwise_spring = 3.0
const neighbor_spring = 0.7

// In each step an eyelet keeps this share of its speed, and gains this much for each newton.
const momentum = 0.8
const mobility = 0.012

// Where an eyelet is when nothing touches the shoe.
pub fn home(eyelet: Eyelet) -> Vector {
  point(
    eyelet.side.outward * (36.0 - 0.8 * F64(eyelet.row)),
    top_row + row_spacing * F64(eyelet.row),
  )
}

pub type Leather {
  offsets: [Vector; eyelet_count] = [Vector {}; eyelet_count],
  speeds: [Vector; eyelet_count] = [Vector {}; eyelet_count],
}

pub fn Leather.new() -> Leather { Leather {} }

// How far an eyelet has been dragged from its home.
pub fn Leather.offset(self, eyelet: Eyelet) -> Vector { @offsets[eyelet.index()] }

pub fn Leather.position(self, eyelet: Eyelet) -> Vector { home(eyelet) + @offset(eyelet) }

// How far each flap has closed at this row, on average.
pub fn Leather.closure(self, row: Row) -> F64 {
  (@offsets[2 * row].x - @offsets[2 * row + 1].x) / 2.0
}

// How far this row has been dragged to the right as a whole.
pub fn Leather.skew(self, row: Row) -> F64 { (@offsets[2 * row].x + @offsets[2 * row + 1].x) / 2.0 }

pub fn Leather.is_still(self) -> Bool {
  // One eyelet that's moving is enough to keep the shoe awake. This is about 0.5 mm a second.
  claim if result {
    every speed in @speeds { speed.length() < 0.002 }
  }

  @speeds.all(speed => speed.length() < 0.002)
}

// Takes one step. `pulls` has the lace's force on each of `all_eyelets`.
pub fn Leather.give(edit self, pulls: [Vector; eyelet_count], foot: Foot) {
  for index, eyelet in all_eyelets {
    force = pulls[index] + @spring_force(eyelet, foot) + @neighbor_force(eyelet)
    @speeds[index] = @speeds[index] * momentum + force * mobility
  }

  for index, eyelet in all_eyelets {
    offset = within_limits(eyelet, @offsets[index] + @speeds[index])
    @speeds[index] = offset - @offsets[index]
    @offsets[index] = offset
  }
}

fn Leather.spring_force(self, eyelet: Eyelet, foot: Foot) -> Vector {
  closure = @closure(eyelet.row)
  opening = closing_spring * closure + foot.push(eyelet.row, closure)
  centering = skewing_spring * (foot.offset(eyelet.row) - @skew(eyelet.row))

  // Leather that's gathered along its length gets stiffer as it bunches.
  gather = @offset(eyelet).y
  point(
    eyelet.side.outward * opening + centering,
    -lengthwise_spring * gather * (1.0 + gather.abs() / 3.0),
  )
}

fn Leather.neighbor_force(self, eyelet: Eyelet) -> Vector {
  above = Eyelet { ..eyelet, row: max(eyelet.row - 1, 0) }
  below = Eyelet { ..eyelet, row: min(eyelet.row + 1, row_count - 1) }
  (@offset(above) + @offset(below) - @offset(eyelet) * 2.0) * neighbor_spring
}

fn within_limits(eyelet: Eyelet, offset: Vector) -> Vector {
  outward = eyelet.side.outward
  across = max(offset.x * outward, nearest_to_middle - home(eyelet).x.abs())
  point(across * outward, offset.y.clamp(-furthest_along, furthest_along))
}
