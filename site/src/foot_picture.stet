// Draws the foot as if the shoe were glass.
import ./curves { flowing, rounded, spot }
import ./fits { feel }
import ./outline
import ./rows { faults_of, squeezes }
import ./shoe { Shoe }
import ./threading { Row, Side, row_count }
import ./vector { Vector, point }

// How far the foot's edge is from its middle at each row, when nothing squeezes it.
const half_widths = [50.0, 55.0, 60.0, 65.0, 69.0, 71.0]

data Toe { x: F64, y: F64, radius: F64 }

const toes: List<Toe> = [
  Toe { x: 60.0, y: 265.0, radius: 9.0 },
  Toe { x: 42.0, y: 277.0, radius: 10.0 },
  Toe { x: 21.0, y: 285.0, radius: 11.0 },
  Toe { x: -3.0, y: 289.0, radius: 12.0 },
  Toe { x: -37.0, y: 281.0, radius: 20.0 },
]

// How far the shoe has dented the foot at this row, in millimeters.
fn dent(shoe: Shoe, row: Row) -> F64 { 2.2 * shoe.squeeze(row).sqrt() }

fn edge(shoe: Shoe, side: Side, row: Row) -> Vector {
  size = half_widths[row] + 3.0 - shoe.foot.shape.room(row) + shoe.foot.swelling(row) * 0.6
  point(
    shoe.leather.skew(row) + side.outward * (size - dent(shoe, row)),
    outline.wall(shoe, side, row).y,
  )
}

// The flesh bulges out between the rows, like a tied roast.
fn flank(shoe: Shoe, side: Side) -> List<Vector> {
  var points = [0.0, 14.0, 30.0, 44.0, 56.0, 70.0, 88.0].map(y => outline.leg_edge(shoe, side, y))
  for row in 0..row_count {
    below = if row + 1 < row_count {
      edge(shoe, side, row + 1)
    } else {
      point(side.outward * 69.0, 252.0)
    }

    bulge = point(side.outward * dent(shoe, row) * 0.3, 0.0)
    points.extend([edge(shoe, side, row), edge(shoe, side, row).toward(below, 0.5) + bulge])
  }

  points + [point(side.outward * 64.0, 258.0), point(side.outward * 30.0, 274.0)]
}

pub view FootPicture(shoe: Shoe) {
  live flesh = rounded(flank(shoe, :left) + flank(shoe, :right).reversed())
  live faults = faults_of(shoe)

  // The foot is outlined under its toes and filled over them, so that they join it without a seam.
  <g class="bare-foot">
    <path class="veil" d={outline.sole}/>
    <path class="flesh" d={@flesh}/>
    for index, toe in toes key index { <ToePicture shoe={shoe} toe={toe}/> }
    <path class="instep" d={@flesh}/>
    for row, squeeze in squeezes(shoe) key row {
      (left, right) =
        (edge(shoe, :left, row) + point(7.0, 0.0), edge(shoe, :right, row) - point(7.0, 0.0))
      <path
        class="pressure feels-{feel(@faults[row]).name}"
        d={flowing([left, left.toward(right, 0.5) + point(0.0, 3.0), right])}
        stroke-width={min(4.0 + F64(squeeze) * 0.3, 14.0)}
      />
    }
  </g>
}

// The toes curl one after another as the foot wiggles, and blush when they're pinched.
view ToePicture(shoe: Shoe, toe: Toe) {
  live curl = shoe.foot.vigor * 6.0 * (shoe.foot.ripple * 1.5 + toe.x / 18.0).sin()

  <g
    class="toe"
    class.pinched={feel(faults_of(shoe)[row_count - 1]) == :pinching}
    transform="translate({spot(point(toe.x, toe.y + @curl))})"
  >
    <ellipse class="flesh" rx={toe.radius} ry={toe.radius * 0.8 + 11.0}/>
    <ellipse
      class="nail"
      cy={toe.radius * 0.25 + 9.0}
      rx={toe.radius * 0.55}
      ry={toe.radius * 0.42}
    />
  </g>
}
