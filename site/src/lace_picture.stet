// Draws the lace, with each strand in the color of its tension.
import ./course { in_millimeters }
import ./curves { flowing, jointed, spot }
import ./drape { Cord, Drape, lead_in }
import ./shoe { Shoe }
import ./slack
import ./tints { tint }
import ./vector { Vector }

pub view LacePicture(shoe: Shoe, drape: Drape) {
  for strand, cord in drape.cords key strand {
    if shoe.end_at(strand) is none { <Span shoe={shoe} strand={strand} cord={cord}/> }
  }
  for strand, cord in drape.cords key strand {
    if shoe.end_at(strand) is not none { <LooseEnd shoe={shoe} strand={strand} cord={cord}/> }
  }
  for at, eyelet in shoe.order() key eyelet.index() {
    if shoe.lace.locks[at] { <LockPicture shoe={shoe} at={at}/> }
  }
  if shoe.knot != :untied { <KnotPicture shoe={shoe}/> }
}

// How far along the lace a strand's drawing starts. The weave is shifted by this, so that it can be
// seen to slide. The first end is drawn backward, from its eyelet.
fn weave_shift(shoe: Shoe, strand: Int) -> F64 {
  in_millimeters(if strand == 0 { -shoe.lace.marks[1] } else { shoe.lace.marks[strand] })
}

view Span(shoe: Shoe, strand: Int, cord: Cord) {
  <g data-strand={strand}>
    <Braid
      path={flowing(cord.points)}
      tension={shoe.tension(strand)}
      shift={weave_shift(shoe, strand)}
    />
  </g>
}

// Only the part between the eyelet and the knot or the hand is under tension.
view LooseEnd(shoe: Shoe, strand: Int, cord: Cord) {
  live taut = lead_in(shoe, strand) + cord.points[..cord.held + 1]
  live shift = weave_shift(shoe, strand)
  live last = cord.points.size - 1

  <g data-strand={strand}>
    <Braid
      path={flowing(cord.points[cord.held..])}
      tension={0.0}
      shift={@shift + slack.length_of(@taut)}
    />
    if @taut.size > 1 {
      <Braid path={jointed(@taut)} tension={shoe.tension(strand)} shift={@shift}/>
    }
    <Aglet tip={cord.points[@last]} behind={cord.points[@last - 1]}/>
    if shoe.order().is_empty() { <Aglet tip={cord.points[0]} behind={cord.points[1]}/> }
  </g>
}

// A lace gets thinner as it's stretched.
view Braid(path: Str, tension: F64, shift: F64) {
  live color = tint(tension).color()
  live width = (4.2 - min(tension / 40.0, 1.0) * 1.1).round_to(1)

  <path class="shadow" d={path} transform="translate(0.8 1.8)"/>
  <path class="edge" d={path} stroke-width={@width + 1.3}/>
  <path class="yarn" d={path} stroke-width={@width} stroke="{@color}"/>
  <path class="weave" d={path} stroke-width={@width - 1.2} stroke-dashoffset={shift.round_to(1)}/>
}

view Aglet(tip: Vector, behind: Vector) {
  live along = tip - behind

  <g
    class="aglet"
    transform="translate({spot(tip)}) rotate({@along.y.atan2(@along.x).to_degrees().round()})"
  >
    <rect x="-3" y="-2" width="15" height="4" rx="1.6"/>
    <path d="M -1 -0.8 H 10"/>
  </g>
}

// A lock is one turn of lace round its eyelet, which laps over itself.
const lock_turn = "M 3 -5.7 A 6.4 6.4 0 1 1 -6.4 0 C -6.4 -6 1 -8.6 6.5 -6"

view LockPicture(shoe: Shoe, at: Int) {
  live eyelet = shoe.order()[at]

  <g
    class="lock"
    data-eyelet={@eyelet.name()}
    transform="translate({spot(shoe.eyelet_position(at))}) scale({-0.9 * @eyelet.side.outward} 0.9)"
  >
    <Braid path={lock_turn} tension={max(shoe.tension(at), shoe.tension(at + 1))} shift={0.0}/>
  </g>
}

view KnotPicture(shoe: Shoe) {
  live color = tint((shoe.tension(0) + shoe.tension(shoe.order().size)) / 2.0).color()

  <g
    class="knot"
    transform="translate({spot(shoe.knot_position())}) scale({if shoe.knot == :bow { 1.25 } else { 1.0 }})"
    fill="{@color}"
  >
    for x in [-3, 3, 0] {
      <rect
        x="-2.3"
        y="-5"
        width="4.6"
        height="10"
        rx="2.3"
        transform="translate({x} 0) rotate(28)"
      />
    }
  </g>
}
