// Draws the shoe and the leg that's in it. Their colors are in shoe_picture.css.
import ./curves { flowing, rounded, spot }
import ./foot_picture { FootPicture }
import ./outline
import ./shoe { Shoe }
import ./threading { Eyelet, Side, all_eyelets }
import ./vector { point }

pub view ShoePicture(shoe: Shoe, shows_foot: Bool) {
  <Paints/>
  <ellipse cx="8" cy="205" rx="135" ry="165" fill="url(#floor-shadow)"/>
  <path class="sole" d={outline.sole}/>
  <path class="welt" d={outline.sole} transform="translate(0 4.5) scale(0.966 0.977)"/>
  <ellipse class="lining" cx={outline.sway(shoe, 90.0).x} cy="68" rx="52" ry="29"/>
  <Sock shoe={shoe}/>
  <Vamp shoe={shoe}/>
  for side in Side.all { <Flap shoe={shoe} side={side}/> }
  for eyelet in all_eyelets key eyelet.index() { <Puckers shoe={shoe} eyelet={eyelet}/> }
  if shows_foot { <FootPicture shoe={shoe}/> }
  <Trouser shoe={shoe}/>
  for eyelet in all_eyelets key eyelet.index() { <Grommet shoe={shoe} eyelet={eyelet}/> }
}

view Paints() {
  <defs>
    <radialGradient id="floor-shadow">
      <stop offset="0.55" stop-color="#04181b" stop-opacity="0.55"/>
      <stop offset="1" stop-color="#04181b" stop-opacity="0"/>
    </radialGradient>
    <radialGradient id="toe-leather" gradientUnits="userSpaceOnUse" cx="-14" cy="268" r="108">
      <stop offset="0" stop-color="#cf8d50"/>
      <stop offset="0.55" stop-color="#a9622f"/>
      <stop offset="1" stop-color="#67341a"/>
    </radialGradient>
    <linearGradient id="flap-leather" gradientUnits="userSpaceOnUse" x1="-84" x2="84">
      <stop offset="0" stop-color="#7a4020"/>
      <stop offset="0.24" stop-color="#b97239"/>
      <stop offset="0.45" stop-color="#c9864a"/>
      <stop offset="0.74" stop-color="#ab6531"/>
      <stop offset="1" stop-color="#653218"/>
    </linearGradient>
    <linearGradient id="tongue-leather">
      <stop offset="0.1" stop-color="#30170c"/>
      <stop offset="0.47" stop-color="#6a3a1f"/>
      <stop offset="0.9" stop-color="#30170c"/>
    </linearGradient>
    <linearGradient id="roundness">
      <stop offset="0" stop-color="#1d0f08" stop-opacity="0.35"/>
      <stop offset="0.38" stop-color="#1d0f08" stop-opacity="0"/>
      <stop offset="0.65" stop-color="#1d0f08" stop-opacity="0.06"/>
      <stop offset="1" stop-color="#1d0f08" stop-opacity="0.45"/>
    </linearGradient>
    <radialGradient id="shine">
      <stop offset="0" stop-color="#fff3dc" stop-opacity="0.42"/>
      <stop offset="1" stop-color="#fff3dc" stop-opacity="0"/>
    </radialGradient>
  </defs>
}

// A band round the leg between two heights, which stands out from it by `loose`.
fn band(shoe: Shoe, top: F64, bottom: F64, loose: F64 = 0.0) -> Text {
  (out, sag) = (point(loose, 0.0), point(0.0, 13.0))
  (top_left, top_right) =
    (outline.leg_edge(shoe, :left, top) - out, outline.leg_edge(shoe, :right, top) + out)
  (left, right) =
    (outline.leg_edge(shoe, :left, bottom) - out, outline.leg_edge(shoe, :right, bottom) + out)
  "M {spot(top_left)} Q {spot(top_left.toward(top_right, 0.5) + sag)} {spot(top_right)}"
    + " L {spot(right)} Q {spot(left.toward(right, 0.5) + sag)} {spot(left)} Z"
}

view Sock(shoe: Shoe) {
  live sock = rounded(outline.leg(shoe))

  <g>
    <path class="sock" d={@sock}/>
    for top in [26, 42, 58, 74] {
      <path class="stripe" d={band(shoe, F64(top), F64(top) + 7.0)}/>
    }
    <path fill="url(#roundness)" d={@sock}/>
  </g>
}

view Trouser(shoe: Shoe) {
  live cuff = band(shoe, 2.0, 17.0, loose: 10.0)

  <g>
    <path class="cuff-shadow" d={band(shoe, 10.0, 22.0)}/>
    <path class="trouser" d={band(shoe, -20.0, 6.0, loose: 7.0)}/>
    <path class="cuff" d={@cuff}/>
    <path fill="url(#roundness)" d={@cuff}/>
  </g>
}

view Vamp(shoe: Shoe) {
  live cap = flowing(outline.toe_cap(shoe))
  live tongue = rounded(outline.tongue(shoe))

  <path class="hide" fill="url(#toe-leather)" d={rounded(outline.vamp(shoe))}/>
  <ellipse cx="-18" cy="292" rx="34" ry="15" fill="url(#shine)"/>
  <path class="seam" d={@cap}/>
  <path class="stitches" d={@cap} transform="translate(0 2.4)"/>
  <path class="brogue" d={@cap} transform="translate(0 6) scale(0.95 1)"/>
  <path class="hide" fill="url(#tongue-leather)" d={@tongue}/>
  <g stroke-opacity={((shoe.leather.closure(1) + shoe.leather.closure(4)) / 24.0).clamp(0.0, 1.0)}>
    for across in [-1, 0, 1] {
      <Crease path={flowing(outline.tongue_fold(shoe, F64(across)))}/>
    }
  </g>
}

view Flap(shoe: Shoe, side: Side) {
  live shape = rounded(outline.flap(shoe, side))

  <path class="flap-shadow" d={@shape}/>
  <path class="hide flap" fill="url(#flap-leather)" d={@shape}/>
  <path class="stitches" d={flowing(outline.flap_edge(shoe, side, inset: 2.4))}/>
  <path class="stitches" d={flowing(outline.flap_edge(shoe, side, inset: 18.0))}/>
  <path class="piping" d={flowing(outline.collar(shoe, side))}/>
}

view Puckers(shoe: Shoe, eyelet: Eyelet) {
  <g
    class="puckers"
    data-eyelet={eyelet.name()}
    stroke-opacity={outline.strain(shoe, eyelet).round_to(2)}
  >
    <Crease path={outline.puckers(shoe, eyelet).map(crease => flowing(crease)).join(" ")}/>
  </g>
}

view Grommet(shoe: Shoe, eyelet: Eyelet) {
  live center = shoe.leather.position(eyelet)

  <g class="grommet" data-eyelet={eyelet.name()} transform="translate({spot(@center)})">
    <circle class="rim" r="5.4"/>
    <circle class="hole" r="3.1"/>
  </g>
}

view Crease(path: Str) {
  <path class="ridge" d={path} transform="translate(-0.4 -1)"/>
  <path class="crease" d={path}/>
}
