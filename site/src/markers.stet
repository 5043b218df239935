// The marks that are drawn over the shoe, to show what's happening and what can be done.
import ./curves { flowing, jointed, spot }
import ./drape { Drape, lead_in }
import ./shoe { Shoe }

pub view Glow(shoe: Shoe, drape: Drape, strand: Int) {
  if drape.cords.get(strand) is some(cord) {
    <path
      class="glow"
      d="{jointed(lead_in(shoe, strand) + cord.points[..1])} {flowing(cord.points)}"
    />
  }
}

// A ring lights up round each eyelet that the lace is sliding through.
pub view Slipping(shoe: Shoe) {
  for at, eyelet in shoe.order() key eyelet.index() {
    <circle
      class="slip-ring"
      class.slipping={shoe.is_sliding(at)}
      data-eyelet={eyelet.name()}
      r="7.6"
      transform="translate({spot(shoe.eyelet_position(at))})"
    />
  }
}

// Each hand is a dot on the lace, with a line to where it's straining to go.
pub view Fingertips(shoe: Shoe) {
  for hand in shoe.hands key hand.strand {
    fingers = shoe.courses[hand.strand].fingers else continue
    <path class="effort" d={jointed([fingers, hand.aim])}/>
    <circle class="fingertip" r="6" transform="translate({spot(fingers)})"/>
  }
}
