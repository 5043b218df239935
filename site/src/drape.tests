import ./helpers { settle, threaded, tightened, tug_and_settle }
import ./patterns { Pattern }
import ./places { toe_span }
import ./shoe { Knot }
import ./threading { all_eyelets }

test "the lace that's drawn is as long as the lace" (knot: Knot) {
  var shoe = tightened(each(0, 2))
  shoe.tie(knot)
  tug_and_settle(edit shoe, 5)
  for strand, cord in Drape(shoe).cords {
    // A taut span is drawn at its stretched length.
    stretched = shoe.length(strand)
      + if shoe.end_at(strand) is none { shoe.tension(strand) / 6.0 } else { 0.0 }
    expect slack.length_of(lead_in(shoe, strand) + cord.points).is_near(stretched, 1.0)
  }
}

test "after a new threading, the lace is in place by the time that the shoe has settled" {
  var shoe = Shoe(threaded("R6-L1-R3"))
  var drape = Drape(Shoe(threaded(each("", "R6-L1", "L1-R1-L2-R2-L3")))).rethreaded(shoe)
  while not shoe.is_settled() {
    shoe.step()
    shoe.step()
    drape.follow(shoe)
  }

  for strand, cord in Drape(shoe).cords {
    for at, place in cord.points {
      expect drape.cords[strand].points[at].distance_to(place) < 1.0
    }
  }
}

test "the nearest strand is the one that's picked" {
  shoe = tightened(0)
  drape = Drape(shoe)
  expect drape.strand_near(shoe, toe_span, 8.0) == 6
  expect drape.strand_near(shoe, point(-18, 104), 8.0) == 0
  expect drape.strand_near(shoe, toe_span + point(0, 68), 8.0) is none
}

// How near the two loose ends come to each other, from middle to middle. A lace is 5.5 mm wide.
fn gap_between_ends(shoe: Shoe) -> F64 {
  cords = Drape(shoe).cords
  (first, last) = (cords[0].points, cords[shoe.order().size].points)
  var gap = 1000.0
  for (one, other) in [(first, last), (last, first)] {
    for place in one {
      for at in 1..other.size {
        gap = min(gap, distance_to_segment(place, other[at - 1], other[at]))
      }
    }
  }

  gap
}

test "two long ends that fall to one side don't lie on each other" {
  expect gap_between_ends(Shoe(threaded("L6-R6-L5"))) > 8.0
}

test "whichever eyelets they leave by, and however uneven they are, the ends lie apart" {
  set_time_limit(120s)
  (first, last) = (each(all_eyelets), each(all_eyelets))
  if first == last { return }
  var shoe = Shoe(threaded("{first.name()}-{last.name()}"))
  for _ in 0..8 {
    expect gap_between_ends(shoe) > 8.0

    // Folded ends fit on a phone's floor.
    expect first.side != last.side or Drape(shoe).cords.all(cord => {
      cord.points.all(place => place.x.abs() < 150.0 and 15.0 < place.y < 325.0)
    })

    tug_and_settle(edit shoe, 0)
  }
}

// An upright phone shows about 162 mm to each side, and 340 mm from top to bottom. An aglet reaches
// 12 mm past the tip, and the lace's edge 3 mm further.
fn is_on_a_phone(cord: Cord) -> Bool {
  (tip, behind) = (cord.points[cord.points.size - 1], cord.points[cord.points.size - 2])
  places = cord.points + [tip + behind.direction_to(tip) * 12.0]
  places.all(place => place.x.abs() < 159.0 and 3.0 < place.y < 337.0)
}

test "wherever they leave the shoe, and however long and tied, resting ends fit on a phone" {
  set_time_limit(240s)
  (first, last) = (each(all_eyelets), each(all_eyelets))
  var shoe =
    Shoe(threaded(if first == last { first.name() } else { "{first.name()}-{last.name()}" }))
  shoe.grab(:pointer(1), 0, shoe.root(:first), point(-2000, 100))
  for _ in 0..30 {
    for knot in Knot.all {
      var resting = copy shoe
      resting.let_go()
      resting.tie(knot)
      resting.step()
      expect Drape(resting).cords.all(cord => is_on_a_phone(cord))
    }

    length = shoe.length(0)
    for _ in 0..200 {
      if shoe.length(0) < length + 20.0 { shoe.step() }
    }
  }

  expect shoe.length(shoe.order().size) < 16.0
}

test "so do the ends of each pattern as it's tightened, and a lace that isn't threaded" (
  pattern: Pattern,
) {
  expect is_on_a_phone(Drape(Shoe(threaded(""))).cords[0])
  var shoe = tightened(each(0..6), pattern: pattern)
  for _, knot in reverse Knot.all {
    shoe.tie(knot)
    settle(edit shoe)
    expect Drape(shoe).cords.all(cord => is_on_a_phone(cord))
  }
}
