import ./helpers { settle, threaded, tightened }
import ./shoe { Knot }
import ./tug

test "the lace that's drawn is as long as the lace" (knot: Knot) {
  var shoe = tightened(each(0, 2))
  shoe.tie(knot)
  tug.tug(edit shoe, 5)
  settle(edit shoe)
  for strand, cord in Drape(shoe).cords {
    // A taut span is drawn at its stretched length.
    stretched = shoe.length(strand)
      + if shoe.end_at(strand) is none { shoe.tension(strand) / 6.0 } else { 0.0 }
    expect slack.length_of(lead_in(shoe, strand) + cord.points).is_near(stretched, 1.0)
  }
}

test "after a new threading, the lace is in place by the time that the shoe has settled" {
  var shoe = Shoe(threaded("R6-L1-R3"))
  var drape = Drape(Shoe(threaded(each("", "R6-L1", "L1-R1-L2-R2-L3")))).rethreaded(shoe)
  while not shoe.is_settled() {
    shoe.step()
    shoe.step()
    drape.follow(shoe)
  }

  for strand, cord in Drape(shoe).cords {
    for at, place in cord.points {
      expect drape.cords[strand].points[at].distance_to(place) < 1.0
    }
  }
}

test "the nearest strand is the one that's picked" {
  shoe = tightened(0)
  drape = Drape(shoe)
  expect drape.strand_near(shoe, point(0, 232), 8.0) == 6
  expect drape.strand_near(shoe, point(-18, 104), 8.0) == 0
  expect drape.strand_near(shoe, point(0, 300), 8.0) is none
}
