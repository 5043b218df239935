import ./threading { Eyelet }

// Three eyelets, with spans of 60 and 80 mm and so ends of 530 mm.
fn short_lace() -> Lace {
  Lace(Threading.parse("L1-R2-L3") else panic("it's a valid order"), [6000, 8000])
}

test "a new lace has the spans that were asked for, and even ends" {
  expect short_lace().lengths() == [53_000, 6000, 8000, 53_000]
  expect Lace(Threading(), []).lengths() == [total_length]
}

test "spans that need more lace than there is are cut short" {
  lace = Lace(short_lace().threading, [100_000, 100_000])
  expect lace.lengths() == [1500, 100_000, 17_000, 1500]
}

test "the lengths that are shown add up, where rounding each would gain a millimeter" {
  lace = Lace(short_lace().threading, [6050, 8050])
  expect lace.whole_millimeters() == [530, 60, 81, 529]
}

test "a taut span draws lace through the gentle turn, while the sharp one holds" {
  // The first span is stretched by 20 units, to 1.2 N. The turns hold 0.4 N and 1.48 N.
  var lace = short_lace()
  lace.slide(Route { reaches: [0, 6020, 0, 0], turns: [0, 180, 0] })
  expect lace.lengths() == [52_996, 6004, 8000, 53_000]
}

test "however long one end is hauled on, the other stops at its aglet" {
  var lace = Lace(Threading.parse("L1") else panic("it's a valid order"), [])
  for _ in 0..2000 {
    lace.slide(Route { reaches: [2 * total_length, 0], turns: [90] })
  }

  expect lace.lengths()[1] - shortest_strand is 0..=1
}

test "a lace under any steady pull comes to rest" (stretches: [u8; 4], turns: [Turn; 3]) {
  var lace = short_lace()
  reaches = List.filled_by(4, strand => Reach(lace.length(strand) + 4 * Int(stretches[strand])))
  route = Route { reaches, turns: turns[..] }
  for _ in 0..1000 { lace.slide(route) }
  for at in 0..3 { expect not lace.contest(route, at).slips() }
}

test "a lock holds against any pull, while the next eyelet slides" {
  var lace = short_lace()
  lace.set_locks([lace.threading.order[0]], true)
  lace.slide(Route { reaches: [0, 10 * total_length, 0, 0], turns: [0, 0, 0] })
  expect lace.lengths() == [53_000, 6100, 7900, 53_000]
}

test "the length that's locked in runs from the first lock to the last" {
  var lace = short_lace()
  order = copy lace.threading.order
  lace.set_locks([order[1], Eyelet { side: :right, row: 5 }], true)
  expect lace.locks == [false, true, false] and lace.length_locked_in() is none
  lace.set_locks(order, true)
  expect lace.length_locked_in() == 140
  lace.set_locks([order[0]], false)
  expect lace.length_locked_in() == 80
}

test "a row is locked in only if each of its eyelets is at a lock or between two" {
  threading = Threading.parse("L1-R2-L3-R3-L2-R4") else panic("it's a valid order")
  (locks, standings) = each(
    ("", "open open open open unlaced"),
    ("L1", "locked_in open open open unlaced"),
    ("L3", "open open open open unlaced"),
    ("R2-L2", "open locked_in locked_in open unlaced"),
    ("L1-R3", "locked_in open locked_in open unlaced"),
  )
  var lace = Lace(threading, [6000; 5])
  lace.set_locks((Threading.parse(locks) else panic("it's a valid order")).order, true)
  expect List.filled_by(5, row => lace.standing(row).name).join(" ") == standings
}
