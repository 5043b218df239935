test "each eyelet knows its place in the list" {
  for index, eyelet in all_eyelets { expect eyelet.index() == index }
  expect all_eyelets[..3].map(eyelet => eyelet.name()) == ["L1", "R1", "L2"]
}

test "eyelets can be threaded in any order, once each" (eyelets: List<Eyelet>) {
  var threading = Threading()
  for at, eyelet in eyelets {
    expect threading.add(eyelet) == not eyelets[..at].has(eyelet)
  }

  expect Threading.parse(threading.spelled()) == threading
}

test "the last eyelet comes out first" {
  var threading = Threading.parse("R6-L1") else panic("it's a valid order")
  threading.remove_last()
  expect threading.spelled() == "R6"
  threading.remove_last()
  threading.remove_last()
  expect threading.spelled() == ""
}

test "a spelling with a mistake is refused" {
  expect Threading.parse(each("L1-L1", "L0", "R7", "L1-", "-", "l1", "L1 R1")) is none
}
