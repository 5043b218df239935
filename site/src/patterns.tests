test "each pattern fills the shoe, and is known by its order" (pattern: Pattern) {
  expect pattern.threading().is_full()
  expect recognize(pattern.threading()) == pattern
}

test "a pattern is known from its other end, but not from a part of it" {
  expect Threading.parse("R1-L2-R3-L4-R5-L6-R6-L5-R4-L3-R2-L1").map(it => recognize(it))
    == some(some(Pattern.criss_cross))
  expect recognize(Threading.parse("L1-R2-L3") else panic("it's a valid order")) is none
}
