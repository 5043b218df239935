import ./foot { Shape }
import ./helpers { settle, threaded, tightened, wiggle_and_settle }
import ./tug

test "both limits count as snug" {
  expect [0, 7, 8, 25, 26].map(squeeze => feel(squeeze))
    == [:loose, :loose, :snug, :snug, :pinching]
}

test "the foot names the worst places" {
  expect remark([8, 25, 9, 9, 9, 9]) == "Ahh. That's just right."
  expect remark([7, 0, 0, 0, 0, 0]) == "I'm swimming in here."
  expect remark([26, 26, 26, 26, 26, 26]) == "I can't feel my toes!"
  expect remark([26, 9, 9, 40, 9, 9]) == "Ow! It pinches in the middle."
  expect remark([9, 1, 9, 9, 7, 9]) == "Better, but it's loose at the top."
  expect remark([9, 30, 0, 0, 0, 0]) == "It pinches at the top, and it's loose at the toe."
}

test "the advice follows the threading" {
  expect advice(Shoe(threaded(""))).starts_with("Pick any")
  expect advice(Shoe(threaded("L1"))).ends_with("Any order will do.")
  expect advice(Shoe(threaded("L1-R1"))).ends_with("tie a half knot.")
  expect advice(tightened(6)).starts_with("Too tight.")
}

test "following the advice makes a criss-cross snug on every foot" (shape: Shape) {
  var shoe = tightened(0)
  shoe.change_foot(shape)
  for _ in 0..12 {
    if is_snug(squeezes(shoe)) { break }
    if advice(shoe).starts_with("Shake") { shoe.wiggle() } else { tug.tug_both_ends(edit shoe) }
    settle(edit shoe)
  }

  expect is_snug(squeezes(shoe))
}
