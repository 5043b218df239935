// How hard an eyelet grips the lace. Forces are whole millinewtons.

pub const newton = 1000

// How far the lace bends at an eyelet, from straight through at 0° to doubled back at 180°.
pub type Turn = Int where 0 <= it <= 180

pub type Tension = Int where 0 <= it <= 1_000_000 * newton

// An eyelet pinches even a slack lace, and more so when the lace is kinked in it.
const least_pinch = 400
const pinch_per_degree = 6

// The capstan equation says that a rope slips round a post once one side pulls e^(μθ) times as
// hard as the other. This is e^(μθ) - 1 in thousandths, by its first two terms, with μ near 0.17.
fn capstan_share(turn: Turn) -> Int { 3 * turn + 9 * turn * turn / 2000 }

// The greatest difference in tension that an eyelet can hold.
pub fn friction(turn: Turn, slacker_side: Tension) -> Int {
  claim result >= least_pinch

  least_pinch + pinch_per_degree * turn + slacker_side * capstan_share(turn) / 1000
}

pub proof fn sharper_turns_grip_more(gentle: Turn, sharp: Turn, tension: Tension) {
  claim if gentle < sharp { friction(gentle, tension) < friction(sharp, tension) }
}

// The forces at one eyelet: the tension in the strands before and after it, and the turn between.
pub data Contest { before: Tension, after: Tension, turn: Turn }

pub fn Contest.difference(self) -> Int {
  claim result == if @before > @after { @before - @after } else { @after - @before }

  (@before - @after).abs()
}

pub fn Contest.friction(self) -> Int {
  claim result == friction(@turn, if @before > @after { @after } else { @before })

  friction(@turn, min(@before, @after))
}

pub fn Contest.slips(self) -> Bool {
  // One side has to pull harder than the other and its friction together. A tie holds.
  claim result
    == (@before > @after + friction(@turn, @after) or @after > @before + friction(@turn, @before))

  @difference() > @friction()
}
