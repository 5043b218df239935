import test_tabs { BrowserTab }
import ./reading { advice, click_and_settle, gauges, open_page }

with test_tabs

const lattice = "/?lacing=L1-R4-R5-L2-L3-R6-L6-R3-R2-L5-L4-R1&foot=high_instep"
const tangle = "/?lacing=L5-L3-L1-R1-R6-L4-R5-R2-R3-R4-L6-L2"

// Pulls and wiggles as advised, until the advice is something else or the moves run out.
fn follow_advice(tab: BrowserTab, moves: Int) {
  for _ in 0..moves {
    match advice(tab).cut(' ').0 {
      "Shake" => click_and_settle(tab, "Wiggle the foot")
      "Drag" | "Keep" => click_and_settle(tab, "Pull both ends")
      else => return
    }
  }
}

test "on Lattice the advice gives up, until a span is tugged, and Undo brings that back" {
  set_time_limit(240s)
  tab = open_page(lattice)
  follow_advice(tab, 20)
  giving_up = "Pulling and wiggling aren't helping row 5. Tug single spans, or try another lacing."
  expect advice(tab) == giving_up
  click_and_settle(tab, "Tug the span R4 to R5")
  expect advice(tab).starts_with("Shake the leg")
  click_and_settle(tab, "Undo")
  expect advice(tab) == giving_up
}

test "after a pull that changed nothing, the advice is to shake the leg" {
  set_time_limit(120s)
  tab = open_page(tangle)
  for _ in 0..3 { click_and_settle(tab, "Pull both ends") }
  expect gauges(tab) == "13 3 3 7 3 6"
  click_and_settle(tab, "Pull both ends")
  expect gauges(tab) == "13 3 3 7 3 6" and advice(tab).starts_with("Shake the leg")
}
