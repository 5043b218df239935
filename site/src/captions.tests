import test_tabs { BrowserTab, wait }
import ./reading { advice, click_and_settle, gauges, open_page, wait_until_settled }

with test_tabs

const lattice = "/?lacing=L1-R4-R5-L2-L3-R6-L6-R3-R2-L5-L4-R1&foot=high_instep"
const tangle = "/?lacing=L5-L3-L1-R1-R6-L4-R5-R2-R3-R4-L6-L2"

// Pulls and wiggles as advised, until the advice is something else or the moves run out.
fn follow_advice(tab: BrowserTab, moves: Int) {
  for _ in 0..moves {
    match advice(tab).cut(' ').0 {
      "Shake" => click_and_settle(tab, "Wiggle the foot")
      "Drag" | "Keep" => click_and_settle(tab, "Pull both ends")
      else => return
    }
  }
}

test "on Lattice the advice gives up, until a span is tugged, and Undo brings that back" {
  set_time_limit(240s)
  tab = open_page(lattice)
  follow_advice(tab, 20)
  giving_up = "Pulling and wiggling aren't helping row 5. Tug single spans, or try another lacing."
  expect advice(tab) == giving_up
  click_and_settle(tab, "Tug the span R4 to R5")
  expect advice(tab).starts_with("Shake the leg")
  click_and_settle(tab, "Undo")
  expect advice(tab) == giving_up
}

test "after a pull that changed nothing, the advice is to shake the leg" {
  set_time_limit(120s)
  tab = open_page(tangle)
  for _ in 0..3 { click_and_settle(tab, "Pull both ends") }
  expect gauges(tab) == "13 3 3 7 3 6"
  click_and_settle(tab, "Pull both ends")
  expect gauges(tab) == "13 3 3 7 3 6" and advice(tab).starts_with("Shake the leg")
}

fn has_given_up(tab: BrowserTab) -> Bool { advice(tab).starts_with("Pulling and wiggling") }

// Its two rows are never drawn together, so no try makes either one snug.
fn open_hopeless() -> BrowserTab {
  tab = open_page("/?lacing=L1-L2")
  click_and_settle(tab, "Half knot")
  tab
}

test "wiggles that the advice never asked for aren't tries" {
  set_time_limit(120s)
  tab = open_page()
  for _ in 0..6 { click_and_settle(tab, "Wiggle the foot") }
  expect advice(tab).starts_with("Drag a loose end")
}

test "a try by key, or at one end, counts like any other, and only once the shoe has settled" {
  set_time_limit(120s)
  tab = open_hopeless()
  tab.click("Tug the end at L1")
  wait(1s)
  expect advice(tab).starts_with("Drag a loose end")
  wait_until_settled(tab)
  for key in ["w", "p", "w", "p"] {
    expect advice(tab).starts_with(if key == "w" { "Shake the leg" } else { "Drag a loose end" })
    tab.press(key)
    wait_until_settled(tab)
  }

  expect has_given_up(tab)
}

test "a span, a knot, a foot or a lacing gives the advice five more tries" {
  set_time_limit(240s)
  tab = open_hopeless()
  follow_advice(tab, 5)
  expect has_given_up(tab)
  click_and_settle(
    tab,
    each("Tug the span L1 to L2", "Bow", "Wide toes", "Other end", "Loosen it all"),
  )
  if advice(tab).starts_with("Pick") { click_and_settle(tab, "Half knot") }
  follow_advice(tab, 4)
  expect not has_given_up(tab)
  follow_advice(tab, 1)
  expect has_given_up(tab)
}

test "loosening it all forgets the best tally too" {
  set_time_limit(240s)
  tab = open_page(lattice)
  follow_advice(tab, 20)
  click_and_settle(tab, "Loosen it all")
  follow_advice(tab, 5)
  expect not has_given_up(tab)
  follow_advice(tab, 15)
  expect has_given_up(tab)
}
