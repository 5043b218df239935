import test_tabs { css }
import ./driving { click_and_settle, open_page, open_snug, press_and_settle }
import ./reading { advice, gauges, gauges_are_about, squeezes, tally }

with test_tabs

test "letting out undoes a bow, and eases the top row while friction holds the rest" {
  set_time_limit(120s)
  tab = open_page()
  for _ in 0..5 { click_and_settle(tab, "Pull both ends") }
  expect gauges(tab) == "61 38 25 16 10 6"
  for button in ["Bow", "Let out a little"] { click_and_settle(tab, button) }
  expect tab.attribute("Half knot", "aria-pressed") == "true"
  rows = squeezes(tab)
  expect (rows[0] - 48).abs() <= 2
  for below, was in [38, 25, 16, 10, 6] { expect (rows[below + 1] - was).abs() <= 1 }
  press_and_settle(tab, "l")
  expect gauges_are_about(tab, [39])
  for _ in 0..2 { click_and_settle(tab, "Undo") }
  expect gauges(tab) == "61 38 25 16 10 6" and tab.attribute("Bow", "aria-pressed") == "true"
}

test "with row 4 locked, letting out five times makes an easy ankle that outlasts wiggles" {
  set_time_limit(240s)
  tab = open_snug()
  for button in ["Lock row 4", "Easy ankle"] { click_and_settle(tab, button) }
  expect advice(tab) == "Too tight. Let out a little."
  for _ in 0..5 { click_and_settle(tab, "Let out a little") }
  expect gauges_are_about(tab, [4, 7, 12, 15, 15, 19]) and tally(tab) == "6 of 6 rows snug"
  for _ in 0..3 {
    click_and_settle(tab, "Wiggle the foot")
    expect tally(tab) == "6 of 6 rows snug"
  }
}

test "with nothing to let out, L leaves nothing to undo" {
  tab = open_page("/?lacing=L1-R1")
  tab.press("l")
  expect tab.is_disabled("Undo") and tab.count(css(".knot")) == 0

  // A fresh Criss-cross has 151 mm of each end beyond its knot, and so 131 mm to give.
  tab.visit("/")
  for _ in 0..40 { tab.press("l") }
  var steps = 0
  while tab.is_enabled("Undo") {
    tab.click("Undo")
    steps += 1
  }

  expect steps == 27
}
