// "Even the ends", on the page.
import test_tabs { BrowserTab, css, wait }
import ./driving {
  click_and_settle, mouse_down, mouse_to, open_page, open_snug, press_and_settle,
  wait_until_settled,
}
import ./places { toe_span }
import ./reading { ends, ends_are_about, gauges, hands, lengths, messages, order }
import ./vector { point }

with test_tabs

fn are_even_within(tab: BrowserTab, low: Int, high: Int) -> Bool {
  (first, last) = ends(tab)
  low <= first <= high and low <= last <= high and (first - last).abs() <= 5
}

fn open_tugged(end: Str, tugs: Int, pattern: Str = "Criss-cross") -> BrowserTab {
  tab = open_page()
  if pattern != "Criss-cross" { click_and_settle(tab, pattern) }
  for _ in 0..tugs { click_and_settle(tab, "Tug the end at {end}") }
  tab
}

test "a press brings the shorter end out by degrees, and says so once the shoe has settled" {
  set_time_limit(120s)
  tab = open_tugged("L1", 1)
  threaded = order(tab)
  expect ends(tab) == (242, 187)
  tab.click("Even the ends")
  wait(500ms)
  expect 190 < ends(tab).1 < 236 and hands(tab) == 1 and messages(tab).is_empty()
  wait_until_settled(tab)
  expect are_even_within(tab, 236, 248) and messages(tab) == ["The ends are even."]
  expect lengths(tab).sum() == 1200 and order(tab) == threaded
  wait(6s)
  expect messages(tab).is_empty()
}

test "E evens the ends in one step to undo and redo" {
  set_time_limit(120s)
  tab = open_tugged("R1", 3)
  expect ends(tab) == (187, 308)
  press_and_settle(tab, "e")
  expect are_even_within(tab, 300, 314)
  evened = ends(tab)
  click_and_settle(tab, "Undo")
  expect ends(tab) == (187, 308)
  click_and_settle(tab, "Redo")
  expect ends(tab) == evened
}

test "evening the ends undoes a bow" {
  set_time_limit(120s)
  tab = open_tugged("L1", 2, pattern: "Shoe shop")
  expect ends(tab) == (258, 164)
  for button in ["Bow", "Even the ends"] { click_and_settle(tab, button) }
  expect tab.attribute("Half knot", "aria-pressed") == "true" and are_even_within(tab, 250, 264)
}

test "if the ends are even already, it only says so" {
  set_time_limit(120s)
  tab = open_snug()
  click_and_settle(tab, "Bow")
  before = lengths(tab)
  expect ends(tab) == (329, 329)
  tab.click("Even the ends")
  expect messages(tab) == ["The ends are even."]
  wait(2s)
  expect tab.attribute("Bow", "aria-pressed") == "true"
  expect gauges(tab) == "23 19 15 14 16 19" and lengths(tab) == before
  tab.click("Undo")
  expect tab.attribute("Half knot", "aria-pressed") == "true" and ends(tab) == (329, 329)
}

test "ends that are even only for now are reported as they come to rest" {
  set_time_limit(120s)
  tab = open_page()
  for button in ["Tug the end at L1", "Even the ends"] { tab.click(button) }
  expect messages(tab).is_empty()
  wait_until_settled(tab)
  expect ends(tab) == (242, 187) and messages(tab) == ["The ends are 55 mm apart."]
}

test "ends that can't be evened are let go in six seconds, and said to be as far apart as they show" {
  set_time_limit(120s)
  tab = open_tugged("L1", 5)
  if each(false, true) { click_and_settle(tab, "Lock R1") }
  tab.click("Even the ends")
  wait(6s)
  expect hands(tab) == 0
  while messages(tab).is_empty() { wait(100ms) }
  (first, last) = ends(tab)
  expect first - last > 5 and messages(tab) == ["The ends are {first - last} mm apart."]
}

test "Undo cuts it short, and a second press does nothing" {
  set_time_limit(120s)
  tab = open_tugged("L1", 3)
  tab.press("e")
  wait(500ms)
  expect ends(tab).1 > 187
  tab.click("Undo")
  for _ in 0..10 {
    expect ends(tab) == (308, 187) and messages(tab).is_empty()
    wait(1s)
  }

  tab.press("e")
  wait(500ms)
  press_and_settle(tab, "e")
  expect messages(tab) == ["The ends are even."] and tab.count(css(".toast")) == 1
  tab.click("Undo")
  expect ends(tab) == (308, 187)
}

test "Redo cuts short a message that's waiting for the shoe to settle" {
  tab = open_page()
  for button in ["High instep", "Undo", "Even the ends", "Redo"] { tab.click(button) }
  wait_until_settled(tab)
  expect messages(tab).is_empty() and tab.attribute("High instep", "aria-pressed") == "true"
}

test "any other step to undo cuts it short, with no message" {
  set_time_limit(240s)
  tab = open_tugged("L1", 2)
  tab.press("e")
  wait(300ms)
  expect hands(tab) == 1
  (button, holding) = each(
    ("Pull both ends", 2),
    ("Tug the span L1 to R2", 1),
    ("Wiggle the foot", 0),
    ("Let out a little", 0),
    ("Bow", 0),
    ("Wide toes", 0),
    ("Firm ankle", 0),
    ("Lock row 4", 0),
    ("Loosen it all", 0),
  )
  tab.click(button)
  wait(200ms)
  expect hands(tab) == holding
  wait_until_settled(tab)
  expect messages(tab).is_empty()
}

test "a drag cuts it short, and can itself go on while the ends are evened" {
  set_time_limit(120s)
  tab = open_tugged("L1", 1)
  tab.press("e")
  wait(200ms)
  mouse_down(tab, toe_span)
  mouse_to(tab, toe_span + point(0, 8))
  wait(1s)
  expect hands(tab) == 1 and ends(tab).1 < 220
  tab.press("e")
  wait(7s)
  expect hands(tab) == 1 and messages(tab).is_empty()
  tab.pointer_up()
  wait_until_settled(tab)
  expect messages(tab) == ["The ends are even."]
}

test "it takes over from a tug on the shorter end, which would have drawn that end further" {
  set_time_limit(120s)
  tab = open_tugged("L1", 1)
  for _ in 0..4 { click_and_settle(tab, "Let out a little") }
  expect ends(tab) == (233, 187)
  tab.click("Tug the end at R1")
  wait(100ms)
  if each(false, true) {
    press_and_settle(tab, "e")
    expect ends_are_about(tab, 235, 235) and messages(tab) == ["The ends are even."]
  } else {
    wait_until_settled(tab)
    expect ends_are_about(tab, 233, 244)
  }
}

test "a press that's no step to undo lets it finish" {
  set_time_limit(120s)
  tab = open_tugged("L1", 1)
  tab.press("e")
  for button in ["Half knot", "Everyday", "See inside"] { tab.click(button) }
  press_and_settle(tab, "ctrl+shift+z")
  expect messages(tab) == ["The ends are even."]
}

test "an untied shoe's ends can't be evened" {
  set_time_limit(120s)
  tab = open_tugged("L1", 1)
  click_and_settle(tab, "Untied")
  before = lengths(tab)
  expect tab.is_disabled("Even the ends")
  tab.press("e")
  wait(3s)
  expect lengths(tab) == before and messages(tab).is_empty()
  tab.click("Half knot")
  expect tab.is_enabled("Even the ends")

  // E left no step between the untying and the knot.
  for _ in 0..2 { tab.click("Undo") }
  expect tab.attribute("Half knot", "aria-pressed") == "true"
}

test "E is in the list of shortcuts" {
  tab = open_page()
  tab.click("Keyboard shortcuts")
  expect tab.texts(css(".shortcuts")).join("").contains("Even the ends E")
}
