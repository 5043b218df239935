import test_tabs { BrowserTab, css, wait }
import ./driving {
  click_and_settle, finger_down, finger_to, link_to, mouse_down, mouse_to, open_page, open_snug,
  press_and_settle, wait_until_settled,
}
import ./places { leg, right_end }
import ./reading { advice, gauges, gauges_are_about, hands, tally }
import ./vector { Vector, point }

with test_tabs

const lattice = link_to(:lattice) + "&foot=high_instep"
const tangle = "/?lacing=L5-L3-L1-R1-R6-L4-R5-R2-R3-R4-L6-L2"

// Pulls and wiggles as advised, until the advice is something else or the moves run out.
fn follow_advice(tab: BrowserTab, moves: Int) {
  for _ in 0..moves {
    match advice(tab).cut(' ').0 {
      "Shake" => click_and_settle(tab, "Wiggle the foot")
      "Drag" | "Keep" => click_and_settle(tab, "Pull both ends")
      else => return
    }
  }
}

// README.md takes a newcomer through these moves.
test "a first shoe gets snug in five moves, and stays snug through a bow and a wiggle" {
  set_time_limit(120s)
  tab = open_page()
  for (key, rows, next) in [
    ("p", "12 7 3 1 0 0", "Keep pulling"),
    ("p", "29 18 10 6 2 1", "Shake the leg"),
    ("w", "10 8 9 10 8 5", "Keep pulling"),
    ("p", "45 28 17 11 8 5", "Shake the leg"),
    ("w", "23 19 15 14 16 19", "Every row is snug"),
  ] {
    press_and_settle(tab, key)
    expect gauges(tab) == rows and advice(tab).starts_with(next)
  }

  click_and_settle(tab, "Bow")
  expect advice(tab) == "Snug, and tied. Will it stay that way if the foot wiggles?"
  tab.click("Wiggle the foot")
  wait(1s)
  expect advice(tab) == "Each wiggle lets a little slack creep past an eyelet."
  wait_until_settled(tab)
  expect gauges(tab) == "19 18 19 19 16 15" and tab.attribute("Bow", "aria-pressed") == "true"
  expect tab.texts(css(".remark")) == ["Perfect. Let's go for a walk!"]
}

test "on Lattice the advice gives up, until a span is tugged, and Undo brings that back" {
  set_time_limit(240s)
  tab = open_page(lattice)
  follow_advice(tab, 20)
  giving_up = "Pulling and wiggling aren't helping row 5. Tug single spans, or try another lacing."
  expect advice(tab) == giving_up
  click_and_settle(tab, "Tug the span R4 to R5")
  expect advice(tab).starts_with("Shake the leg")
  click_and_settle(tab, "Undo")
  expect advice(tab) == giving_up
}

test "Undo and Redo bring back the count, but not a try that they cut short" {
  set_time_limit(120s)
  tab = open_hopeless()
  for button in ["Pull both ends", "Undo", "Redo"] { tab.click(button) }
  wait_until_settled(tab)
  expect advice(tab).starts_with("Drag a loose end")
  follow_advice(tab, 5)
  click_and_settle(tab, "Undo")
  expect advice(tab).starts_with("Drag a loose end")
  click_and_settle(tab, "Redo")
  expect has_given_up(tab)
}

test "after a pull that changed nothing, the advice is to shake the leg" {
  set_time_limit(120s)
  tab = open_page(tangle)
  for _ in 0..3 { click_and_settle(tab, "Pull both ends") }
  expect gauges(tab) == "13 3 3 7 3 6"
  click_and_settle(tab, "Pull both ends")
  expect gauges(tab) == "13 3 3 7 3 6" and advice(tab).starts_with("Shake the leg")
}

fn has_given_up(tab: BrowserTab) -> Bool { advice(tab).starts_with("Pulling and wiggling") }

// Nothing draws its two flaps together, so no try changes any row.
fn open_hopeless() -> BrowserTab {
  tab = open_page("/?lacing=L1-L6-L2")
  click_and_settle(tab, "Half knot")
  tab
}

test "wiggles that the advice never asked for aren't tries" {
  set_time_limit(120s)
  tab = open_page()
  for _ in 0..6 { click_and_settle(tab, "Wiggle the foot") }
  expect advice(tab).starts_with("Drag a loose end")
}

test "a try by key, or at one end, counts like any other, and only once the shoe has settled" {
  set_time_limit(120s)
  tab = open_hopeless()
  tab.click("Tug the end at L1")
  wait(1s)
  expect advice(tab).starts_with("Drag a loose end")
  wait_until_settled(tab)
  for key in ["w", "p", "w", "p"] {
    expect advice(tab).starts_with(if key == "w" { "Shake the leg" } else { "Drag a loose end" })
    press_and_settle(tab, key)
  }

  expect has_given_up(tab)
}

test "a span, a knot, a foot or a lacing gives the advice five more tries" {
  set_time_limit(240s)
  tab = open_hopeless()
  follow_advice(tab, 5)
  expect has_given_up(tab)
  click_and_settle(
    tab,
    each("Tug the span L1 to L6", "Bow", "Wide toes", "Other end", "Loosen it all"),
  )
  if advice(tab).starts_with("Pick") { click_and_settle(tab, "Half knot") }
  follow_advice(tab, 4)
  expect not has_given_up(tab)
  follow_advice(tab, 1)
  expect has_given_up(tab)
}

test "a change of lock or fit gives the advice five more tries, and Undo takes them back" {
  set_time_limit(240s)
  tab = open_hopeless()
  follow_advice(tab, 5)
  click_and_settle(tab, each("Lock L6", "Lock row 6", "Firm ankle"))
  follow_advice(tab, 4)
  expect not has_given_up(tab)
  follow_advice(tab, 1)
  expect has_given_up(tab)
  for _ in 0..5 { tab.click("Undo") }
  expect not has_given_up(tab)
  click_and_settle(tab, "Undo")
  expect has_given_up(tab)
}

test "letting out isn't a try, and restarts nothing unless it undoes a bow" {
  set_time_limit(240s)
  var tab = open_hopeless()
  for _ in 0..5 {
    expect not has_given_up(tab)
    follow_advice(tab, 1)
    click_and_settle(tab, "Let out a little")
  }

  expect has_given_up(tab)
  tab = open_page(lattice)
  follow_advice(tab, 20)
  click_and_settle(tab, "Bow")
  follow_advice(tab, 6)
  expect has_given_up(tab) and tab.attribute("Bow", "aria-pressed") == "true"
  click_and_settle(tab, "Let out a little")
  expect advice(tab).starts_with("Keep pulling")
}

test "evening the ends isn't a try, and restarts the count unless they're even already" {
  set_time_limit(240s)
  var tab = open_hopeless()
  follow_advice(tab, 5)
  click_and_settle(tab, "Even the ends")
  expect has_given_up(tab) and tab.is_visible("The ends are even.")

  tab = open_hopeless()
  for _ in 0..5 { click_and_settle(tab, "Tug the end at L1") }
  follow_advice(tab, 5)
  expect has_given_up(tab)
  click_and_settle(tab, "Even the ends")
  follow_advice(tab, 4)
  expect not has_given_up(tab)
  follow_advice(tab, 1)
  expect has_given_up(tab)
}

test "the advice blames the locked-in row that's furthest from snug" {
  set_time_limit(120s)
  blame = "Row 6 is locked in, and isn't snug. Open a lock to change it."
  fresh = open_page()
  click_and_settle(fresh, "Lock row 1")
  expect advice(fresh) == blame
  snug = open_snug()
  for button in ["Lock row 4", "Wide toes"] { click_and_settle(snug, button) }
  expect advice(snug) == blame
}

test "on a new fit, a fresh shoe is told to start with the toe" {
  tab = open_page()
  tab.click("Easy ankle")
  expect advice(tab) == "Get the toe snug first, and then lock it in."
  tab.click("Lock row 4")
  expect advice(tab).starts_with("Drag a loose end")
  tab.reload()
  expect advice(tab) == "Get the toe snug first, and then lock it in."
}

test "row 4 isn't to be locked until it's snug, and locking it then leads to a snug shoe" {
  set_time_limit(120s)
  tab = open_page()
  click_and_settle(tab, "Easy ankle")
  for _ in 0..4 { click_and_settle(tab, "Pull both ends") }
  click_and_settle(tab, "Wiggle the foot")
  expect gauges_are_about(tab, [27, 21, 22, 23, 20, 17])
  expect advice(tab) == "Get row 4 snug before you lock the toe in."

  click_and_settle(tab, "Lock row 4")
  for _ in 0..5 { click_and_settle(tab, "Let out a little") }
  expect advice(tab) == "Row 4 is locked in, and isn't snug. Open a lock to change it."
  click_and_settle(tab, "Lock row 4")
  expect advice(tab) == "Get row 4 snug before you lock the toe in."

  click_and_settle(tab, "Wiggle the foot")
  expect gauges_are_about(tab, [17, 15, 13, 12, 15, 18])
  expect advice(tab) == "The toe is snug. Lock row 4 to keep it so."
  click_and_settle(tab, "Lock row 4")
  for _ in 0..2 { click_and_settle(tab, "Let out a little") }
  expect tally(tab) == "6 of 6 rows snug"
}

test "on Lattice, where row 4's locks would shut in row 2, that has to be snug first" {
  set_time_limit(120s)
  tab = open_page(link_to(:lattice) + "&foot=wide_toes&fit=firm_ankle")
  for _ in 0..2 { click_and_settle(tab, "Pull both ends") }
  expect gauges_are_about(tab, [36, 8, 4, 7, 10, 9])
  expect advice(tab) == "Get row 2 snug before you lock the toe in."
}

test "a row that would stay open is no reason to put off locking the toe in" {
  set_time_limit(120s)
  tab = open_snug()
  click_and_settle(tab, "Firm ankle")
  expect gauges(tab) == "23 19 15 14 16 19"
  expect advice(tab) == "The toe is snug. Lock row 4 to keep it so."
  fresh = open_page()
  fresh.click("Firm ankle")
  expect advice(fresh) == "Get the toe snug first, and then lock it in."
}

test "loosening it all forgets the best tally too" {
  set_time_limit(240s)
  tab = open_page(lattice)
  follow_advice(tab, 20)
  click_and_settle(tab, "Loosen it all")
  follow_advice(tab, 5)
  expect not has_given_up(tab)
  follow_advice(tab, 15)
  expect has_given_up(tab)
}

test "a pull that wasn't asked for restarts nothing, unless it undoes a bow" {
  set_time_limit(240s)
  tab = open_page(lattice)
  follow_advice(tab, 20)
  click_and_settle(tab, "Pull both ends")
  expect has_given_up(tab)
  click_and_settle(tab, "Bow")

  // The first of these makes a new best tally.
  follow_advice(tab, 6)
  expect has_given_up(tab) and tab.attribute("Bow", "aria-pressed") == "true"
  click_and_settle(tab, "Pull both ends")
  expect advice(tab).starts_with("Shake the leg")
}

// Places to take hold of the shoe from `open_hopeless`.
const hopeless_end = point(20, 92)
const hopeless_other_end = point(-80, 102)
const hopeless_span = point(-37, 165)

// Drags sideways from a place, and checks that it had hold of something.
fn drag(tab: BrowserTab, from: Vector, by: F64) {
  mouse_down(tab, from)
  mouse_to(tab, from + point(by, 0))
  wait(1s)
  expect hands(tab) == if from == leg { 0 } else { 1 }
  tab.pointer_up()
  wait_until_settled(tab)
}

test "light drags of an end aren't tries" {
  set_time_limit(240s)
  tab = open_page()
  for _ in 0..6 { drag(tab, right_end, 5.0) }
  expect advice(tab).starts_with("Drag a loose end")
}

test "firm drags of an end or the leg are tries, and one of a span starts them over" {
  set_time_limit(240s)
  tab = open_hopeless()
  for _ in 0..2 {
    drag(tab, hopeless_end, 35.0)
    drag(tab, hopeless_end, -45.0)
    expect advice(tab).starts_with("Drag a loose end")
    drag(tab, hopeless_end, 45.0)
    drag(tab, leg, 18.0)
    expect advice(tab).starts_with("Shake the leg")
    drag(tab, leg, -22.0)
  }

  drag(tab, hopeless_end, 45.0)
  drag(tab, hopeless_span, -18.0)
  expect tab.name_of(css(".picked")).starts_with("Tug the span")
  expect has_given_up(tab)
  drag(tab, hopeless_span, -22.0)
  expect advice(tab).starts_with("Drag a loose end")
}

test "a firm drag that's locked before it's let go doesn't count against the new tries" {
  set_time_limit(240s)
  tab = open_hopeless()
  mouse_down(tab, hopeless_end)
  mouse_to(tab, hopeless_end + point(45, 0))
  tab.press_in("Lock L6", "enter")
  mouse_to(tab, hopeless_end + point(46, 0))
  wait(1s)
  expect hands(tab) == 1 and tab.count(css(".lock")) == 1
  tab.pointer_up()
  wait_until_settled(tab)
  follow_advice(tab, 4)
  expect not has_given_up(tab)
}

test "a slow drag is judged against the rows as they were when it began" {
  set_time_limit(120s)
  tab = open_page()
  click_and_settle(tab, "Pull both ends")
  mouse_down(tab, right_end)
  for x in [99.0, 104.0, 106.0] {
    mouse_to(tab, point(x, right_end.y))
    wait(2s)
  }

  tab.pointer_up()
  wait_until_settled(tab)
  expect gauges(tab).starts_with("14 ") and advice(tab).starts_with("Keep pulling")
}

test "two fingers that pull at once make one try, and a drag that's undone makes none" {
  set_time_limit(240s)
  tab = open_hopeless()
  follow_advice(tab, 2)
  mouse_down(tab, hopeless_end)
  for x in [30.0, 120.0] {
    mouse_to(tab, point(x, hopeless_end.y))
    if x == 30.0 { tab.press("ctrl+z") }
  }

  tab.pointer_up()
  wait_until_settled(tab)
  expect advice(tab).starts_with("Drag a loose end")

  finger_down(tab, hopeless_end)
  finger_down(tab, hopeless_other_end, finger: 2)
  finger_to(tab, hopeless_end + point(100, -2))
  finger_to(tab, hopeless_other_end + point(-70, -12), finger: 2)
  wait(1s)
  expect hands(tab) == 2
  for finger in [1, 2] { tab.finger_up(finger: finger) }
  wait_until_settled(tab)
  follow_advice(tab, 1)
  expect not has_given_up(tab)
  follow_advice(tab, 1)
  expect has_given_up(tab)
}
