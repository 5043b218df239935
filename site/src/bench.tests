import test_tabs { BrowserTab, css, role, wait }
import ./driving { click_and_settle, open_page, press_and_settle, wait_until_settled }
import ./reading { ends, ends_are_about, gauges, hands, locks, order }

with test_tabs

fn figures(tab: BrowserTab) -> List<Text> {
  tab.texts(
    css(".length, .gauge .number, .remark, .advice, .order li, .locked-in, [aria-pressed=true]")
  )
}

test "Undo takes back a pull, and then a change of lacing" {
  tab = open_page()
  expect tab.is_disabled("Undo")
  tab.click("Army")
  loose = tab.texts(css(".sum"))
  tab.click("Pull both ends")
  wait(2s)
  expect tab.texts(css(".sum")) != loose
  tab.click("Undo")
  wait(1s)
  expect tab.texts(css(".sum")) == loose and order(tab).starts_with("L1 R2 R3")
  tab.click("Undo")
  expect order(tab).starts_with("L1 R2 L3") and tab.is_disabled("Undo")
}

test "each tug, wiggle, knot and change of foot is one step to undo" {
  tab = open_page()
  before = figures(tab)
  tab.click(each("Tug the span L1 to R2", "Wiggle the foot", "Untied", "High instep"))
  wait(1s)
  expect figures(tab) != before
  tab.click("Undo")
  wait(2s)
  expect tab.is_disabled("Undo") and figures(tab) == before
}

test "a shoe that's brought back from the middle of a pull has no hands on it" {
  tab = open_page()
  tab.click("Pull both ends")
  wait(300ms)
  expect hands(tab) == 2
  tab.click("Thread your own")
  tab.click("Undo")
  wait(200ms)
  expect hands(tab) == 0 and tab.count(css(".strand")) == 13
}

test "choosing what's already chosen leaves nothing to undo" {
  tab = open_page()
  tab.click("Half knot")
  tab.click("Everyday")
  tab.click("Even")
  expect tab.is_disabled("Undo")
}

test "loosening keeps the order, and gives back the slack" {
  tab = open_page()
  (loose, threaded) = (tab.texts(css(".sum")), order(tab))
  tab.click("Pull both ends")
  wait(2s)
  tab.click("Loosen it all")
  wait(2s)
  expect tab.texts(css(".sum")) == loose and order(tab) == threaded
}

test "the keys do what their list says, and nothing to a bare shoe" {
  tab = open_page()
  tab.press("p")
  wait(300ms)
  expect hands(tab) == 2
  tab.press("b")
  expect tab.attribute(role(:button, "Bow"), "aria-pressed") == "true"
  tab.press("ctrl+z")
  expect tab.attribute(role(:button, "Half knot"), "aria-pressed") == "true"
  tab.press("w")
  expect tab.is_visible("Wiggle, wiggle…")

  tab.click("Thread your own")
  tab.press("p")
  tab.press("b")
  tab.press("ctrl+z")
  expect tab.count(css(".strand")) == 13
}

test "holding P down is one pull" {
  set_time_limit(120s)
  tab = open_page()
  tab.key_down("p")
  for _ in 0..30 {
    wait(100ms)
    tab.key_repeat("p")
  }

  tab.key_up("p")
  wait_until_settled(tab)
  expect ends_are_about(tab, 245, 245) and gauges(tab) == "12 7 3 1 0 0"
  tab.click("Undo")
  expect ends(tab) == (187, 187) and tab.is_disabled("Undo")
}

test "Undo goes back 100 steps" {
  set_time_limit(240s)
  tab = open_page()
  click_and_settle(tab, "High instep")
  for _ in 0..100 { tab.click("Lock L1") }
  for _ in 0..100 {
    expect tab.is_enabled("Undo")
    tab.click("Undo")
  }

  expect tab.is_disabled("Undo") and locks(tab) == ""
  expect tab.attribute("High instep", "aria-pressed") == "true"
}

test "Redo takes back each Undo, until a new move is made" {
  tab = open_page()
  expect tab.is_disabled("Redo")
  tab.click("Thread your own")
  for name in ["L6", "R6", "L5"] { tab.click("Thread {name}") }
  for button in ["Undo", "Undo"] { tab.click(button) }
  expect order(tab) == "L6"
  for button in ["Redo", "Redo"] { tab.click(button) }
  expect order(tab) == "L6 R6 L5" and tab.is_disabled("Redo")
  expect tab.address() == "/?lacing=L6-R6-L5&foot=everyday"
  tab.click("Undo")
  expect tab.is_enabled("Redo")
  tab.click("Thread R5")
  expect order(tab) == "L6 R6 R5" and tab.is_disabled("Redo")
}

test "a lacing that's lost by holding Ctrl+Z comes back by holding Ctrl+Shift+Z" {
  tab = open_page("/?lacing=")
  for name in ["R3", "L1", "L4", "R2"] { tab.click("Thread {name}") }
  for (modifier, wanted) in [("ctrl", ""), ("shift", "R3 L1 L4 R2")] {
    tab.key_down(modifier)
    tab.key_down("z")
    for _ in 0..6 { tab.key_repeat("z") }
    tab.key_up("z")
    expect order(tab) == wanted
  }
}

test "Redo is beside Undo, and its keys work once a click has disabled Undo" {
  tab = open_page()
  expect tab.bounding_box("Redo").y == tab.bounding_box("Undo").y
  tab.click("High instep")
  tab.click("Undo")
  tab.press("ctrl+shift+z")
  expect tab.attribute("High instep", "aria-pressed") == "true"
}

table Action | button: Str {
  pull       | "Pull both ends"
  wiggle     | "Wiggle the foot"
  let_out    | "Let out a little"
  tug        | "Tug the span L1 to R2"
  bow        | "Bow"
  untie      | "Untied"
  foot       | "Wide toes"
  fit        | "Firm ankle"
  row_lock   | "Lock row 4"
  lock       | "Lock R2"
  loosen     | "Loosen it all"
  unthread   | "Back one"
  pattern    | "Army"
}

test "every kind of move ends what could be redone" (move: Action) {
  tab = open_page()
  tab.click("High instep")
  tab.click("Undo")
  expect tab.is_enabled("Redo")
  tab.click(move.button)
  expect tab.is_disabled("Redo")
}

test "after every kind of move, Redo gives back each shoe that Undo took away" {
  set_time_limit(240s)
  tab = open_page()
  for move in Action.all { click_and_settle(tab, move.button) }

  var taken = List<List<Text>>()
  while tab.is_enabled("Undo") {
    taken.push(figures(tab))
    click_and_settle(tab, "Undo")
  }

  expect taken.size == Action.all.size
  for _, wanted in reverse taken {
    press_and_settle(tab, "ctrl+shift+z")
    expect figures(tab) == wanted
  }

  expect tab.is_disabled("Redo")
}
