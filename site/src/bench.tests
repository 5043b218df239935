import test_tabs { BrowserTab, css, role, wait }
import ./reading { open_page, order }

with test_tabs

fn figures(tab: BrowserTab) -> List<Text> {
  tab.texts(css(".length, .gauge .number, .remark, [aria-pressed=true]"))
}

test "Undo takes back a pull, and then a change of lacing" {
  tab = open_page()
  expect tab.is_disabled("Undo")
  tab.click("Army")
  loose = tab.texts(css(".sum"))
  tab.click("Pull both ends")
  wait(2s)
  expect tab.texts(css(".sum")) != loose
  tab.click("Undo")
  wait(1s)
  expect tab.texts(css(".sum")) == loose and order(tab).starts_with("L1 R2 R3")
  tab.click("Undo")
  expect order(tab).starts_with("L1 R2 L3") and tab.is_disabled("Undo")
}

test "each tug, wiggle, knot and change of foot is one step to undo" {
  tab = open_page()
  before = figures(tab)
  tab.click(each("Tug the span L1 to R2", "Wiggle the foot", "Untied", "High instep"))
  wait(1s)
  expect figures(tab) != before
  tab.click("Undo")
  wait(2s)
  expect tab.is_disabled("Undo") and figures(tab) == before
}

test "a shoe that's brought back from the middle of a pull has no hands on it" {
  tab = open_page()
  tab.click("Pull both ends")
  wait(300ms)
  expect tab.count(css(".fingertip")) == 2
  tab.click("Thread your own")
  tab.click("Undo")
  wait(200ms)
  expect tab.count(css(".fingertip")) == 0 and tab.count(css(".strand")) == 13
}

test "choosing what's already chosen leaves nothing to undo" {
  tab = open_page()
  tab.click("Half knot")
  tab.click("Everyday")
  expect tab.is_disabled("Undo")
}

test "loosening keeps the order, and gives back the slack" {
  tab = open_page()
  (loose, threaded) = (tab.texts(css(".sum")), order(tab))
  tab.click("Pull both ends")
  wait(2s)
  tab.click("Loosen it all")
  wait(2s)
  expect tab.texts(css(".sum")) == loose and order(tab) == threaded
}

test "the keys do what their list says, and nothing to a bare shoe" {
  tab = open_page()
  tab.press("p")
  wait(300ms)
  expect tab.count(css(".fingertip")) == 2
  tab.press("b")
  expect tab.attribute(role(:button, "Bow"), "aria-pressed") == "true"
  tab.press("ctrl+z")
  expect tab.attribute(role(:button, "Half knot"), "aria-pressed") == "true"
  tab.press("w")
  expect tab.is_visible("Wiggle, wiggle…")

  tab.click("Thread your own")
  tab.press("p")
  tab.press("b")
  tab.press("ctrl+z")
  expect tab.count(css(".strand")) == 13
}
