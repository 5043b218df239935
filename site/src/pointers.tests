import test_tabs { BrowserTab, css, wait }
import ./driving { click_and_settle, open_page, open_phone, press_and_settle, stage }
import ./reading { ends, gauges, hands, hue, locked_in, locks, order }

with test_tabs

// Presses the end that lies to the right, which comes from L1, and hauls it out.
fn haul_right(tab: BrowserTab) {
  tab.point_at(stage(), 60.0, 79.0)
  tab.pointer_down()
  tab.point_at(stage(), 190.0, 60.0)
}

test "a dragged end tightens its own half of the lace, from the top down" {
  set_time_limit(120s)
  tab = open_page()
  haul_right(tab)
  wait(200ms)
  expect hands(tab) == 1
  expect tab.count(css(".slipping[data-eyelet=L1]")) == 1
    and tab.count(css(".slipping[data-eyelet=L6]")) == 0
  wait(2s)
  tab.pointer_up()
  expect hands(tab) == 0
  expect hue(tab, 0) < hue(tab, 1) < hue(tab, 2) < hue(tab, 3) < hue(tab, 11)
}

test "a dragged span draws in its neighbors, and goes slack when it's let go" {
  set_time_limit(120s)
  tab = open_page()
  tab.point_at(stage(), 0.0, 232.0)
  tab.pointer_down()
  tab.point_at(stage(), 0.0, 320.0)
  wait(2s)
  expect hue(tab, 6) < hue(tab, 5) < hue(tab, 4) < 205.0
  tab.pointer_up()
  wait(1s)
  expect hue(tab, 6) == 205.0
}

test "a drag on the floor, or a press that doesn't move, takes hold of nothing" {
  set_time_limit(120s)
  tab = open_page()
  tab.point_at(stage(), 170.0, 300.0)
  tab.pointer_down()
  tab.point_at(stage(), 0.0, 232.0)
  wait(100ms)
  expect hands(tab) == 0
  tab.pointer_up()
  tab.pointer_down()
  wait(100ms)
  expect hands(tab) == 0
}

test "a pull that starts and ends on an empty eyelet doesn't thread it, but a click there does" {
  set_time_limit(120s)

  // The span's slack carries it over the outer edge of R3.
  tab = open_page("/?lacing=R2-R4")
  tab.point_at(stage(), 41.0, 152.0)
  tab.pointer_down()
  tab.point_at(stage(), 36.0, 152.0)
  wait(200ms)
  expect hands(tab) == 1
  tab.pointer_up()
  expect order(tab) == "R2 R4"
  tab.pointer_down()
  tab.pointer_up()
  expect order(tab) == "R2 R4 R3"
}

// A browser takes a touch that has moved this little for a tap, and sends a click as it ends.
fn nudge_across_r3() -> BrowserTab {
  tab = open_page("/?lacing=R2-R4")
  tab.finger_down(stage(), 41.0, 152.0)
  tab.finger_move(stage(), 37.0, 152.0)
  wait(200ms)
  expect hands(tab) == 1
  tab
}

test "a finger's short pull on an empty eyelet doesn't thread it, but its next tap does" {
  set_time_limit(120s)
  tab = nudge_across_r3()
  tab.finger_up()
  wait(500ms)
  expect order(tab) == "R2 R4"
  tab.tap("Thread R3")
  expect order(tab) == "R2 R4 R3"
}

test "nor does that pull thread it if the mouse is clicked meanwhile" {
  set_time_limit(120s)
  tab = nudge_across_r3()
  tab.point_at(stage(), -170.0, 300.0)
  tab.pointer_down()
  tab.pointer_up()
  tab.finger_up()
  wait(500ms)
  expect order(tab) == "R2 R4"
}

test "two fingers pull two strands, and an interruption lets go of both" {
  set_time_limit(120s)
  tab = open_page()
  tab.finger_down(stage(), 60.0, 79.0)
  tab.finger_down(stage(), -60.0, 86.0, finger: 2)
  tab.finger_move(stage(), 180.0, 60.0)
  tab.finger_move(stage(), -180.0, 60.0, finger: 2)
  wait(1s)
  expect hands(tab) == 2 and hue(tab, 0) < 135.0 and hue(tab, 12) < 135.0
  tab.cancel_touch()
  expect hands(tab) == 0
}

test "leaving the tab lets go of the lace" {
  set_time_limit(120s)
  tab = open_page()
  haul_right(tab)
  wait(200ms)
  tab.hide()
  tab.show()
  expect hands(tab) == 0
}

fn eyelet_x(tab: BrowserTab, name: Str) -> F64 {
  transform = tab.attribute(css(".grommet[data-eyelet={name}]"), "transform") else ""
  (transform.strip_prefix("translate(") else "").cut(' ').0.to_float()
    else panic("{transform} isn't a place")
}

test "the shoe leans with a dragged leg, and comes back" {
  set_time_limit(120s)
  tab = open_page()
  tab.point_at(stage(), 0.0, 30.0)
  tab.pointer_down()
  tab.point_at(stage(), 60.0, 30.0)
  wait(2s)
  expect eyelet_x(tab, "R1") > 40.0
  tab.pointer_up()
  wait(3s)
  expect eyelet_x(tab, "R1").is_near(36.0, 0.5)
}

test "a tap on the leg wiggles it" {
  set_time_limit(120s)
  tab = open_page()
  tab.finger_down(stage(), 0.0, 30.0)
  tab.finger_up()
  expect tab.is_visible("Wiggle, wiggle…")
}

test "Undo takes back a drag, even while it's going on" {
  set_time_limit(120s)
  tab = open_page()
  loose = tab.texts(css(".sum"))
  haul_right(tab)
  wait(1s)
  expect tab.texts(css(".sum")) != loose
  tab.press("ctrl+z")
  tab.point_at(stage(), 200.0, 90.0)
  wait(500ms)
  tab.pointer_up()
  expect tab.texts(css(".sum")) == loose and tab.is_disabled("Undo")
}

test "Undo takes back a shake of the leg, even while it's going on" {
  set_time_limit(120s)
  tab = open_page()
  tab.point_at(stage(), 0.0, 30.0)
  tab.pointer_down()
  tab.point_at(stage(), 60.0, 30.0)
  wait(500ms)
  tab.press("ctrl+z")
  tab.point_at(stage(), 61.0, 30.0)
  wait(1s)
  expect eyelet_x(tab, "R1") == 36.0 and tab.is_disabled("Undo")
}

test "whatever is being dragged, the rest of the drag does nothing after an Undo" {
  set_time_limit(240s)
  tab = open_page()
  figures = css(".length, .force, .gauge .number, .remark")
  before = tab.texts(figures)

  // These are an end, a span and the leg.
  (x, y) = each((60.0, 79.0), (0.0, 232.0), (0.0, 30.0))
  is_finger = each(false, true)
  if is_finger {
    tab.finger_down(stage(), x, y)
  } else {
    tab.point_at(stage(), x, y)
    tab.pointer_down()
  }

  for stroke, to_x in [150.0, -150.0, 150.0] {
    if is_finger { tab.finger_move(stage(), to_x, y) } else { tab.point_at(stage(), to_x, y) }
    wait(500ms)
    expect (tab.texts(figures) == before) == (stroke > 0)
    if stroke == 0 { tab.press("ctrl+z") }
  }

  if is_finger { tab.finger_up() } else { tab.pointer_up() }
  wait(500ms)
  expect tab.texts(figures) == before
}

test "Redo brings back a shoe from the middle of a drag, and the rest of the drag does nothing" {
  set_time_limit(240s)
  tab = open_page()
  figures = css(".length, .gauge .number")
  loose = tab.texts(figures)
  (x, y) = each((60.0, 79.0), (0.0, 232.0), (0.0, 30.0))
  tab.point_at(stage(), x, y)
  tab.pointer_down()
  tab.point_at(stage(), 150.0, y)
  wait(500ms)
  tab.press("ctrl+z")
  press_and_settle(tab, "ctrl+shift+z")
  redone = tab.texts(figures)
  expect hands(tab) == 0 and (redone != loose or y == 30.0)
  tab.point_at(stage(), -150.0, y)
  wait(500ms)
  expect tab.texts(figures) == redone and eyelet_x(tab, "R1") <= 36.0
}

const l1 = (-36.0, 106.0)

test "a tap on a threaded eyelet locks just that one, and another unlocks it" {
  set_time_limit(120s)
  tab = open_page()
  is_finger = each(false, true)
  for wanted in ["L1", "", "L1"] {
    if is_finger {
      tab.finger_down(stage(), l1.0 - 9.0, l1.1)
      tab.finger_up()
    } else {
      tab.point_at(stage(), l1.0, l1.1)
      tab.pointer_down()
      tab.point_at(stage(), l1.0 + 2.0, l1.1)
      tab.pointer_up()
    }

    expect locks(tab) == wanted and locked_in(tab) == ""
  }

  click_and_settle(tab, "Pull both ends")
  expect ends(tab).0 == 187
  tab.click("Loosen it all")
  expect locks(tab) == ""
  tab.click("Lock row 1")
  expect locked_in(tab) == "826 mm locked in"
}

test "a drag that starts or ends on a threaded eyelet doesn't lock it" {
  set_time_limit(120s)
  tab = open_page()
  beside = (l1.0 - 10.0, l1.1)
  floor = (-150.0, 300.0)
  for way in [
    [l1, floor, l1],
    [beside, floor, beside],
    [floor, floor, l1],
    [(0.0, 232.0), l1, l1],
  ] {
    for at, (x, y) in way {
      tab.point_at(stage(), x, y)
      if at == 0 { tab.pointer_down() }
    }

    tab.pointer_up()
    expect locks(tab) == ""
  }
}

test "a tap that's interrupted locks nothing, and nor does one that threads an eyelet" {
  set_time_limit(120s)
  tab = open_page("/?lacing=L1")
  tab.finger_down(stage(), l1.0, l1.1)
  tab.cancel_touch()
  tab.tap("Thread L2")
  expect order(tab) == "L1 L2" and locks(tab) == ""
}

// A browser may aim a finger's click at a button that's only near it.
fn tap_at(tab: BrowserTab, x: F64, y: F64) {
  tab.finger_down(stage(), x, y)
  tab.finger_up()
  wait(500ms)
}

test "a tap on an eyelet's rim locks or unlocks it, and doesn't thread its empty neighbor" {
  set_time_limit(120s)
  tab = open_phone(390, 800, address: "/?lacing=L1-R2-L3-R3-L2-R1")
  for button in ["Half knot", "Pull both ends", "Wiggle the foot"] { click_and_settle(tab, button) }
  expect gauges(tab) == "13 11 11 1 0 0"

  // This is 8 px below L3's center.
  for wanted in ["L3", "", "L3"] {
    tap_at(tab, -25.2, 158.0)
    expect locks(tab) == wanted and order(tab) == "L1 R2 L3 R3 L2 R1"
    expect gauges(tab) == "13 11 11 1 0 0" and tab.attribute("Half knot", "aria-pressed") == "true"
  }

  tab.click("Undo")
  expect locks(tab) == "" and gauges(tab) == "13 11 11 1 0 0"
  tap_at(tab, -29.3, 174.9)
  expect order(tab) == "L1 R2 L3 R3 L2 R1 L4"
}

// The taps go down the leg, and then past each way that threaded and empty eyelets can lie.
test "wherever a finger taps, one Undo takes back all that it did" {
  set_time_limit(240s)
  (width, height) = each((390, 800), (568, 260))
  tab = open_phone(width, height, address: "/?lacing=L2-R1-L3")
  var steps = 0
  for y in 72..180 by 4 {
    tap_at(tab, -35.0, F64(y))
    if tab.is_enabled("Undo") { steps += 1 }
    tab.press("ctrl+z")
    expect tab.is_disabled("Undo") and order(tab) == "L2 R1 L3" and locks(tab) == ""
  }

  expect steps >= 23
}

test "one finger holds a strand tight while another locks it" {
  set_time_limit(120s)
  tab = open_page()
  tab.finger_down(stage(), 60.0, 79.0)
  tab.finger_move(stage(), 150.0, 60.0)
  wait(2s)
  tab.finger_down(stage(), eyelet_x(tab, "L1"), l1.1, finger: 2)
  tab.finger_up(finger: 2)
  wait(200ms)
  expect locks(tab) == "L1" and hands(tab) == 1
  (held, force) = (ends(tab).0, tab.texts(css(".force span"))[0])
  tab.finger_move(stage(), 200.0, 60.0)
  wait(1s)
  expect ends(tab).0 == held and tab.texts(css(".force span"))[0] != force
  tab.finger_up()
  expect locks(tab) == "L1" and hands(tab) == 0
}

test "a second finger can press a padlock or a name while the first holds a strand" {
  set_time_limit(120s)
  tab = open_page()
  tab.resize(1280, 800)
  tab.finger_down(stage(), 60.0, 79.0)
  tab.finger_move(stage(), 150.0, 60.0)
  wait(1s)
  for (button, wanted) in [("Lock row 1", "L1 R1"), ("Lock R1", "L1")] {
    tab.finger_down(button, 10.0, 10.0, finger: 2)
    tab.finger_up(finger: 2)
    wait(500ms)
    expect locks(tab) == wanted and hands(tab) == 1
  }

  tab.finger_up()
  tab.tap("Lock R2")
  wait(500ms)
  expect locks(tab) == "L1 R2"
}

test "a finger's tap on a padlock counts once while the mouse holds a strand" {
  set_time_limit(120s)
  tab = open_page()
  tab.resize(1280, 800)
  haul_right(tab)
  wait(200ms)
  tab.finger_down("Lock row 4", 10.0, 10.0)
  tab.finger_up()
  wait(500ms)
  expect locks(tab) == "R4 L4" and hands(tab) == 1
}
