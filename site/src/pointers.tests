import test_tabs { BrowserTab, css, wait }
import ./driving {
  click_and_settle, finger_down, finger_to, mouse_down, mouse_to, open_page, open_phone,
  press_and_settle, stage,
}
import ./places { bare_floor, beside_leg, eyelet_l1, left_end, leg, right_end, toe_span }
import ./reading { advice, ends, gauges, hands, hue, locked_in, locks, order, slack_hue }
import ./vector { Vector, point }

with test_tabs

fn haul_right(tab: BrowserTab) {
  mouse_down(tab, right_end)
  mouse_to(tab, beside_leg(190))
}

test "a dragged end tightens its own half of the lace, from the top down" {
  set_time_limit(120s)
  tab = open_page()
  haul_right(tab)
  wait(200ms)
  expect hands(tab) == 1
  expect tab.count(css(".slipping[data-eyelet=L1]")) == 1
    and tab.count(css(".slipping[data-eyelet=L6]")) == 0
  wait(2s)
  tab.pointer_up()
  expect hands(tab) == 0
  expect hue(tab, 0) < hue(tab, 1) < hue(tab, 2) < hue(tab, 3) < hue(tab, 11)
}

test "a dragged span draws in its neighbors, and goes slack when it's let go" {
  set_time_limit(120s)
  tab = open_page()
  mouse_down(tab, toe_span)
  mouse_to(tab, toe_span + point(0, 88))
  wait(2s)
  expect hue(tab, 6) < hue(tab, 5) < hue(tab, 4) < slack_hue
  tab.pointer_up()
  wait(1s)
  expect hue(tab, 6) == slack_hue
}

test "a drag on the floor, or a press that doesn't move, takes hold of nothing" {
  set_time_limit(120s)
  tab = open_page()
  mouse_down(tab, bare_floor)
  mouse_to(tab, toe_span)
  wait(100ms)
  expect hands(tab) == 0
  tab.pointer_up()
  tab.pointer_down()
  wait(100ms)
  expect hands(tab) == 0
}

// A test can't hold the right button down, so the move comes just after its click.
test "the right mouse button locks, wiggles and pulls nothing" {
  set_time_limit(120s)
  tab = open_page()
  for place in [eyelet_l1, leg, right_end] {
    mouse_to(tab, place)
    tab.right_click(stage())
  }

  mouse_to(tab, beside_leg(190))
  wait(1s)
  expect locks(tab) == "" and advice(tab).starts_with("Drag a loose end")
  expect ends(tab) == (187, 187) and tab.is_disabled("Undo")
}

// On the lacing R2-R4, the span's slack carries it over the outer edge of R3.
const span_over_r3 = point(41, 152)

test "a pull that starts and ends on an empty eyelet doesn't thread it, but a click there does" {
  set_time_limit(120s)
  tab = open_page("/?lacing=R2-R4")
  mouse_down(tab, span_over_r3)
  mouse_to(tab, span_over_r3 - point(5, 0))
  wait(200ms)
  expect hands(tab) == 1
  tab.pointer_up()
  expect order(tab) == "R2 R4"
  tab.pointer_down()
  tab.pointer_up()
  expect order(tab) == "R2 R4 R3"
}

// A browser takes a touch that has moved this little for a tap, and sends a click as it ends.
fn nudge_across_r3() -> BrowserTab {
  tab = open_page("/?lacing=R2-R4")
  finger_down(tab, span_over_r3)
  finger_to(tab, span_over_r3 - point(4, 0))
  wait(200ms)
  expect hands(tab) == 1
  tab
}

test "a finger's short pull on an empty eyelet doesn't thread it, but its next tap does" {
  set_time_limit(120s)
  tab = nudge_across_r3()
  tab.finger_up()
  wait(500ms)
  expect order(tab) == "R2 R4"
  tab.tap("Thread R3")
  expect order(tab) == "R2 R4 R3"
}

test "nor does that pull thread it if the mouse is clicked meanwhile" {
  set_time_limit(120s)
  tab = nudge_across_r3()
  mouse_down(tab, bare_floor)
  tab.pointer_up()
  tab.finger_up()
  wait(500ms)
  expect order(tab) == "R2 R4"
}

test "two fingers pull two strands, and an interruption lets go of both" {
  set_time_limit(120s)
  tab = open_page()
  finger_down(tab, right_end)
  finger_down(tab, left_end, finger: 2)
  finger_to(tab, beside_leg(180))
  finger_to(tab, beside_leg(-180), finger: 2)
  wait(1s)
  expect hands(tab) == 2 and hue(tab, 0) < 135.0 and hue(tab, 12) < 135.0
  tab.cancel_touch()
  expect hands(tab) == 0
}

test "leaving the tab lets go of the lace" {
  set_time_limit(120s)
  tab = open_page()
  haul_right(tab)
  wait(200ms)
  tab.hide()
  tab.show()
  expect hands(tab) == 0
}

fn eyelet_x(tab: BrowserTab, name: Str) -> F64 {
  transform = tab.attribute(css(".grommet[data-eyelet={name}]"), "transform") else ""
  (transform.strip_prefix("translate(") else "").cut(' ').0.to_float()
    else panic("{transform} isn't a place")
}

test "the shoe leans with a dragged leg, and comes back" {
  set_time_limit(120s)
  tab = open_page()
  mouse_down(tab, leg)
  mouse_to(tab, leg + point(60, 0))
  wait(2s)
  expect eyelet_x(tab, "R1") > 40.0
  tab.pointer_up()
  wait(3s)
  expect eyelet_x(tab, "R1").is_near(36.0, 0.5)
}

test "a tap on the leg wiggles it" {
  set_time_limit(120s)
  tab = open_page()
  finger_down(tab, leg)
  tab.finger_up()
  expect tab.is_visible("Wiggle, wiggle…")
}

test "Undo takes back a drag, even while it's going on" {
  set_time_limit(120s)
  tab = open_page()
  loose = tab.texts(css(".sum"))
  haul_right(tab)
  wait(1s)
  expect tab.texts(css(".sum")) != loose
  tab.press("ctrl+z")
  mouse_to(tab, beside_leg(200))
  wait(500ms)
  tab.pointer_up()
  expect tab.texts(css(".sum")) == loose and tab.is_disabled("Undo")
}

test "Undo takes back a shake of the leg, even while it's going on" {
  set_time_limit(120s)
  tab = open_page()
  mouse_down(tab, leg)
  mouse_to(tab, leg + point(60, 0))
  wait(500ms)
  tab.press("ctrl+z")
  mouse_to(tab, leg + point(61, 0))
  wait(1s)
  expect eyelet_x(tab, "R1") == 36.0 and tab.is_disabled("Undo")
}

test "whatever is being dragged, the rest of the drag does nothing after an Undo" {
  set_time_limit(240s)
  tab = open_page()
  figures = css(".length, .force, .gauge .number, .remark")
  before = tab.texts(figures)

  start = each(right_end, toe_span, leg)
  is_finger = each(false, true)
  if is_finger { finger_down(tab, start) } else { mouse_down(tab, start) }
  for stroke, x in [150.0, -150.0, 150.0] {
    place = point(x, start.y)
    if is_finger { finger_to(tab, place) } else { mouse_to(tab, place) }
    wait(500ms)
    expect (tab.texts(figures) == before) == (stroke > 0)
    if stroke == 0 { tab.press("ctrl+z") }
  }

  if is_finger { tab.finger_up() } else { tab.pointer_up() }
  wait(500ms)
  expect tab.texts(figures) == before
}

test "Redo brings back a shoe from the middle of a drag, and the rest of the drag does nothing" {
  set_time_limit(240s)
  tab = open_page()
  figures = css(".length, .gauge .number")
  loose = tab.texts(figures)
  start = each(right_end, toe_span, leg)
  mouse_down(tab, start)
  mouse_to(tab, point(150, start.y))
  wait(500ms)
  tab.press("ctrl+z")
  press_and_settle(tab, "ctrl+shift+z")
  redone = tab.texts(figures)
  expect hands(tab) == 0 and (redone != loose or start == leg)
  mouse_to(tab, point(-150, start.y))
  wait(500ms)
  expect tab.texts(figures) == redone and eyelet_x(tab, "R1") <= 36.0
}

test "a tap on a threaded eyelet locks just that one, and another unlocks it" {
  set_time_limit(120s)
  tab = open_page()
  is_finger = each(false, true)
  for wanted in ["L1", "", "L1"] {
    if is_finger {
      finger_down(tab, eyelet_l1 - point(9, 0))
      tab.finger_up()
    } else {
      mouse_down(tab, eyelet_l1)
      mouse_to(tab, eyelet_l1 + point(2, 0))
      tab.pointer_up()
    }

    expect locks(tab) == wanted and locked_in(tab) == ""
  }

  click_and_settle(tab, "Pull both ends")
  expect ends(tab).0 == 187
  tab.click("Loosen it all")
  expect locks(tab) == ""
  tab.click("Lock row 1")
  expect locked_in(tab) == "826 mm locked in"
}

test "a drag that starts or ends on a threaded eyelet doesn't lock it" {
  set_time_limit(120s)
  tab = open_page()
  rim = eyelet_l1 - point(10, 0)
  for way in [
    [eyelet_l1, bare_floor, eyelet_l1],
    [rim, bare_floor, rim],
    [bare_floor, bare_floor, eyelet_l1],
    [toe_span, eyelet_l1, eyelet_l1],
  ] {
    for at, place in way {
      mouse_to(tab, place)
      if at == 0 { tab.pointer_down() }
    }

    tab.pointer_up()
    expect locks(tab) == ""
  }
}

test "a tap that's interrupted locks nothing, and nor does one that threads an eyelet" {
  set_time_limit(120s)
  tab = open_page("/?lacing=L1")
  finger_down(tab, eyelet_l1)
  tab.cancel_touch()
  tab.tap("Thread L2")
  expect order(tab) == "L1 L2" and locks(tab) == ""
}

test "a double click on an empty eyelet threads it, and then locks it" {
  set_time_limit(120s)
  tab = open_page("/?lacing=L1-R2-L3-R3-L2-R1")
  tab.double_click("Thread L4")
  expect order(tab) == "L1 R2 L3 R3 L2 R1 L4" and locks(tab) == "L4"
}

// A browser may aim a finger's click at a button that's only near it.
fn tap_at(tab: BrowserTab, place: Vector) {
  finger_down(tab, place)
  tab.finger_up()
  wait(500ms)
}

test "a tap on an eyelet's rim locks or unlocks it, and doesn't thread its empty neighbor" {
  set_time_limit(120s)
  tab = open_phone(390, 800, address: "/?lacing=L1-R2-L3-R3-L2-R1")
  for button in ["Half knot", "Pull both ends", "Wiggle the foot"] { click_and_settle(tab, button) }
  expect gauges(tab) == "13 11 11 1 0 0"

  // The first is 8 px below L3's center.
  (rim_of_l3, eyelet_l4) = (point(-25.2, 158), point(-29.3, 174.9))
  for wanted in ["L3", "", "L3"] {
    tap_at(tab, rim_of_l3)
    expect locks(tab) == wanted and order(tab) == "L1 R2 L3 R3 L2 R1"
    expect gauges(tab) == "13 11 11 1 0 0" and tab.attribute("Half knot", "aria-pressed") == "true"
  }

  tab.click("Undo")
  expect locks(tab) == "" and gauges(tab) == "13 11 11 1 0 0"
  tap_at(tab, eyelet_l4)
  expect order(tab) == "L1 R2 L3 R3 L2 R1 L4"
}

// The taps go down the leg, and then past each way that threaded and empty eyelets can lie.
test "wherever a finger taps, one Undo takes back all that it did" {
  set_time_limit(240s)
  (width, height) = each((390, 800), (568, 260))
  tab = open_phone(width, height, address: "/?lacing=L2-R1-L3")
  var steps = 0
  for y in 72..180 by 4 {
    tap_at(tab, point(-35, F64(y)))
    if tab.is_enabled("Undo") { steps += 1 }
    tab.press("ctrl+z")
    expect tab.is_disabled("Undo") and order(tab) == "L2 R1 L3" and locks(tab) == ""
  }

  expect steps >= 23
}

test "one finger holds a strand tight while another locks it" {
  set_time_limit(120s)
  tab = open_page()
  finger_down(tab, right_end)
  finger_to(tab, beside_leg(150))
  wait(2s)
  finger_down(tab, point(eyelet_x(tab, "L1"), eyelet_l1.y), finger: 2)
  tab.finger_up(finger: 2)
  wait(200ms)
  expect locks(tab) == "L1" and hands(tab) == 1
  (held, force) = (ends(tab).0, tab.texts(css(".force span"))[0])
  finger_to(tab, beside_leg(200))
  wait(1s)
  expect ends(tab).0 == held and tab.texts(css(".force span"))[0] != force
  tab.finger_up()
  expect locks(tab) == "L1" and hands(tab) == 0
}

test "a second finger can press a padlock or a name while the first holds a strand" {
  set_time_limit(120s)
  tab = open_page()
  tab.resize(1280, 800)
  finger_down(tab, right_end)
  finger_to(tab, beside_leg(150))
  wait(1s)
  for (button, wanted) in [("Lock row 1", "L1 R1"), ("Lock R1", "L1")] {
    tab.finger_down(button, 10.0, 10.0, finger: 2)
    tab.finger_up(finger: 2)
    wait(500ms)
    expect locks(tab) == wanted and hands(tab) == 1
  }

  tab.finger_up()
  tab.tap("Lock R2")
  wait(500ms)
  expect locks(tab) == "L1 R2"
}

test "a finger's tap on a padlock counts once while the mouse holds a strand" {
  set_time_limit(120s)
  tab = open_page()
  tab.resize(1280, 800)
  haul_right(tab)
  wait(200ms)
  tab.finger_down("Lock row 4", 10.0, 10.0)
  tab.finger_up()
  wait(500ms)
  expect locks(tab) == "R4 L4" and hands(tab) == 1
}
