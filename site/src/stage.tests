import test_tabs { BoundingBox, BrowserTab, css, wait }
import ./driving {
  click_and_settle, finger_down, finger_to, link_to, mouse_down, mouse_to, open_page, open_phone,
  stage,
}
import ./places { leg, right_end, toe_span }
import ./reading { encloses, ends, hands }
import ./vector { point }

with test_tabs

test "a span can be dragged in a window that's very wide" {
  set_time_limit(120s)
  tab = open_page()
  tab.resize(2560, 640)
  mouse_down(tab, toe_span)
  mouse_to(tab, toe_span + point(0, 28))
  wait(200ms)
  expect hands(tab) == 1
}

test "the shoe and what the foot says fit on a screen that's turned upright" {
  set_time_limit(120s)
  tab = open_page()
  tab.resize(1080, 1800)
  expect tab.bounding_box(css(".sole")).width < tab.bounding_box(css(".floor")).width
  expect not tab.overflows_horizontally(css(".remark"))
}

test "in a window of any shape, all of the shoe shows and a pointer finds what's under it" {
  set_time_limit(240s)
  tab = open_page()
  width = each(320, 890, 900, 1400, 3800)
  for height in [400, 900, 2100] {
    tab.resize(width, height)
    floor = tab.bounding_box(css(".floor"))
    for part in tab.bounding_boxes(css(".sole, .aglet, .remark, .advice")) {
      expect encloses(floor, part)
    }

    // The tally is level with the picture, so that they're seen together, and covers no caption.
    tally = tab.bounding_box(css(".tally"))
    expect floor.y <= tally.y and tally.y + tally.height <= floor.y + floor.height
    for other in tab.bounding_boxes(css(".remark, .advice, .peek")) {
      expect not tally.overlaps(other)
    }

    expect not tab.overflows_horizontally(css(".remark, .advice"))
    for (place, name) in [(toe_span, "span R6 to L6"), (right_end, "end at L1")] {
      mouse_to(tab, place)
      expect tab.attribute(css(".picked"), "aria-label") == "Tug the {name}"
    }
  }
}

// Slides a finger straight up the window from a height in it. It goes in short strokes, since on a
// busy machine Chromium can scroll a long one much less far than the finger went.
fn swipe_up(tab: BrowserTab, from: F64, by: F64) {
  page = css("main")
  tab.finger_down(page, 200.0, from - tab.bounding_box(page).y)
  for share in [0.25, 0.5, 0.75, 1.0] {
    tab.finger_move(page, 200.0, from - by * share - tab.bounding_box(page).y)
  }

  tab.finger_up()
  wait(500ms)
}

test "on a phone that's on its side, a swipe below the shoe brings the buttons back" {
  set_time_limit(120s)
  (width, height) = each((800, 280), (568, 260))
  tab = open_phone(width, height)
  screen = BoundingBox { x: 0.0, y: 0.0, width: F64(width), height: F64(height) }
  tab.tap("Army")
  wait(1s)
  floor = tab.bounding_box(css(".floor"))
  expect encloses(screen, tab.bounding_box(css(".sole")))
  expect floor.y + floor.height <= screen.height - 44.0

  // Dragging an end or the leg scrolls nothing.
  for (start, holding) in [(right_end, 1), (leg, 0)] {
    finger_down(tab, start)
    finger_to(tab, start + point(20, 200))
    wait(1s)
    expect hands(tab) == holding and tab.bounding_box(css(".floor")) == floor
    tab.finger_up()
  }

  expect ends(tab).0 > ends(tab).1 + 20
  swipe_up(tab, screen.height - 22.0, 200.0)
  for button in ["Pull both ends", "Bow", "Undo"] {
    expect encloses(screen, tab.bounding_box(button))
  }
}

// A swipe on the picture doesn't scroll, so there has to be somewhere else to swipe.
test "in any window from 260 px high, the picture leaves 44 px of its height" {
  set_time_limit(240s)
  tab = open_page()
  for width in [320, 568, 895, 896, 1000, 1200, 2560] {
    for height in [260, 300, 331, 400, 455, 456, 576, 900] {
      tab.resize(width, height)
      expect tab.bounding_box(stage()).height <= F64(height - 44)
    }
  }
}

test "on an upright phone, the tally is on the first screen with the shoe" {
  set_time_limit(120s)
  tab = open_page()
  tab.resize(390, 800)
  screen = BoundingBox { x: 0.0, y: 0.0, width: 390.0, height: 800.0 }
  expect tab.texts(css(".tally")) == ["0 of 6 rows snug"]
  expect encloses(screen, tab.bounding_box(css(".sole")))
  expect encloses(screen, tab.bounding_box(css(".tally")))
}

test "on an upright phone, both ends of a tight Straight bar are on the first screen" {
  set_time_limit(120s)
  tab = open_page(link_to(:straight_bar))
  tab.resize(390, 800)
  for _ in 0..2 { click_and_settle(tab, "Pull both ends") }
  screen = BoundingBox { x: 0.0, y: 0.0, width: 390.0, height: 800.0 }
  parts = tab.bounding_boxes(css("[data-strand='0'], [data-strand='12'], .sole, .tally, h1"))
  expect parts.size == 5 and parts.all(part => encloses(screen, part))
  expect encloses(screen, tab.bounding_box("Let out a little"))
}

// drape.tests takes this width as given.
test "a window of any shape shows about 162 mm of floor to each side of the shoe" {
  set_time_limit(120s)
  tab = open_page()
  for (width, height) in [(320, 640), (390, 800), (430, 930), (900, 2100)] {
    tab.resize(width, height)
    picture = tab.bounding_box(stage())
    expect picture.width / 2.0 * 340.0 / picture.height > 161.8
  }
}

test "each of two long ends on one side has its own aglet in sight" {
  set_time_limit(120s)
  tab = open_page("/?lacing=L6-R6-L5")
  for (width, height) in [(1280, 800), (390, 800)] {
    tab.resize(width, height)
    aglets = tab.bounding_boxes(css(".aglet"))
    expect aglets.size == 2 and not aglets[0].overlaps(aglets[1])
    for aglet in aglets {
      expect encloses(tab.bounding_box(css(".floor")), aglet)
      expect tab.bounding_boxes(css(".tally, .advice")).all(words => not words.overlaps(aglet))
    }
  }
}
