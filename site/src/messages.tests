// The messages that "Even the ends" and "Copy link" show.
import test_tabs { BoundingBox, BrowserTab, css, wait }
import ./driving { click_and_settle, open_page, wait_until_settled }
import ./reading { encloses, ends_are_about, messages }

with test_tabs

fn expect_message_clear_of_buttons(tab: BrowserTab, latest: Str) {
  expect messages(tab).any(text => text.starts_with(latest))
  boxes = tab.bounding_boxes(css(".toast"))
  for button in tab.bounding_boxes(css("button:not(.toast *), summary, .peek")) {
    expect boxes.all(box => not box.overlaps(button))
  }
}

test "Even the ends is on the first screen, and so is its latest message" {
  set_time_limit(120s)
  tab = open_page()
  (width, height) = each((390, 800), (1280, 800))
  tab.resize(width, height)
  screen = BoundingBox { x: 0.0, y: 0.0, width: F64(width), height: F64(height) }
  for part in [css(".sole"), css(".tally"), "Let out a little", "Even the ends"] {
    expect encloses(screen, tab.bounding_box(part))
  }

  for _ in 0..3 { click_and_settle(tab, "Even the ends") }
  expect encloses(screen, tab.bounding_box(css(".toast")))
  expect_message_clear_of_buttons(tab, "The ends are even.")
}

test "after a run of messages, the latest shows, and Pull both ends can still be clicked" {
  set_time_limit(120s)
  tab = open_page()
  tab.resize(1280, 800)
  wait(1s)
  for press in 0..7 {
    tab.click(if press < 5 { "Even the ends" } else { "Copy link" })
    wait(500ms)
    expect_message_clear_of_buttons(tab, if press < 5 { "The ends are even." } else { "Copied" })
  }

  click_and_settle(tab, "Pull both ends")
  expect ends_are_about(tab, 245, 245)
}

// The toasts keep three at once, so these are all the runs that matter. The keys scroll nothing.
test "in any window, no run of messages covers a button on the first screen" {
  set_time_limit(240s)
  tab = open_page()
  (width, height) = each((320, 568), (390, 800), (800, 280), (900, 600), (1280, 800))
  tab.resize(width, height)
  wait(1s)

  // Every order of three is in the first run, and each kind also comes by itself.
  for run in ["eeececccee", "c"] {
    for letter in run.chars {
      if letter == 'e' { tab.press("e") } else { tab.fire_event("Copy link", "click") }
      wait(500ms)
      expect_message_clear_of_buttons(tab, if letter == 'e' { "The ends" } else { "Copied" })
    }

    wait(6s)
  }
}

test "dismissing the latest message shows the one before" {
  tab = open_page()
  wait_until_settled(tab)
  tab.click("Even the ends")
  wait(500ms)
  tab.click("Copy link")
  expect messages(tab) == ["Copied a link to this lacing."]
  tab.click(css(".toast:first-child button"))
  expect messages(tab) == ["The ends are even."]
}
