import test_tabs { css }
import ./driving { click_and_settle, open_page, open_snug }
import ./reading { advice, gauges, gauges_are_about, locked_in, locks, squeezes, tally }

with test_tabs

test "a fit moves no lace, and the gauges, the tally and the foot follow it" {
  set_time_limit(120s)
  tab = open_snug()
  expect tab.attribute("Even", "aria-pressed") == "true" and tally(tab) == "6 of 6 rows snug"
  tab.click("See inside")
  lengths = tab.texts(css(".length"))
  click_and_settle(tab, "Firm ankle")
  expect tab.texts(css(".length")) == lengths and gauges(tab) == "23 19 15 14 16 19"
  expect tab.texts(css(".gauge .word")) == ["loose", "loose", "snug", "snug", "snug", "snug"]
  expect tally(tab) == "4 of 6 rows snug" and tab.count(css(".pressure.feels-loose")) == 2
  expect tab.texts(css(".remark")) == ["Better, but it's loose at the top."]
  expect advice(tab) == "The toe is snug. Lock row 4 to keep it so."
  tab.click("Easy ankle")
  expect tab.texts(css(".remark")) == ["Ow! It pinches at the top."]
  tab.click("Undo")
  expect tab.attribute("Firm ankle", "aria-pressed") == "true"
}

test "each green band spans its row's limits, on a gauge of 50 N" {
  set_time_limit(120s)
  tab = open_page("/?fit=firm_ankle")
  track = tab.bounding_boxes(css(".track"))[0]
  limits = tab.bounding_boxes(css(".snug-band")).map(band => {
    newtons = [band.x, band.x + band.width].map(x => (50.0 * (x - track.x) / track.width).round())
    "{newtons[0]}-{newtons[1]}"
  })

  expect limits == ["26-50", "26-50", "8-40", "8-40", "8-20", "8-20"]
}

test "with row 4 locked, a firm ankle outlasts wiggles, and without it the toe pinches" {
  set_time_limit(240s)
  tab = open_snug()
  for button in ["Firm ankle", "Lock row 4"] { click_and_settle(tab, button) }
  expect locks(tab) == "R4 L4" and locked_in(tab) == "233 mm locked in"
  for button in ["Pull both ends", "Wiggle the foot"] { click_and_settle(tab, button) }
  expect gauges_are_about(tab, [38, 33, 31, 25, 17, 15]) and tally(tab) == "6 of 6 rows snug"
  for _ in 0..3 {
    click_and_settle(tab, "Wiggle the foot")
    expect tally(tab) == "6 of 6 rows snug" and locked_in(tab) == "233 mm locked in"
  }

  for button in ["Lock row 4", "Wiggle the foot"] { click_and_settle(tab, button) }
  expect tab.texts(css(".gauge .word"))[5] == "pinching" and locked_in(tab) == ""
  expect (squeezes(tab)[5] - 27).abs() <= 2
  for _ in 0..2 { click_and_settle(tab, "Undo") }
  expect locks(tab) == "R4 L4" and tally(tab) == "6 of 6 rows snug"
}

test "what's locked in stays tight when the shoe is untied" {
  set_time_limit(240s)
  tab = open_snug()
  for button in ["Lock row 4", "Untied", "Wiggle the foot", "Wiggle the foot"] {
    click_and_settle(tab, button)
  }

  rows = squeezes(tab)
  expect rows[..2] == [0, 0] and (rows[4] - 17).abs() <= 2 and (rows[5] - 20).abs() <= 2
  expect locked_in(tab) == "233 mm locked in" and tab.is_disabled("Let out a little")
}

test "a padlock locks its row's threaded eyelets, unless they're all locked" {
  tab = open_page("/?lacing=L1-R1-L2")
  expect tab.is_disabled("Lock row 3") and tab.attribute("Lock row 3", "aria-pressed") == "false"
  tab.click("Lock R1")
  expect locks(tab) == "R1" and locked_in(tab) == ""
  expect tab.attribute("Lock row 1", "aria-pressed") == "mixed"
  tab.click("Lock row 1")
  expect locks(tab) == "L1 R1" and locked_in(tab) == "76 mm locked in"
  tab.click("Lock row 2")
  expect locks(tab) == "L1 R1 L2" and tab.attribute("Lock row 2", "aria-pressed") == "true"
  tab.click("Lock row 1")
  expect locks(tab) == "L2"
  tab.click("Lock L2")
  expect locks(tab) == ""
}
