import test_tabs { css }
import ./reading { click_and_settle, gauges, open_page, open_snug, tally }

with test_tabs

test "a fit moves no lace, and the gauges, the tally and the foot follow it" {
  set_time_limit(120s)
  tab = open_snug()
  expect tab.attribute("Even", "aria-pressed") == "true" and tally(tab) == "6 of 6 rows snug"
  tab.click("See inside")
  lengths = tab.texts(css(".length"))
  click_and_settle(tab, "Firm ankle")
  expect tab.texts(css(".length")) == lengths and gauges(tab) == "23 19 15 14 16 19"
  expect tab.texts(css(".gauge .word")) == ["loose", "loose", "snug", "snug", "snug", "snug"]
  expect tally(tab) == "4 of 6 rows snug" and tab.count(css(".pressure.feels-loose")) == 2
  expect tab.texts(css(".remark")) == ["Better, but it's loose at the top."]
  tab.click("Easy ankle")
  expect tab.texts(css(".remark")) == ["Ow! It pinches at the top."]
  tab.click("Undo")
  expect tab.attribute("Firm ankle", "aria-pressed") == "true"
}

test "each green band spans its row's limits, on a gauge of 50 N" {
  set_time_limit(120s)
  tab = open_page("/?fit=firm_ankle")
  track = tab.bounding_boxes(css(".track"))[0]
  limits = tab.bounding_boxes(css(".snug-band")).map(band => {
    newtons = [band.x, band.x + band.width].map(x => (50.0 * (x - track.x) / track.width).round())
    "{newtons[0]}-{newtons[1]}"
  })

  expect limits == ["26-50", "26-50", "8-40", "8-40", "8-20", "8-20"]
}
