import test_tabs { css, wait }
import ./reading { open_page, stage }

with test_tabs

test "a span can be dragged in a window that's very wide" {
  set_time_limit(120s)
  tab = open_page()
  tab.resize(2560, 640)
  tab.point_at(stage(), 0.0, 232.0)
  tab.pointer_down()
  tab.point_at(stage(), 0.0, 260.0)
  wait(200ms)
  expect tab.count(css(".fingertip")) == 1
}

test "the shoe and what the foot says fit on a screen that's turned upright" {
  set_time_limit(120s)
  tab = open_page()
  tab.resize(1080, 1800)
  expect tab.bounding_box(css(".sole")).width < tab.bounding_box(css(".floor")).width
  expect not tab.overflows_horizontally(css(".remark"))
}
