import test_tabs { BrowserTab, css, wait }
import ./reading { hue, open_page }

with test_tabs

fn puckering(tab: BrowserTab, eyelet: Str) -> F64 {
  opacity =
    tab.attribute(css(".puckers[data-eyelet={eyelet}]"), "opacity") else panic("it has no opacity")
  opacity.to_float() else panic("its opacity isn't a number")
}

test "the leather puckers at the top when the ends are pulled, and not at the toe" {
  tab = open_page()
  expect puckering(tab, "L1") == 0.0
  tab.click("Pull both ends")
  wait(2s)
  expect puckering(tab, "L1") > 0.5 and puckering(tab, "L6") == 0.0
}

test "the colors show the tension dying away from the top to the toe" {
  tab = open_page()
  for strand in 0..13 { expect hue(tab, strand) == 205.0 }
  tab.click("Pull both ends")
  wait(3s)
  expect hue(tab, 0) < hue(tab, 1) < hue(tab, 2) < hue(tab, 6)
  expect hue(tab, 0) < 135.0 and hue(tab, 12) < 135.0 and hue(tab, 6) == 205.0
}
