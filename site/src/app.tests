import test_tabs { BrowserTab, css, open_tab, wait }

with test_tabs

fn puckering(tab: BrowserTab, eyelet: Str) -> F64 {
  opacity =
    tab.attribute(css(".puckers[data-eyelet={eyelet}]"), "opacity") else panic("it has no opacity")
  opacity.to_float() else panic("its opacity isn't a number")
}

test "the leather puckers at the top when the ends are pulled, and not at the toe" {
  tab = open_tab("/")
  expect puckering(tab, "L1") == 0.0
  tab.click("Pull both ends")
  wait(2s)
  expect puckering(tab, "L1") > 0.5 and puckering(tab, "L6") == 0.0
}
