import test_tabs { BrowserTab, css, role, wait }
import ./driving { open_page }
import ./helpers { tightened }
import ./reading { hue, slack_hue }

with test_tabs

fn puckering(tab: BrowserTab, eyelet: Str) -> F64 {
  opacity = tab.attribute(css(".puckers[data-eyelet={eyelet}]"), "stroke-opacity")
    else panic("it has no opacity")
  opacity.to_float() else panic("its opacity isn't a number")
}

test "the leather puckers at the top when the ends are pulled, and not at the toe" {
  tab = open_page()
  expect puckering(tab, "L1") == 0.0
  tab.click("Pull both ends")
  wait(2s)
  expect puckering(tab, "L1") > 0.5 and puckering(tab, "L6") == 0.0
}

test "the colors show the tension dying away from the top to the toe" {
  tab = open_page()
  for strand in 0..13 { expect hue(tab, strand) == slack_hue }
  tab.click("Pull both ends")
  wait(3s)
  expect hue(tab, 0) < hue(tab, 1) < hue(tab, 2) < hue(tab, 6)
  expect hue(tab, 0) < 135.0 and hue(tab, 12) < 135.0 and hue(tab, 6) == slack_hue
}

test "pulling pinches the top, wiggling evens it out, and a bow finishes the job" {
  set_time_limit(120s)
  tab = open_page()
  expect tab.is_visible("I'm swimming in here.") and tab.is_visible("0 of 6 rows snug")
  for _ in 0..2 {
    tab.click("Pull both ends")
    wait(5s)
  }

  expect tab.texts(css(".gauge .word")) == ["pinching", "snug", "snug", "loose", "loose", "loose"]
  expect tab.is_visible("2 of 6 rows snug") and tab.count(css(".happy")) == 0
  expect tab.texts(css(".feels-pinching .word")) == ["pinching"]
  expect tab.texts(css(".remark")) == ["It pinches at the top, and it's loose at the toe."]

  tab.click("Pull both ends")
  wait(2s)
  tab.click("Wiggle the foot")
  wait(1s)
  expect tab.is_visible("Wiggle, wiggle…") and tab.texts(role(:status)).all(text => text.is_empty())
  wait(7s)
  expect tab.texts(role(:status))
    == ["Ahh. That's just right. Every row is snug. Finish it with a bow."]
  tab.click("Bow")
  expect tab.is_visible("Perfect. Let's go for a walk!") and tab.is_visible("6 of 6 rows snug")
  expect tab.count(css(".remark.happy")) == 1
}

test "the gauges read the same as a shoe that's pulled off the page" {
  set_time_limit(120s)
  tab = open_page()
  tab.click("Pull both ends")
  wait(8s)
  shoe = tightened(1)
  for row, text in tab.texts(css(".gauge .number")) {
    expect text == "{shoe.squeeze(row).to_fixed(0)} N"
  }

  expect tab.attribute(css(".gauge:first-child .fill"), "style")
    == "width: {2.0 * shoe.squeeze(0).round()}%;"
}

test "untying lets the top go, and a bare shoe can't be pulled or tied" {
  tab = open_page()
  tab.click("Pull both ends")
  wait(3s)
  tab.click("Untied")
  wait(5s)
  expect tab.is_visible("0 of 6 rows snug") and tab.count(css(".knot")) == 0
  expect tab.is_enabled("Bow")
  tab.click("Thread your own")
  expect tab.is_disabled("Bow")
    and tab.is_disabled("Half knot")
    and tab.is_disabled("Pull both ends")
}

test "the foot keeps its shape when the lacing changes" {
  tab = open_page()
  tab.click("Wide toes")
  tab.click("Army")
  wait(2s)
  expect tab.attribute("Wide toes", "aria-pressed") == "true"
  squeezes = tab.texts(css(".gauge .number"))
  expect squeezes[0] == "0 N" and squeezes[5] != "0 N"
}

test "the foot can be seen inside, marked where it's squeezed" {
  tab = open_page()
  expect tab.count(css(".bare-foot")) == 0
  tab.click("See inside")
  expect tab.count(css(".toe")) == 5 and tab.count(css(".pressure.feels-loose")) == 6
  tab.click("Pull both ends")
  wait(2s)
  expect tab.texts(css(".gauge .word"))[..3] == ["snug", "snug", "loose"]
  expect tab.count(css(".pressure.feels-snug")) == 2
    and tab.count(css(".pressure.feels-loose")) == 4
}

test "the toes blush when the last row pinches, and not when only the top does" {
  set_time_limit(120s)
  tab = open_page()
  tab.click("See inside")
  for _ in 0..2 {
    tab.click("Pull both ends")
    wait(2s)
  }

  expect tab.texts(css(".gauge .word"))[0] == "pinching" and tab.count(css(".toe.pinched")) == 0
  tab.click("Wide toes")
  for _ in 0..2 {
    tab.click("Pull both ends")
    tab.click("Wiggle the foot")
    wait(5s)
  }

  expect tab.texts(css(".gauge .word"))[5] == "pinching" and tab.count(css(".toe.pinched")) == 5
}

test "the page fits a phone, with the shoe and its main buttons on the first screen" {
  set_time_limit(120s)
  tab = open_page()
  tab.resize(360, 740)
  tab.focus("Tug the span L1 to R2")
  expect not tab.overflows_horizontally(css("html"))
  (floor, pull) = (tab.bounding_box(css(".floor")), tab.bounding_box("Pull both ends"))
  expect floor.width == 360.0 and pull.y + pull.height - floor.y < 600.0

  tab.click("Thread your own")
  wait(1s)
  expect tab.bounding_box(css(".floor")).y > -1.0
}

test "random presses break nothing" {
  set_time_limit(240s)
  open_page().run_random_steps(40)
}
