import test_tabs { css, role }
import ./driving { open_page }
import ./reading { order }

with test_tabs

test "a lacing of one's own outlasts a reload, and so does a bare shoe" {
  tab = open_page()
  expect tab.address() == "/"
  tab.click("Thread your own")
  tab.reload()
  expect order(tab) == ""
  for name in ["R6", "L1"] { tab.click("Thread {name}") }
  tab.click("High instep")
  tab.reload()
  expect order(tab) == "R6 L1" and tab.attribute("High instep", "aria-pressed") == "true"
}

test "the link names the lacing and the foot, as they are after an Undo" {
  tab = open_page("/?lacing=L2-R5-R1&foot=wide_toes")
  tab.click("Back one")
  tab.click("Back one")
  tab.click("Undo")
  tab.click("Copy link")
  expect tab.copied() is some(link)
    and link.starts_with("http")
    and link.ends_with("/?lacing=L2-R5&foot=wide_toes")
  expect tab.is_visible("Copied a link to this lacing.")
}

test "the fit outlasts a reload and a new lacing, and an unknown one means Even" {
  tab = open_page(each("/?lacing=L1-R1&foot=everyday", "/?lacing=L1-R1&fit=loose"))
  expect tab.attribute("Even", "aria-pressed") == "true"
  tab.click("Easy ankle")
  tab.click("Back one")
  expect tab.address() == "/?lacing=L1&foot=everyday&fit=easy_ankle"
  tab.reload()
  expect tab.attribute("Easy ankle", "aria-pressed") == "true"
  tab.click("Even")
  expect tab.address() == "/?lacing=L1&foot=everyday"
}

test "a damaged link opens the usual shoe" {
  tab = open_page(each("/?lacing=L1-L1&foot=hoof", "/?lacing=L9"))
  expect tab.attribute(role(:button, "Criss-cross"), "aria-pressed") == "true"
  expect tab.attribute("Everyday", "aria-pressed") == "true"
}

test "a lacing outlasts a reload after Back has gone to an older address" {
  tab = open_page("/?lacing=L1")
  tab.visit("/?lacing=L1#lacing")
  tab.click("Thread R4")
  tab.back()
  expect order(tab) == "L1 R4"
  tab.reload()
  expect order(tab) == "L1 R4"
}

type Step = unthread | change_foot | change_fit | undo | jump | jump_back

test "whatever moves the shoe or the address, the link opens the shoe that's on the screen" (
  steps: [Step; 8],
) {
  set_time_limit(240s)
  tab = open_page()
  var jumps = 0
  for at, step in steps {
    match step {
      :unthread => tab.click("Back one")
      :change_foot => tab.click(if at % 2 == 0 { "Wide toes" } else { "High instep" })
      :change_fit => tab.click(if at % 2 == 0 { "Firm ankle" } else { "Even" })
      :undo => tab.press("ctrl+z")
      :jump => {
        tab.visit("{tab.address().cut('#').0}#part{at}")
        jumps += 1
      }
      :jump_back => if jumps > 0 {
        tab.back()
        jumps -= 1
      }
    }
  }

  tab.click("Copy link")
  expect tab.copied() is some(link) and link.ends_with(tab.address())
  lacing_and_foot = css(".order li, .settings [aria-pressed=true]")
  expect open_page(tab.address()).texts(lacing_and_foot) == tab.texts(lacing_and_foot)
}
