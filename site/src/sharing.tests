import test_tabs { role }
import ./reading { open_page, order }

with test_tabs

test "a lacing of one's own outlasts a reload, and so does a bare shoe" {
  tab = open_page()
  expect tab.address() == "/"
  tab.click("Thread your own")
  tab.reload()
  expect order(tab) == ""
  for name in ["R6", "L1"] { tab.click("Thread {name}") }
  tab.click("High instep")
  tab.reload()
  expect order(tab) == "R6 L1" and tab.attribute("High instep", "aria-pressed") == "true"
}

test "the link names the lacing and the foot, as they are after an Undo" {
  tab = open_page("/?lacing=L2-R5-R1&foot=wide_toes")
  tab.click("Back one")
  tab.click("Back one")
  tab.click("Undo")
  tab.click("Copy link")
  expect tab.copied() is some(link)
    and link.starts_with("http")
    and link.ends_with("/?lacing=L2-R5&foot=wide_toes")
  expect tab.is_visible("Copied a link to this lacing.")
}

test "a damaged link opens the usual shoe" {
  tab = open_page(each("/?lacing=L1-L1&foot=hoof", "/?lacing=L9"))
  expect tab.attribute(role(:button, "Criss-cross"), "aria-pressed") == "true"
  expect tab.attribute("Everyday", "aria-pressed") == "true"
}

test "a lacing outlasts a reload after Back has gone to an older address" {
  tab = open_page("/?lacing=L1")
  tab.visit("/?lacing=L1#lacing")
  tab.click("Thread R4")
  tab.back()
  expect order(tab) == "L1 R4"
  tab.reload()
  expect order(tab) == "L1 R4"
}
