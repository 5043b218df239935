import test_tabs { css, wait }
import ./driving { open_page }
import ./reading { hands, hue, locks, order, slack_hue }

with test_tabs

test "a pattern laces the shoe its way, and loosely" {
  tab = open_page()
  expect order(tab) == "L1 R2 L3 R4 L5 R6 L6 R5 L4 R3 L2 R1"
  tab.click("Pull both ends")
  wait(1s)
  tab.click("Army")
  expect order(tab) == "L1 R2 R3 L4 L5 R6 L6 R5 R4 L3 L2 R1"
  expect tab.texts(css(".patterns [aria-pressed=true]")) == ["Army"]
  wait(1s)
  expect hue(tab, 0) == slack_hue and hands(tab) == 0
}

test "eyelets are threaded in the order that they're clicked, from either end" {
  tab = open_page()
  tab.click("Thread your own")
  expect order(tab) == "" and tab.is_disabled("Back one") and tab.count(css(".empty-eyelet")) == 12
  for name in ["R6", "L1", "L4"] { tab.click("Thread {name}") }
  expect order(tab) == "R6 L1 L4" and not tab.is_visible("Thread L1")
  tab.click("Other end")
  tab.press_in("Thread R2", "enter")
  expect order(tab) == "L4 L1 R6 R2"
  tab.click("Back one")
  expect order(tab) == "L4 L1 R6" and tab.is_visible("Thread R2")
  expect tab.count(css(".patterns [aria-pressed=true]")) == 0
}

test "the last eyelet brings the half knot, and taking it out undoes that" {
  tab = open_page()
  tab.click("Back one")
  expect tab.count(css(".knot")) == 0
  tab.click("Thread R1")
  expect tab.count(css(".knot")) == 1
    and tab.texts(css(".patterns [aria-pressed=true]")) == ["Criss-cross"]
}

test "pulling and wiggling leave the order as it was" {
  tab = open_page()
  tab.click("Lattice")
  for action in ["Pull both ends", "Wiggle the foot", "Pull both ends"] {
    tab.click(action)
    wait(2s)
    expect order(tab) == "L1 R4 R5 L2 L3 R6 L6 R3 R2 L5 L4 R1"
  }
}

test "rethreading, loosening and reloading clear the locks" {
  tab = open_page("/?lacing=L1-R1-L2&fit=easy_ankle")
  for button in ["Army", "Back one", "Thread R6", "Other end", "Loosen it all"] {
    tab.click("Lock row 1")
    expect tab.count(css(".lock")) > 0
    tab.click(button)
    expect locks(tab) == "" and tab.count(css(".lock")) == 0
    for _ in 0..2 { tab.click("Undo") }
  }

  tab.click("Lock row 1")
  tab.reload()
  expect locks(tab) == "" and tab.attribute("Easy ankle", "aria-pressed") == "true"
}
