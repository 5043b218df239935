// How the page tests read figures back from the page.
import test_tabs { BrowserTab, css, open_blank_tab, open_tab, role, wait }

// The shoe moves just the same at ten frames a second, and the tests are much quicker.
pub fn open_page(address: Str = "/") -> BrowserTab {
  tab = open_tab(address)
  tab.set_frame_rate(10)
  tab
}

// The page on a touch screen of this size.
pub fn open_phone(width: Int, height: Int, address: Str = "/") -> BrowserTab {
  tab = open_blank_tab()
  tab.add_touch_screen()
  tab.visit(address)
  tab.set_frame_rate(10)
  tab.resize(width, height)
  tab
}

pub fn stage() -> Text { css("#stage") }

// The hue of the part of a strand that's under tension.
pub fn hue(tab: BrowserTab, strand: Int) -> F64 {
  color = tab.attribute(css("[data-strand='{strand}'] .yarn:nth-last-of-type(2)"), "stroke") else ""
  (color.strip_prefix("hsl(") else "").cut(' ').0.to_float() else panic("{color} isn't a color")
}

pub fn order(tab: BrowserTab) -> Text { tab.texts(css(".order li")).join(" ") }

pub fn lengths(tab: BrowserTab) -> List<Int> {
  tab.texts(css(".ribbon .length"))
    .map(text => text.to_int() else panic("{text} isn't a whole number"))
}

// The foot's remark is read out once the shoe has settled.
pub fn wait_until_settled(tab: BrowserTab) {
  for _ in 0..15 {
    wait(1s)
    if tab.texts(role(:status)).any(text => not text.is_empty()) { return }
  }

  panic("the shoe didn't settle in 15 seconds")
}

pub fn click_and_settle(tab: BrowserTab, button: Str) {
  tab.click(button)
  wait_until_settled(tab)
}

pub fn advice(tab: BrowserTab) -> Text { tab.texts(css(".advice")).join("") }

pub fn gauges(tab: BrowserTab) -> Text {
  tab.texts(css(".gauge .number")).join(" ").replace(" N", "")
}

pub fn tally(tab: BrowserTab) -> Text { tab.texts(css(".tally")).join("") }

// The ticket's "snug shoe".
pub fn open_snug() -> BrowserTab {
  tab = open_page()
  for key in ["p", "p", "w", "p", "w"] {
    tab.press(key)
    wait_until_settled(tab)
  }

  expect gauges(tab) == "23 19 15 14 16 19"
  tab
}

// The names of the locked eyelets, in the order of the threading.
pub fn locks(tab: BrowserTab) -> Text { tab.texts(css(".order [aria-pressed=true]")).join(" ") }

pub fn locked_in(tab: BrowserTab) -> Text { tab.texts(css(".locked-in")).join("") }

pub fn squeezes(tab: BrowserTab) -> List<Int> {
  gauges(tab).split(' ').list().map(text => text.to_int() else panic("{text} isn't a whole number"))
}

pub fn gauges_are_about(tab: BrowserTab, wanted: [Int]) -> Bool {
  shown = squeezes(tab)
  for row, squeeze in wanted {
    if (shown[row] - squeeze).abs() > 2 { return false }
  }

  true
}
