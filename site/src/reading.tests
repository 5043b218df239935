// How the page tests read figures back from the page.
import test_tabs { BrowserTab, css, open_tab }

// The shoe moves just the same at ten frames a second, and the tests are much quicker.
pub fn open_page(address: Str = "/") -> BrowserTab {
  tab = open_tab(address)
  tab.set_frame_rate(10)
  tab
}

pub fn stage() -> Text { css("#stage") }

// The hue of the part of a strand that's under tension.
pub fn hue(tab: BrowserTab, strand: Int) -> F64 {
  color = tab.attribute(css("[data-strand='{strand}'] .yarn:nth-last-of-type(2)"), "stroke") else ""
  (color.strip_prefix("hsl(") else "").cut(' ').0.to_float() else panic("{color} isn't a color")
}

pub fn order(tab: BrowserTab) -> Text { tab.texts(css(".order li")).join(" ") }
