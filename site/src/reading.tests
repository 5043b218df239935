// How the page tests read figures and words back from the page.
import test_tabs { BoundingBox, BrowserTab, css }

// The hue of the part of a strand that's under tension.
pub fn hue(tab: BrowserTab, strand: Int) -> F64 {
  color = tab.attribute(css("[data-strand='{strand}'] .yarn:nth-last-of-type(2)"), "stroke") else ""
  (color.strip_prefix("hsl(") else "").cut(' ').0.to_float() else panic("{color} isn't a color")
}

pub fn order(tab: BrowserTab) -> Text { tab.texts(css(".order li")).join(" ") }

pub fn lengths(tab: BrowserTab) -> List<Int> {
  tab.texts(css(".ribbon .length"))
    .map(text => text.to_int() else panic("{text} isn't a whole number"))
}

// The lengths of the first loose end and the last.
pub fn ends(tab: BrowserTab) -> (Int, Int) {
  shown = lengths(tab)
  (shown[0], shown[shown.size - 1])
}

pub fn ends_are_about(tab: BrowserTab, first: Int, last: Int) -> Bool {
  shown = ends(tab)
  (shown.0 - first).abs() <= 3 and (shown.1 - last).abs() <= 3
}

// How many hands have hold of the lace.
pub fn hands(tab: BrowserTab) -> Int { tab.count(css(".fingertip")) }

pub fn messages(tab: BrowserTab) -> List<Text> {
  tab.texts(css(".toast")).map(text => text.replace("×", "").trim())
}

pub fn advice(tab: BrowserTab) -> Text { tab.texts(css(".advice")).join("") }

pub fn gauges(tab: BrowserTab) -> Text {
  tab.texts(css(".gauge .number")).join(" ").replace(" N", "")
}

pub fn tally(tab: BrowserTab) -> Text { tab.texts(css(".tally")).join("") }

// The names of the locked eyelets, in the order of the threading.
pub fn locks(tab: BrowserTab) -> Text { tab.texts(css(".order [aria-pressed=true]")).join(" ") }

pub fn locked_in(tab: BrowserTab) -> Text { tab.texts(css(".locked-in")).join("") }

pub fn squeezes(tab: BrowserTab) -> List<Int> {
  gauges(tab).split(' ').list().map(text => text.to_int() else panic("{text} isn't a whole number"))
}

pub fn gauges_are_about(tab: BrowserTab, wanted: [Int]) -> Bool {
  shown = squeezes(tab)
  for row, squeeze in wanted {
    if (shown[row] - squeeze).abs() > 2 { return false }
  }

  true
}

pub fn encloses(outer: BoundingBox, inner: BoundingBox) -> Bool {
  outer.x <= inner.x
    and outer.y <= inner.y
    and inner.x + inner.width <= outer.x + outer.width
    and inner.y + inner.height <= outer.y + outer.height
}
