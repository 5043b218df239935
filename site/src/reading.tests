// How the page tests read figures and words back from the page.
import colors { Color }
import test_tabs { BoundingBox, BrowserTab, css }

// The color of the part of a strand that's under tension.
pub fn color(tab: BrowserTab, strand: Int) -> Color {
  text = tab.attribute(css("[data-strand='{strand}'] .yarn:nth-last-of-type(2)"), "stroke") else ""
  colors.parse(text) else panic("{text} isn't a color")
}

// A slack strand's hue is 205, which comes to this once its channels are rounded.
pub const slack_hue = 204.375

// A tighter strand has a lower hue, and the reddest go below 0.
pub fn hue(tab: BrowserTab, strand: Int) -> F64 {
  shown = color(tab, strand)
  (red, green, blue) = (F64(shown.red()), F64(shown.green()), F64(shown.blue()))
  most = max(red, max(green, blue))
  spread = most - min(red, min(green, blue))
  if most == red { return 60.0 * (green - blue) / spread }
  if most == green { return 120.0 + 60.0 * (blue - red) / spread }
  240.0 + 60.0 * (red - green) / spread
}

pub fn order(tab: BrowserTab) -> Text { tab.texts(css(".order li")).join(" ") }

pub fn lengths(tab: BrowserTab) -> List<Int> {
  tab.texts(css(".ribbon .length"))
    .map(text => text.to_int() else panic("{text} isn't a whole number"))
}

// The lengths of the first loose end and the last.
pub fn ends(tab: BrowserTab) -> (Int, Int) {
  shown = lengths(tab)
  (shown[0], shown[shown.size - 1])
}

pub fn ends_are_about(tab: BrowserTab, first: Int, last: Int) -> Bool {
  shown = ends(tab)
  (shown.0 - first).abs() <= 3 and (shown.1 - last).abs() <= 3
}

// How many hands have hold of the lace.
pub fn hands(tab: BrowserTab) -> Int { tab.count(css(".fingertip")) }

pub fn messages(tab: BrowserTab) -> List<Text> {
  tab.texts(css(".toast")).map(text => text.replace("×", "").trim())
}

pub fn advice(tab: BrowserTab) -> Text { tab.texts(css(".advice")).join("") }

pub fn gauges(tab: BrowserTab) -> Text {
  tab.texts(css(".gauge .number")).join(" ").replace(" N", "")
}

pub fn tally(tab: BrowserTab) -> Text { tab.texts(css(".tally")).join("") }

// The names of the locked eyelets, in the order of the threading.
pub fn locks(tab: BrowserTab) -> Text { tab.texts(css(".order [aria-pressed=true]")).join(" ") }

pub fn locked_in(tab: BrowserTab) -> Text { tab.texts(css(".locked-in")).join("") }

pub fn squeezes(tab: BrowserTab) -> List<Int> {
  gauges(tab).split(' ').list().map(text => text.to_int() else panic("{text} isn't a whole number"))
}

pub fn gauges_are_about(tab: BrowserTab, wanted: [Int]) -> Bool {
  shown = squeezes(tab)
  for row, squeeze in wanted {
    if (shown[row] - squeeze).abs() > 2 { return false }
  }

  true
}

pub fn encloses(outer: BoundingBox, inner: BoundingBox) -> Bool {
  outer.x <= inner.x
    and outer.y <= inner.y
    and inner.x + inner.width <= outer.x + outer.width
    and inner.y + inner.height <= outer.y + outer.height
}
