import test_tabs { BrowserTab, css, wait }
import ./driving { click_and_settle, open_page }
import ./helpers { pull_and_settle, tightened }
import ./reading { color, ends, lengths }

with test_tabs

test "a new lacing's lengths, worked out by hand" {
  // L1 and R1 are 72 mm apart, and R1 and R2 are 23.01 mm. Each span gets 4 mm of slack, so the
  // eyelets are 548.49, 624.49 and 651.50 mm along the lace.
  tab = open_page()
  tab.click("Thread your own")
  expect tab.texts(css(".sum")) == ["1200 mm, not yet threaded"]
  for name in ["L1", "R1", "R2"] { tab.click("Thread {name}") }
  expect lengths(tab) == [548, 76, 28, 548]
  expect tab.texts(css(".sum")) == ["end 548 + spans 104 + end 548 = 1200 mm"]
  expect tab.texts(css(".ribbon .eyelet")) == ["L1", "R1", "R2"]
}

test "the lengths on show add up all through a pull and a wiggle" {
  set_time_limit(120s)
  tab = open_page()
  first_end = ends(tab).0
  tab.click("Pull both ends")
  tab.click("Tug the span R6 to L6")
  tab.click("Wiggle the foot")
  for _ in 0..15 {
    wait(100ms)
    shown = lengths(tab)
    expect shown.size == 13 and shown.sum() == 1200
    expect tab.texts(css(".sum"))
      == ["end {shown[0]} + spans {shown[1..12].sum()} + end {shown[12]} = 1200 mm"]
  }

  expect ends(tab).0 > first_end + 20
}

test "the keyboard can tug a strand" {
  tab = open_page()
  before = lengths(tab)
  tab.press_in("Tug the span R2 to L3", "enter")
  wait(2s)
  after = lengths(tab)
  expect after[2] > before[2] + 20 and after[1] < before[1] and after[3] < before[3]
}

test "a strand's figures, worked out by hand" {
  // R2 is at (35.2, 129), between L1 at (-36, 106) and L3 at (-34.4, 152). The two spans are 17.9°
  // and 18.3° off the level, so the lace turns 144°, and is pinched by 0.4 + 144 × 0.006 N.
  tab = open_page()
  tab.focus("Tug the span L1 to R2")
  lines = tab.texts(css(".inspector p"))
  expect lines[0].ends_with("he span L1 to R2 is 79 mm long, and pulls 0.0 N.")
  expect lines[2] == "R2 turns it 144° and grips 1.3 N. The difference is 0.0 N, so it holds."
}

test "the eyelet of a pulled end slides, and then holds" {
  tab = open_page()
  tab.click("Tug the end at R1")
  wait(500ms)
  expect tab.texts(css(".grip b")) == ["R1", "slides"]
  wait(10s)
  expect tab.texts(css(".grip b")) == ["R1", "holds"]
}

test "the picked strand can be unthreaded" {
  tab = open_page()
  tab.focus("Tug the end at R1")
  tab.click("Back one")
  expect tab.count(css(".grip")) == 0 and tab.count(css(".invitation")) == 1
  tab.click("Thread your own")
  tab.click("Thread L3")
  expect tab.is_visible("Tug the end at L3") and tab.is_visible("Tug the other end at L3")
}

test "the tensions, colors, widths and grips are those of a shoe that's pulled off the page" {
  set_time_limit(120s)
  shoe = tightened(1)
  tab = open_page()
  tab.click("Pull both ends")
  wait(8s)
  taut = List.filled_by(13, strand => shoe.tension(strand)).filter(tension => tension >= 0.5)
  expect tab.texts(css(".force span")) == taut.map(tension => tension.to_fixed(0))

  for strand in 0..13 {
    expect color(tab, strand) == tint(shoe.tension(strand)).color()
  }

  span = "Tug the span R2 to L3"
  expect tab.attribute(span, "style") is some(style)
    and style.contains("width: {(shoe.length(2) / 12.0).round_to(2)}%")

  // That span pulls 3 N, which is hsl(192 80% 68%). A browser writes it out as rgb.
  expect tab.attribute(span, "style") is some(style) and style.contains("color: rgb(108, 213, 239)")

  // R2 is between strands 1 and 2, and the first of those is the tighter.
  tab.focus(span)
  expect tab.texts(css(".inspector p"))[0].ends_with("pulls {shoe.tension(2).to_fixed(1)} N.")
  expect tab.texts(css(".figure"))[..2] == [
    "{(F64(shoe.contest(1).friction()) / 1000.0).to_fixed(1)} N",
    "{(shoe.tension(1) - shoe.tension(2)).to_fixed(1)} N",
  ]
}

fn newtons(figure: Str) -> F64 {
  figure.cut(' ').0.to_float() else panic("{figure} isn't a force")
}

test "all through a pull, the figures at an eyelet agree with its word and its two lights" {
  set_time_limit(120s)
  tab = open_page()
  tab.click("Pull both ends")
  tab.focus("Tug the span R2 to L3")
  var words = Set<Text>()
  for _ in 0..25 {
    wait(100ms)
    (bold, figures) = (tab.texts(css(".grip b")), tab.texts(css(".figure")).map(it => newtons(it)))
    for line, name in ["R2", "L3"] {
      (word, grip, difference) = (bold[2 * line + 1], figures[2 * line], figures[2 * line + 1])
      expect bold[2 * line] == name
      expect if word == "holds" { difference <= grip } else { difference >= grip }
      expect tab.texts(css(".eyelet.sliding")).has(name) == (word == "slides")
      expect (tab.count(css(".slipping[data-eyelet={name}]")) == 1) == (word == "slides")
      words.add(word)
    }
  }

  expect words.has("holds") and words.has("slides")
}

test "an end that's drawn in as far as its aglet jams" {
  set_time_limit(120s)
  tab = open_page("/?lacing=L1")
  for _ in 0..7 {
    tab.click("Tug the end at L1")
    wait(1300ms)
  }

  expect tab.texts(css(".sum")) == ["end 1185 + spans 0 + end 15 = 1200 mm"]
  expect tab.texts(css(".grip b")) == ["L1", "jams"]
}

test "a lock is drawn on the shoe and on the straight lace, and its figures give the difference" {
  set_time_limit(120s)
  tab = open_page()
  tab.click("Lock L1")
  expect tab.texts(css(".eyelet.locked")) == ["L1"] and tab.count(css(".lock")) == 1
  expect tab.count(css(".lock[data-eyelet=L1]")) == 1
  tab.click("Pull both ends")
  wait(8s)
  expect ends(tab).0 == 187 and 240 <= ends(tab).1 <= 250

  var shoe = tightened(0)
  shoe.set_locks([shoe.lace.threading.order[0]], true)
  pull_and_settle(edit shoe)
  difference = shoe.tension(0) - shoe.tension(1)
  tab.focus("Tug the end at L1")
  expect difference > 10.0
    and tab.texts(css(".grip"))
      == ["L1 is locked, so it holds. The difference is {difference.to_fixed(1)} N."]
}

test "a force is left out on a phone only if it would run into the one before" {
  // The figures take 48 mm each, and the second's reaches 12 mm past its strand.
  expect crowded_figures([500, 24, 48, 48, 580], ["", "19", "14", "10", "30"])
    == [false, false, true, false, false]
  expect crowded_figures([500, 24, 24, 24, 628], ["35", "5", "", "14", "30"]).count(it => it) == 0
}

test "on an upright phone, no two figures on the straight lace overlap" {
  set_time_limit(240s)
  tab = open_page()
  tab.click(each("Straight bar", "Army", "Criss-cross"))
  for _ in 0..2 { click_and_settle(tab, "Pull both ends") }
  for width in [320, 390, 430, 630] {
    tab.resize(width, 800)
    figures = tab.bounding_boxes(css(".force span, .length, .eyelet span"))
    expect figures.size >= 10
    for later, figure in figures {
      expect figures[..later].all(other => not other.overlaps(figure))
    }
  }
}
