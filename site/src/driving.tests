// How the page tests open the page and work it.
import test_tabs { BrowserTab, css, open_blank_tab, open_tab, role, wait }
import ./patterns { Pattern }
import ./reading { gauges }
import ./vector { Vector }

pub fn link_to(pattern: Pattern) -> Text { "/?lacing={pattern.spelling}" }

// The shoe moves just the same at ten frames a second, and the tests are much quicker.
pub fn open_page(address: Str = "/") -> BrowserTab {
  tab = open_tab(address)
  tab.set_frame_rate(10)
  tab
}

// The page on a touch screen of this size.
pub fn open_phone(width: Int, height: Int, address: Str = "/") -> BrowserTab {
  tab = open_blank_tab()
  tab.add_touch_screen()
  tab.visit(address)
  tab.set_frame_rate(10)
  tab.resize(width, height)
  tab
}

// The page, with its first shoe pulled and wiggled until every row is snug.
pub fn open_snug() -> BrowserTab {
  tab = open_page()
  for key in ["p", "p", "w", "p", "w"] { press_and_settle(tab, key) }
  expect gauges(tab) == "23 19 15 14 16 19"
  tab
}

// The foot's remark is read out once the shoe has settled.
pub fn wait_until_settled(tab: BrowserTab) {
  for _ in 0..15 {
    wait(1s)
    if tab.texts(role(:status)).any(text => not text.is_empty()) { return }
  }

  panic("the shoe didn't settle in 15 seconds")
}

pub fn click_and_settle(tab: BrowserTab, button: Str) {
  tab.click(button)
  wait_until_settled(tab)
}

pub fn press_and_settle(tab: BrowserTab, key: Str) {
  tab.press(key)
  wait_until_settled(tab)
}

pub fn stage() -> Text { css("#stage") }

// These work the mouse or a finger at a place in the picture. places.tests names some.
pub fn mouse_to(tab: BrowserTab, place: Vector) { tab.point_at(stage(), place.x, place.y) }

pub fn mouse_down(tab: BrowserTab, place: Vector) {
  mouse_to(tab, place)
  tab.pointer_down()
}

pub fn finger_down(tab: BrowserTab, place: Vector, finger: Int = 1) {
  tab.finger_down(stage(), place.x, place.y, finger: finger)
}

pub fn finger_to(tab: BrowserTab, place: Vector, finger: Int = 1) {
  tab.finger_move(stage(), place.x, place.y, finger: finger)
}
