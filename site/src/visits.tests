// Steps that the page tests share.
import test_tabs { BrowserTab, TestColor, becomes_true, css, open_blank_tab }
import ./point { Point }

pub fn visit() -> BrowserTab {
  tab = open_blank_tab()
  tab.resize(1440, 900)
  tab.visit("/")
  tab.set_frame_rate(4)
  tab
}

pub fn caption(tab: BrowserTab) -> Text { tab.texts(css(".caption")).join("") }

pub fn rates(tab: BrowserTab) -> List<Text> { tab.texts(css(".rate")) }

pub fn today(tab: BrowserTab) -> Text { tab.texts(css("[aria-current]")).join("") }

// Plays on until the caption has these words in it, and pauses there.
pub fn watch_until(tab: BrowserTab, words: Str) {
  tab.click("5x")
  expect becomes_true(90s, () => caption(tab).contains(words))
  tab.click("Pause")
}

// Presses Next, and lets the last scene finish.
pub fn press_next(tab: BrowserTab, times: Int = 1) {
  for _ in 0..times { tab.click("Next") }
  expect becomes_true(7s + 250ms * (times - 1), () => tab.is_visible("Play"))
}

// Clicks a day, and plays on until its dawn.
pub fn hurry_to(tab: BrowserTab, feast: Str, within: Duration = 3m) {
  tab.click(feast)
  expect becomes_true(within, () => today(tab) == feast)
}

// The screen's pixels for each unit of the plan, which is 1200 across.
pub fn plan_scale(tab: BrowserTab) -> F64 { tab.bounding_box(css("#village")).width / 1200.0 }

// The color of the village's canvas, at a point of the plan.
pub fn ink_at(tab: BrowserTab, x: F64, y: F64) -> TestColor {
  scale = plan_scale(tab)
  tab.color_at(css("#village"), x * scale, y * scale)
}

// Clicks whatever is at a point of the plan.
pub fn click_at(tab: BrowserTab, spot: Point) {
  scale = plan_scale(tab)
  tab.point_at(css(".paper"), spot.x * scale, spot.y * scale)
  tab.pointer_down()
  tab.pointer_up()
}

// Whether the orange jaw and the teal one are both inked this many degrees from shut, give or take
// two. Each is looked for in two places, since an arrow may be passing over one of them.
pub fn has_jaws_at(gape: F64, ink: fn(Point) -> TestColor) -> Bool {
  reaches = [170.0, 195.0]
  left = reaches.map(reach => ink(Point(484, 552).stepped((-60.0 - gape).to_radians(), reach)))
  right = reaches.map(reach => ink(Point(716, 552).stepped((-120.0 + gape).to_radians(), reach)))
  left.any(color => color.r > color.b + 120) and right.any(color => color.g > color.r + 80)
}
