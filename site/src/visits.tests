// Steps that the page tests share.
import test_tabs { BrowserTab, TestColor, becomes_true, css, open_blank_tab }
import ./point { Point }

pub fn visit() -> BrowserTab {
  tab = open_blank_tab()
  tab.resize(1440, 900)
  tab.visit("/")
  tab.set_frame_rate(4)
  tab
}

pub fn caption(tab: BrowserTab) -> Text { tab.texts(css(".caption")).join("") }

pub fn rates(tab: BrowserTab) -> List<Text> { tab.texts(css(".rate")) }

// Plays on until the caption has these words in it, and pauses there.
pub fn watch_until(tab: BrowserTab, words: Str) {
  tab.click("5x")
  expect becomes_true(90s, () => caption(tab).contains(words))
  tab.click("Pause")
}

// The color of the village's canvas, at a point of the plan.
pub fn ink_at(tab: BrowserTab, x: F64, y: F64) -> TestColor {
  scale = tab.bounding_box(css("#village")).width / 1200.0
  tab.color_at(css("#village"), x * scale, y * scale)
}

// Whether the orange jaw and the teal one are both inked this many degrees from shut, give or take
// two. Each is looked for in two places, since an arrow may be passing over one of them.
pub fn has_jaws_at(gape: F64, ink: fn(Point) -> TestColor) -> Bool {
  reaches = [170.0, 195.0]
  left = reaches.map(reach => ink(Point(484, 552).stepped((-60.0 - gape).to_radians(), reach)))
  right = reaches.map(reach => ink(Point(716, 552).stepped((-120.0 + gape).to_radians(), reach)))
  left.any(color => color.r > color.b + 120) and right.any(color => color.g > color.r + 80)
}
