import test_tabs { BrowserTab, css, wait }
import ../visits { caption, ink_at, visit, watch_until }

with test_tabs

test "the spring sky is blue, and the grass is green" {
  tab = visit()
  wait(1s)
  (sky, grass) = (ink_at(tab, 500, 8), ink_at(tab, 60, 370))
  expect sky.b > sky.g > sky.r and grass.g > grass.r > grass.b
}

test "the village waits while it's scrolled out of sight" {
  tab = visit()
  tab.resize(390, 150)
  tab.focus("5x")
  wait(5s)
  expect caption(tab).starts_with("The square is blank.")
}

// The button at the top of a shut triangle is blue, and an open one has its pink mouth there.
fn is_drawn_shut(tab: BrowserTab) -> Bool {
  top = ink_at(tab, 600, 365)
  top.b > top.r + 50
}

test "the triangle gapes when a swap opens it, and is shut again by Pip" {
  set_time_limit(120s)
  tab = visit()
  watch_until(tab, "It thaws!")
  expect is_drawn_shut(tab)
  watch_until(tab, "Pip squints")
  expect not is_drawn_shut(tab)
  watch_until(tab, "Snap!")
  expect is_drawn_shut(tab)
}
