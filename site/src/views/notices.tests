import test_tabs { becomes_true, wait }
import ../visits { caption, visit }

with test_tabs

test "a village that's waiting to be seen says so, and Show me sets it going" {
  set_time_limit(120s)
  (width, height, keys, pair) =
    each((1440, 900, "+ +", "Bram and Hattie"), (844, 280, "", "Alder and Gran"))

  tab = visit()
  tab.click("5x")
  tab.resize(width, height)
  for key in keys.words() { tab.press_in("The village", key) }
  wait(15s)
  expect tab.is_visible("{pair} are waiting for you to look.")
  tab.click("Show me")
  expect becomes_true(20s, () => caption(tab).starts_with("Snap!"))
  expect not tab.is_visible("Show me")
}

test "the notice goes by itself once you look, or pause" {
  set_time_limit(120s)
  tab = visit()
  for _ in 0..2 { tab.click("Zoom in") }
  expect becomes_true(5s, () => tab.is_visible("Show me"))
  tab.click(each("Show all", "Pause"))
  expect becomes_true(2s, () => not tab.is_visible("Show me"))
}
