import test_tabs { css, open_tab, wait }

with test_tabs

test "the browser accepts the handwriting" {
  tab = open_tab("/")
  wait(100ms)
  expect tab.bounding_box(css("h1")).height > 0.0
  expect tab.browser_messages().is_empty()
}
