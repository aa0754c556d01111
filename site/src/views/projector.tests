import test_tabs { wait }
import ../visits { caption, visit }

with test_tabs

test "the village waits while its tab is hidden, and doesn't catch up afterward" {
  tab = visit()
  wait(1s)
  tab.hide()
  wait(1m)
  tab.show()
  wait(500ms)
  expect caption(tab).starts_with("The square is blank.")
  wait(2s)
  expect caption(tab) == "Bram goes to haggle with Hattie."
}
