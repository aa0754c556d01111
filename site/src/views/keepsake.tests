import test_tabs { TestColor, css, wait }
import ../visits { ink_at, visit, watch_until }

with test_tabs

test "a snipped button goes from the coat to the pocket, and says who did it" {
  tab = visit()
  expect tab.texts(css(".row-label")) == ["Pocket: 12", "Coat: 6"]
  tab.click("Follow the cherry circle button with 2 holes")
  expect tab.is_visible("On Hattie's coat")
  tab.click("Snip the coat")
  expect tab.texts(css(".row-label")) == ["Pocket: 18", "Coat: 0"]
  expect tab.is_visible("In Hattie's pocket")
  expect tab.texts(css(".trail span"))
    == ["You snipped it off Hattie's coat.", "Hattie sewed it on."]
  tab.click("Stop following")
  expect tab.is_visible("Pick one for me")
}

test "the magnifying glass goes with the button when it's spent" {
  set_time_limit(120s)
  magenta = TestColor { r: 0xe0, g: 0x26, b: 0x8c, a: 255 }
  tab = visit()
  tab.click("Pick one for me")
  wait(2s)
  expect tab.is_visible("In Pip's pocket") and tab.is_visible("It hasn't been anywhere yet.")
  expect ink_at(tab, 170, 444.5) == magenta
  watch_until(tab, "A magpie")
  expect tab.texts(css(".trail span")) == ["Pip paid it to Mungo, toward 3 eggs."]
  expect tab.is_visible("In Mungo's pocket")
  expect ink_at(tab, 170, 444.5) != magenta and ink_at(tab, 957, 221.5) == magenta
}
