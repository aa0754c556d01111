import test_tabs { css, wait }
import ../visits { caption, press_next, visit, watch_until }

with test_tabs

test "a lent hen's eggs go to market, and the strip says that it was you" {
  set_time_limit(120s)
  tab = visit()
  tab.click("Call on Odile")
  expect tab.texts(css(".belongings")) == ["Has 4 eggs. No strings attached."]
  tab.click("Lend a hen")
  expect tab.texts(css(".belongings")) == ["Has 9 eggs. No strings attached."]
  watch_until(tab, "Odile gives")
  tab.click(
    if caption(tab).contains("favor") {
      "Why so many eggs to the favor?"
    } else {
      "Why so many buttons to the egg?"
    }
  )
  expect tab.texts(css("figcaption"))[0] == "You lend Odile a hen, who lays 5 eggs on the spot."
}

test "you run out of hens, and can't snip a coat twice" {
  tab = visit()
  for _ in 0..3 { tab.click("Lend a hen") }
  expect tab.is_disabled("Lend a hen")
    and tab.is_visible("You have 0 hens. A loan lasts two nights.")
  tab.click("Snip the coat")
  expect tab.is_disabled("Snip the coat")
  tab.click("Gran")
  expect tab.is_enabled("Snip the coat")
}

test "a toast tells of a hen, and goes after three seconds even while the village is paused" {
  tab = visit()
  for control in ["Pause", "Lend a hen"] { tab.click(control) }
  news = "You lend Hattie a hen, who lays 5 eggs on the spot."
  wait(2900ms)
  expect tab.is_visible(news)
  wait(200ms)
  expect not tab.is_visible(news) and tab.is_visible("Play")
}

test "a snipped coat stays bare until its owner has buttons to mend it with" {
  set_time_limit(120s)
  tab = visit()
  press_next(tab, times: 7)
  for control in ["Odile", "Snip the coat"] { tab.click(control) }
  press_next(tab, times: 37 - 7)
  expect caption(tab) == "Hatching Day. The hens lay 14 eggs."
  expect tab.texts(css(".row-label")) == ["Pocket: 0", "Coat: 0"]
  press_next(tab, times: 74 - 37)
  expect caption(tab) == "The Wedding. The hens lay 14 eggs. Last night's sewing took 2 buttons."
  expect tab.texts(css(".row-label")) == ["Pocket: 20", "Coat: 2"]
}

test "Pip's card counts her winnings, and offers no meddling" {
  set_time_limit(120s)
  tab = visit()
  watch_until(tab, "Snap!")
  expect caption(tab).ends_with("Pip is 3 buttons richer.") and tab.is_visible("Lend a hen")
  tab.click("Pip")
  expect tab.has_text(css(".winnings"), "Has made 3 buttons") and not tab.is_visible("Lend a hen")
}
