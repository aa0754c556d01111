import test_tabs { css, wait }
import ../visits { caption, has_jaws_at, rates, visit, watch_until }

with test_tabs

test "a rate that has had no swap has no story" {
  tab = visit()
  tab.click("Why so many eggs to the favor?")
  expect tab.is_visible("Nobody has swapped eggs and favors, so there's no rate.")
}

test "the village waits behind a strip, and goes on when it's closed" {
  tab = visit()
  tab.click(css(".why:first-child"))
  wait(4s)
  tab.press("escape")
  expect caption(tab).starts_with("The square is blank.")
  wait(4s)
  expect caption(tab) == "Bram goes to haggle with Hattie."
}

test "clicking a rate unfolds its last move, and the earlier ones are a step away" {
  set_time_limit(120s)
  tab = visit()
  watch_until(tab, "Snap!")
  expect rates(tab)[2] == "6 buttons to the favor"
  tab.click("Why so many buttons to the favor?")
  expect tab.texts(css(".chart text")) == ["6", "8", "7", "6"]
  expect tab.is_visible("Why it went from 7 to 6 buttons to the favor") and tab.is_disabled("Later")
  expect tab.texts(css("figcaption"))[2]
    == "Pip finds the triangle gaping at +33%, and runs from door to door."

  tab.click(css(".chart g:nth-of-type(2) circle"))
  expect tab.texts(css("figcaption")) == [
    "It thaws! Everyone unpicks their coat, and Bram pockets 4 buttons.",
    "So Bram is in a hurry to part with buttons, and it shows.",
    "Bram gives Alder 8 buttons for a favor.",
    "The rate rises from 6 to 8 buttons to the favor.",
  ]

  tab.click("Earlier")
  expect tab.is_visible("How it came to be 6 buttons to the favor") and tab.is_disabled("Earlier")
}

test "under the words about a gaping triangle, it's drawn as wide as Pip saw it" {
  set_time_limit(120s)
  tab = visit()
  watch_until(tab, "Snap!")
  tab.click("Why so many buttons to the favor?")
  panel = css("figure:nth-child(3) canvas")
  scale = tab.bounding_box(panel).width / 300.0
  drawn = [0.0, 3.0, 6.0, 9.0, 12.0].filter(angle => has_jaws_at(angle, spot => {
    tab.color_at(panel, (spot.x * 0.6 - 160.0) * scale, (spot.y * 0.6 - 74.0) * scale)
  }))

  expect drawn == [9.0]
}
