import test_tabs { becomes_true, css, open_blank_tab, wait }
import ./visits { caption, rates, visit, watch_until }

with test_tabs

test "the page loads, handwriting and all, with no complaint from the browser" {
  tab = visit()
  wait(1s)
  expect tab.browser_messages().is_empty()
}

test "a rate appears only when its swap does" {
  set_time_limit(120s)
  tab = visit()
  watch_until(tab, "Bram goes to haggle with Hattie.")
  expect rates(tab) == ["? buttons to the egg", "? eggs to the favor", "? buttons to the favor"]
  watch_until(tab, "Bram gives Hattie a favor for 3 eggs.")
  expect rates(tab) == ["? buttons to the egg", "3 eggs to the favor", "? buttons to the favor"]
  watch_until(tab, "Alder gives Gran 6 buttons for a favor.")
  expect rates(tab) == ["2 buttons to the egg", "3 eggs to the favor", "6 buttons to the favor"]
  expect tab.texts(css(".verdict")) == ["Shut. A round trip breaks even."]
}

test "nothing happens while it's paused" {
  tab = visit()
  tab.click("Pause")
  wait(4s)
  expect caption(tab).starts_with("The square is blank.")
  tab.click("Play")
  wait(4s)
  expect caption(tab) == "Bram goes to haggle with Hattie."
}

test "it starts paused for someone who asks for less motion" {
  tab = open_blank_tab()
  tab.set_reduced_motion(true)
  tab.visit("/")
  expect tab.is_visible("Play")
}

test "hurrying stops at the dawn of the chosen day" {
  set_time_limit(120s)
  tab = visit()
  tab.click("Hatching Day")
  expect becomes_true(20s, () => tab.texts(css("[aria-current]")) == ["Hatching Day"])
  wait(2s)
  expect caption(tab) == "Hatching Day. The hens lay 14 eggs."
}

test "a new village starts blank, but only if you're sure" {
  set_time_limit(120s)
  tab = visit()
  tab.click("Pick one for me")
  watch_until(tab, "Bram gives Hattie")
  tab.click("Play")
  tab.click("New village")
  wait(5s)
  tab.click("Stay here")
  expect caption(tab).starts_with("Bram gives Hattie")
  tab.click("New village")
  tab.click("Start again")
  expect rates(tab)[1] == "? eggs to the favor" and tab.is_visible("Pick one for me")
}

test "it fits a phone, and a short laptop has the caption in view" {
  tab = visit()
  tab.resize(390, 800)
  expect not tab.overflows_horizontally(css("html"))
  tab.resize(1280, 640)
  box = tab.bounding_box(css(".caption"))
  expect box.y + box.height <= 640.0
}

test "clicking about at random breaks nothing" {
  set_time_limit(5m)
  visit().run_random_steps(60)
}
