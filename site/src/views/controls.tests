import test_tabs { BoundingBox, BrowserTab, becomes_true, css, wait }
import ../rules/samples { first_village }
import ../visits { caption, press_next, rates, today, visit, watch_until }
import ../words/narrator

with test_tabs

test "Next plays a haggle and waits, and then plays its swap" {
  set_time_limit(120s)
  tab = visit()
  tab.click("Pause")
  press_next(tab)
  expect caption(tab) == "Bram goes to haggle with Hattie."
  wait(10s)
  expect caption(tab) == "Bram goes to haggle with Hattie." and tab.is_visible("Play")
  expect rates(tab) == ["? buttons to the egg", "? eggs to the favor", "? buttons to the favor"]
  press_next(tab)
  expect caption(tab).starts_with("Bram gives Hattie a favor for 3 eggs.")
  expect rates(tab) == ["? buttons to the egg", "3 eggs to the favor", "? buttons to the favor"]
}

test "the new scene plays at the chosen pace" {
  set_time_limit(120s)
  (pace, length) = each(("1x", 2200ms), ("2x", 1100ms))
  tab = visit()
  tab.click(pace)
  wait(500ms)
  tab.click("Next")
  wait(length - 250ms)
  expect tab.is_visible("Pause")
  wait(1s)
  expect tab.is_visible("Play") and caption(tab) == "Bram goes to haggle with Hattie."
}

test "Next stops a village that's playing, and Play carries on from there" {
  set_time_limit(120s)
  tab = visit()
  watch_until(tab, "It thaws!")
  tab.click("1x")
  wait(1s)
  tab.click("Next")
  wait(500ms)
  expect caption(tab) == "Bram goes to haggle with Alder."
  wait(10s)
  expect caption(tab) == "Bram goes to haggle with Alder."
  expect rates(tab)[2] == "6 buttons to the favor"
  tab.click("Play")
  wait(500ms)
  expect caption(tab).starts_with("Bram gives Alder 8 buttons for a favor.")
  expect becomes_true(10s, () => caption(tab).starts_with("Pip is off!"))
}

test "a pace or a day carries on after Next, whether or not its scene has finished" {
  set_time_limit(120s)
  tab = visit()
  tab.click("Next")
  wait(each(1s, 4s))
  tab.click(each("5x", "Harvest"))
  expect becomes_true(10s, () => caption(tab).starts_with("It thaws!"))
}

test "Next ends a hurry, and Play then goes on at 1x" {
  set_time_limit(120s)
  var village = first_village()
  while village.homes.day == 0 { village.step() }
  tab = visit()
  tab.click("Harvest")
  expect becomes_true(20s, () => today(tab) == "Hatching Day")
  expect caption(tab) == narrator.caption(village) and tab.texts(css(".awaited")) == ["Harvest"]
  press_next(tab)
  village.step()
  expect caption(tab) == narrator.caption(village) and tab.count(css(".awaited")) == 0
  tab.click("Play")
  wait(3s)
  village.step()
  expect caption(tab) == narrator.caption(village)
  expect becomes_true(2s, () => caption(tab) != narrator.caption(village))
}

test "a click on today leaves a pause alone, and calls off a hurry" {
  set_time_limit(120s)
  tab = visit()
  for control in ["Pause", "The Thaw"] { tab.click(control) }
  wait(4s)
  expect tab.is_visible("Play") and caption(tab).starts_with("The square is blank.")
  tab.click("Harvest")
  expect tab.texts(css(".awaited")) == ["Harvest"]
  tab.click("The Thaw")
  expect tab.count(css(".awaited")) == 0

  // At 1x, the first scene lasts two and a half seconds.
  wait(2s)
  expect tab.is_visible("Pause") and caption(tab).starts_with("The square is blank.")
  wait(1s)
  expect caption(tab) == "Bram goes to haggle with Hattie."
}

test "five presses between two frames go five scenes on, by mouse, finger and keyboard" {
  set_time_limit(120s)
  tab = visit()
  tab.double_click("Next")
  tab.tap("Next")
  for key in ["enter", "space"] { tab.press_in("Next", key) }
  expect becomes_true(7s, () => tab.is_visible("Play"))
  expect caption(tab) == "Alder goes to haggle with Gran." and tab.is_focused("Next")
}

test "between presses you can meddle, and open a strip or the books" {
  set_time_limit(120s)
  tab = visit()
  watch_until(tab, "Alder goes to haggle")
  press_next(tab)
  tab.click("Lend a hen")
  for opener in ["The books", "Why so many buttons to the egg?"] {
    tab.click(opener)
    tab.click("Close")
  }

  wait(5s)
  expect caption(tab).starts_with("Alder gives Gran")
  press_next(tab)
  expect caption(tab).starts_with("You lend Hattie a hen")
}

test "presses wait for a deal that's out of sight, even through a pause" {
  set_time_limit(120s)
  tab = visit()
  for _ in 0..2 { tab.click("Zoom in") }
  for _ in 0..3 { tab.click("Next") }
  tab.click("Pause")
  tab.click("Next")
  wait(5s)
  expect rates(tab)[1] == "? eggs to the favor"
  tab.click("Show me")
  expect becomes_true(7s, () => tab.is_visible("Play"))
  expect caption(tab).starts_with("Wren gives Mungo")
}

test "a new village forgets the presses that were waiting, and plays on" {
  set_time_limit(120s)
  tab = visit()
  for _ in 0..5 { tab.click("Next") }
  tab.click("New village")
  tab.click("Start again")
  wait(1s)
  expect caption(tab).starts_with("The square is blank.")
  expect becomes_true(7s, () => caption(tab).starts_with("Bram gives Hattie"))
}

fn is_today_in_its_row(tab: BrowserTab) -> Bool {
  (row, day) = (tab.bounding_box(css(".calendar")), tab.bounding_box(css("[aria-current]")))
  row.x <= day.x and day.x + day.width <= row.x + row.width
}

test "on a phone, each dawn brings all of today into its row, and doesn't scroll the page" {
  set_time_limit(5m)
  tab = visit()
  tab.resize(390, 750)
  tab.click("Lantern Night")
  scroll = each(0.0, 200.0)
  top = tab.bounding_box(css("h1")).y - scroll
  tab.scroll_by(css("h1"), 0, scroll)
  for feast in Feast.all[1..] {
    expect becomes_true(1m, () => today(tab) == feast.title)
    expect is_today_in_its_row(tab)
    expect tab.bounding_box(css("h1")).y.round() == top.round()
  }

  tab.click("5x")
  expect becomes_true(1m, () => today(tab) == "The Thaw")
  expect is_today_in_its_row(tab)
}

test "a new village's first dawn brings the Thaw back into its row" {
  set_time_limit(120s)
  tab = visit()
  tab.resize(390, 750)
  tab.focus("Lantern Night")
  expect not is_today_in_its_row(tab)
  tab.click("New village")
  tab.click("Start again")
  expect is_today_in_its_row(tab)
}

test "on a phone, Next is beside Pause, and in the window" {
  width = each(320, 390)
  tab = visit()
  tab.resize(width, 750)
  (pause, next) = (tab.bounding_box("Pause"), tab.bounding_box("Next"))
  expect next.y == pause.y and 0.0 < next.x - (pause.x + pause.width) < 8.0
  expect next.y + next.height < 750.0 and not tab.overflows_horizontally(css("html, .next"))
}

test "the caption goes beside the village from 560 pixels wide, and up to 500 high" {
  (width, height, is_beside) = each((560, 500, true), (559, 500, false), (560, 501, false))
  tab = visit()
  tab.resize(width, height)
  (village, words) = (tab.bounding_box(css("#village")), tab.bounding_box(css(".caption")))
  expect (words.x >= village.x + village.width) == is_beside
  expect (words.y >= village.y + village.height) == not is_beside
}

// Scrolls the page just far enough down to show all of Next.
fn scroll_to_next(tab: BrowserTab, height: Int) {
  next = tab.bounding_box("Next")
  tab.scroll_by(css(".caption"), 0, (next.y + next.height - F64(height)).ceil())
}

// Which of the village, its caption, Pause and Next aren't all in the window.
fn cut_off(tab: BrowserTab, width: Int, height: Int) -> List<Text> {
  parts: List<Text> = ["#village", ".caption", ".pacing > :first-child", ".next"]
  parts.filter(part => {
    BoundingBox { x, y, width: across, height: down } = tab.bounding_box(css(part))
    x < 0.0 or y < 0.0 or x + across > F64(width) or y + down > F64(height)
  })
}

test "on a sideways phone, one scroll is enough for 29 taps of Next to show a scene each" {
  set_time_limit(5m)
  (width, height) = each((844, 390), (750, 342), (667, 375))
  var village = first_village()
  tab = visit()
  for control in ["5x", "Pause"] { tab.click(control) }
  tab.resize(width, height)
  scroll_to_next(tab, height)
  next = tab.bounding_box("Next")
  for _ in 0..29 {
    tab.tap("Next")
    village.step()
    expect becomes_true(3s, () => tab.is_visible("Play") or tab.is_visible("Show me"))
    expect caption(tab) == narrator.caption(village) and not tab.is_visible("Show me")
    expect cut_off(tab, width, height) == [] and tab.bounding_box("Next") == next
  }

  expect caption(tab).starts_with("Snap!")
}

test "on any sideways phone, the village, its caption, Pause and Next fit together" {
  set_time_limit(5m)
  tab = visit()
  watch_until(tab, "The rate rises")
  for width in 568..=1100 by 38 {
    for height in [280, 320, 360, 412, 450, 500] {
      tab.resize(width, height)
      scroll_to_next(tab, height)
      expect cut_off(tab, width, height) == [] and not tab.overflows_horizontally(css("html"))
    }
  }
}

test "on a sideways phone, neither the notice nor Show me takes Pause and Next away" {
  set_time_limit(5m)
  (width, height) = each((568, 320), (667, 375), (844, 390), (932, 430))
  tab = visit()
  tab.resize(width, height)
  for _ in 0..2 { tab.press_in("The village", "+") }
  scroll_to_next(tab, height)
  expect becomes_true(5s, () => tab.is_visible("Show me"))
  expect not tab.bounding_box(css(".toast")).overlaps(tab.bounding_box(css(".pacing")))
  tab.click("Show me")
  expect becomes_true(5s, () => caption(tab).starts_with("Bram gives Hattie"))
  expect cut_off(tab, width, height) == []
}
