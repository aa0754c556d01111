import test_tabs { BoundingBox, BrowserTab, css, wait }
import ../rules/people { Villager }
import ../visits { caption, plan_scale, rates, visit }

with test_tabs

test "the village waits while it's scrolled out of sight" {
  tab = visit()
  tab.resize(390, 150)
  tab.focus("5x")
  wait(5s)
  expect caption(tab).starts_with("The square is blank.")
}

test "a zoomed village waits out of sight too, and goes on when it's scrolled back" {
  set_time_limit(120s)
  tab = visit()
  tab.resize(390, 400)
  for _ in 0..2 { tab.click("Zoom in") }
  tab.focus("5x")
  picture = tab.bounding_box(css(".picture"))
  tab.scroll_by(css(".caption"), 0, picture.y + picture.height + 10.0)
  wait(5s)
  expect caption(tab).starts_with("The square is blank.")
  tab.scroll_by(css(".caption"), 0, -picture.height)
  wait(4s)
  expect caption(tab) == "Bram goes to haggle with Hattie."
}

test "on a phone that's held sideways, no rate is set by a swap below the edge of the screen" {
  set_time_limit(120s)
  tab = visit()
  tab.resize(844, 390)
  wait(16s)
  expect rates(tab) == ["2 buttons to the egg", "3 eggs to the favor", "? buttons to the favor"]
}

// Whether a host and their visitor would both be inside the picture's frame and the window.
fn is_door_in_view(tab: BrowserTab, host: Villager, window: BoundingBox) -> Bool {
  (canvas, picture) = (tab.bounding_box(css("#village")), tab.bounding_box(css(".picture")))
  (waist, scale) = (plan.doorstep(host).moved(0, -40), plan_scale(tab))
  [waist, waist.moved(plan.inward(waist) * 108.0, 0)].all(spot => {
    (x, y) = (canvas.x + spot.x * scale, canvas.y + spot.y * scale)
    pixel = BoundingBox { x, y, width: 1, height: 1 }
    pixel.overlaps(picture) and pixel.overlaps(window)
  })
}

test "however it's scrolled or zoomed, the village plays up to the first swap that can't be seen" {
  set_time_limit(5m)
  (width, height, keys, scroll) = each(
    (1440, 900, "", 0.0),
    (1440, 900, "+ +", 0.0),
    (1440, 900, "+ left left left up up up", 0.0),
    (1440, 900, "+ right right right", 0.0),
    (1440, 900, "+ left left left down down down", 0.0),
    (1000, 360, "", 0.0),
    (700, 500, "", 0.0),
    (700, 500, "", 300.0),
    (390, 800, "", 400.0),
  )

  tab = visit()
  tab.click("5x")
  tab.resize(width, height)
  for key in keys.words() { tab.press_in("The village", key) }
  tab.scroll_by(css("h1"), 0, scroll)
  var seen = List<Text>()
  for _ in 0..28 {
    wait(250ms)
    if caption(tab).contains(" gives ") { seen.push_unique(caption(tab)) }
  }

  hosts: List<Villager> = [:hattie, :mungo, :gran, :alder]
  window = BoundingBox { x: 0, y: 0, width: F64(width), height: F64(height) }
  expect seen.size == (hosts.find_where(host => not is_door_in_view(tab, host, window)) else 4)
}

// How much the page is magnified, as the toasts have been told.
fn pinch(tab: BrowserTab) -> F64? {
  style = try tab.attribute(css(".toasts"), "style")
  (try style.cut_text("--pinch: ").1).cut(';').0.to_float()
}

test "a swap waits while the whole page is pinched in on something else" {
  set_time_limit(120s)
  tab = visit()
  tab.click("2x")
  tab.finger_down(css(".verdict"), 150, 10)
  tab.finger_down(css(".verdict"), 170, 10, finger: 2)

  // A busy browser makes less of a gesture, and may leave the deal in view.
  for attempt in 0..10 {
    if pinch(tab) is some(scale) and scale > 1.7 { break }
    tab.finger_move(css(".verdict"), -150.0 - F64(attempt) * 20.0, 10)
  }

  wait(5s)
  expect rates(tab)[1] == "? eggs to the favor"
  for finger in [1, 2] { tab.finger_up(finger: finger) }
  wait(5s)
  expect rates(tab)[1] == "3 eggs to the favor"
}
