import test_tabs { becomes_true, css, wait }
import ../rules/village { first_seed }
import ../stage/cast
import ../stage/show { Show }
import ../stage/sight { whole_village }
import ../visits { click_at, plan_scale, press_next, visit }

with test_tabs

test "pressing on somebody in the lane calls on them" {
  tab = visit()
  wait(2s)
  click_at(tab, Point(865, 660))
  expect tab.is_visible("Gran, who remembers everything")
}

test "on bare ground, a click that's near enough to somebody calls on them" {
  tab = visit()
  tab.click("Pause")
  wait(500ms)
  for (x, sheet) in [(805.0, "Hattie"), (822.0, "Gran")] {
    click_at(tab, Point(x, 655))
    expect tab.texts(css(".names [aria-pressed=true]")) == [sheet]
  }
}

test "a card comes before a near miss" {
  set_time_limit(120s)
  tab = visit()
  tab.resize(390, 750)
  press_next(tab, times: 10)

  // Both miss Pip by as much. There's bare ground on her left, and a card on her right.
  (x, sheet, strips) = each((382.0, "Pip", 0), (468.0, "Hattie", 1))
  click_at(tab, Point(x, 600))
  expect tab.count(css(".comic")) == strips
  if strips == 1 { tab.click("Close") }
  expect tab.texts(css(".names [aria-pressed=true]")) == [sheet]
}

test "wherever somebody stands on the first day, a click on any part of them calls on them alone" {
  set_time_limit(5m)
  var show = Show(first_seed), tried = List<Point>()
  tab = visit()
  for control in ["5x", "Pause"] { tab.click(control) }
  tab.resize(390, 750)
  for _ in 0..29 {
    tab.click("Next")
    expect becomes_true(3s, () => tab.is_visible("Play"))
    show.ask_for_scene()
    for _ in 0..2 { show.advance(10.0, whole_village) }
    for actor in cast.actors(show).filter(actor => not tried.has(actor.at)) {
      tried.push(actor.at)
      size = if actor.who == :pip { 0.8 } else { 1.0 }

      // These are between the boots, at a corner of the hem and on the hat.
      for (right, up) in [(0.0, 3.0), (-17.0, 19.0), (0.0, 90.0)] {
        tab.click(if actor.who == :hattie { "Bram" } else { "Hattie" })
        click_at(tab, actor.at.moved(right * size, -up * size))
        expect tab.count(css(".comic")) == 0
        expect tab.texts(css(".names [aria-pressed=true]")) == [actor.who.title]
        wait(500ms)
      }
    }
  }

  expect tried.size >= 14
}

test "after a press on somebody, a card still opens by mouse, finger and keyboard" {
  tab = visit()
  wait(1s)
  scale = plan_scale(tab)
  tab.finger_down(css(".paper"), 985.0 * scale, 552.0 * scale)
  tab.finger_up()
  expect tab.has_text(css(".neighbor h2"), "Wren")
  card = "Why so many eggs to the favor?"
  match each(0..3) {
    0 => tab.click(card)
    1 => tab.tap(card)
    else => tab.press_in(card, "enter")
  }

  expect tab.is_visible("No story yet")
}

test "a rate can still be clicked when the village is zoomed in" {
  tab = visit()
  tab.click("Zoom in")
  wait(1s)
  tab.click("Why so many buttons to the egg?")
  expect tab.is_visible("No story yet")
}
