import test_tabs { becomes_true, css, wait }
import ../point { Point }
import ../rules/village { first_seed }
import ../stage/cast
import ../stage/show { Show }
import ../stage/sight { whole_village }
import ../visits { caption, click_at, plan_scale, press_next, visit, watch_until }

with test_tabs

test "a lent hen's eggs go to market, and the strip says that it was you" {
  set_time_limit(120s)
  tab = visit()
  tab.click("Call on Odile")
  expect tab.texts(css(".belongings")) == ["Has 4 eggs. No strings attached."]
  tab.click("Lend a hen")
  expect tab.texts(css(".belongings")) == ["Has 9 eggs. No strings attached."]
  watch_until(tab, "Odile gives")
  tab.click(
    if caption(tab).contains("favor") {
      "Why so many eggs to the favor?"
    } else {
      "Why so many buttons to the egg?"
    }
  )
  expect tab.texts(css("figcaption"))[0] == "You lend Odile a hen, who lays 5 eggs on the spot."
}

test "you run out of hens, and can't snip a coat twice" {
  tab = visit()
  for _ in 0..3 { tab.click("Lend a hen") }
  expect tab.is_disabled("Lend a hen")
    and tab.is_visible("You have 0 hens. A loan lasts two nights.")
  tab.click("Snip the coat")
  expect tab.is_disabled("Snip the coat")
  tab.click("Gran")
  expect tab.is_enabled("Snip the coat")
}

test "a toast tells of a hen, and goes after three seconds even while the village is paused" {
  tab = visit()
  for control in ["Pause", "Lend a hen"] { tab.click(control) }
  news = "You lend Hattie a hen, who lays 5 eggs on the spot."
  wait(2900ms)
  expect tab.is_visible(news)
  wait(200ms)
  expect not tab.is_visible(news) and tab.is_visible("Play")
}

test "a snipped coat stays bare until its owner has buttons to mend it with" {
  set_time_limit(120s)
  tab = visit()
  press_next(tab, times: 7)
  for control in ["Odile", "Snip the coat"] { tab.click(control) }
  press_next(tab, times: 37 - 7)
  expect caption(tab) == "Hatching Day. The hens lay 14 eggs."
  expect tab.texts(css(".row-label")) == ["Pocket: 0", "Coat: 0"]
  press_next(tab, times: 74 - 37)
  expect caption(tab) == "The Wedding. The hens lay 14 eggs. Last night's sewing took 2 buttons."
  expect tab.texts(css(".row-label")) == ["Pocket: 20", "Coat: 2"]
}

test "Pip's card counts her winnings, and offers no meddling" {
  set_time_limit(120s)
  tab = visit()
  watch_until(tab, "Snap!")
  expect caption(tab).ends_with("Pip is 3 buttons richer.") and tab.is_visible("Lend a hen")
  tab.click("Pip")
  expect tab.has_text(css(".winnings"), "Has made 3 buttons") and not tab.is_visible("Lend a hen")
}

test "pressing on somebody in the lane calls on them" {
  tab = visit()
  wait(2s)
  click_at(tab, Point(865, 660))
  expect tab.is_visible("Gran, who remembers everything")
}

test "on bare ground, a click that's near enough to somebody calls on them" {
  tab = visit()
  tab.click("Pause")
  wait(500ms)
  for (x, sheet) in [(805.0, "Hattie"), (822.0, "Gran")] {
    click_at(tab, Point(x, 655))
    expect tab.texts(css(".names [aria-pressed=true]")) == [sheet]
  }
}

test "wherever somebody stands on the first day, a click on any part of them calls on them alone" {
  set_time_limit(5m)
  var show = Show(first_seed), tried = List<Point>()
  tab = visit()
  for control in ["5x", "Pause"] { tab.click(control) }
  tab.resize(390, 750)
  for _ in 0..29 {
    tab.click("Next")
    expect becomes_true(3s, () => tab.is_visible("Play"))
    show.ask_for_scene()
    for _ in 0..2 { show.advance(10.0, whole_village) }
    for actor in cast.actors(show).filter(actor => not tried.has(actor.at)) {
      tried.push(actor.at)
      size = if actor.who == :pip { 0.8 } else { 1.0 }

      // These are between the boots, at a corner of the hem and on the hat.
      for (right, up) in [(0.0, 3.0), (-17.0, 19.0), (0.0, 90.0)] {
        tab.click(if actor.who == :hattie { "Bram" } else { "Hattie" })
        click_at(tab, actor.at.moved(right * size, -up * size))
        expect tab.count(css(".comic")) == 0
        expect tab.texts(css(".names [aria-pressed=true]")) == [actor.who.title]
        wait(500ms)
      }
    }
  }

  expect tried.size >= 14
}

test "after a press on somebody, a card still opens by mouse, finger and keyboard" {
  tab = visit()
  wait(1s)
  scale = plan_scale(tab)
  tab.finger_down(css(".paper"), 985.0 * scale, 552.0 * scale)
  tab.finger_up()
  expect tab.has_text(css(".neighbor h2"), "Wren")
  card = "Why so many eggs to the favor?"
  match each(0..3) {
    0 => tab.click(card)
    1 => tab.tap(card)
    else => tab.press_in(card, "enter")
  }

  expect tab.is_visible("No story yet")
}
