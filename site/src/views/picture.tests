import test_tabs { BrowserTab, becomes_true, css, wait }
import ../point { Point }
import ../rules/money { Pair }
import ../rules/people { Villager }
import ../rules/samples { first_village }
import ../stage/cast
import ../stage/plan
import ../visits {
  caption, has_jaws_at, hurry_to, ink_at, plan_scale, press_next, visit, watch_until,
}

with test_tabs

test "the spring sky is blue, and the grass is green" {
  tab = visit()
  wait(1s)
  (sky, grass) = (ink_at(tab, 500, 8), ink_at(tab, 60, 370))
  expect sky.b > sky.g > sky.r and grass.g > grass.r > grass.b
}

// The button at the top of a shut triangle is blue, and an open one has its pink mouth there.
fn is_drawn_shut(tab: BrowserTab) -> Bool {
  top = ink_at(tab, 600, 365)
  top.b > top.r + 50
}

test "the triangle gapes when a swap opens it, and is shut again by Pip" {
  set_time_limit(120s)
  tab = visit()
  watch_until(tab, "It thaws!")
  expect is_drawn_shut(tab)
  watch_until(tab, "Pip squints")
  expect not is_drawn_shut(tab)
  watch_until(tab, "Snap!")
  expect is_drawn_shut(tab)
}

test "the jaws close by degrees, and are still apart at 6 buttons in and 7 out" {
  set_time_limit(120s)
  tab = visit()
  for (words, gape) in [("It thaws!", 0.0), ("Pip squints", 9.0), ("Lap 3", 6.0), ("Snap!", 0.0)] {
    watch_until(tab, words)
    angles = [0.0, 3.0, 6.0, 9.0, 12.0]
    expect angles.filter(angle => has_jaws_at(angle, spot => ink_at(tab, spot.x, spot.y))) == [gape]
  }
}

// Which of some points in a line are under black ink.
fn black_along(tab: BrowserTab, from: Point, to: Point) -> List<Bool> {
  List.filled_by(16, step => {
    spot = from.toward(to, F64(step) / 15.0)
    ink = ink_at(tab, spot.x, spot.y)
    ink.r + ink.g + ink.b < 400
  })
}

// A slice through the figure on each rate's card.
fn figures(tab: BrowserTab) -> List<List<Bool>> {
  Pair.all.map(
    pair => black_along(
      tab,
      cards.middle_of(pair).moved(-26, -17),
      cards.middle_of(pair).moved(-2, -17),
    )
  )
}

test "a swap rewrites its own card in the square, and no other" {
  set_time_limit(120s)
  tab = visit()
  watch_until(tab, "It thaws!")
  before = figures(tab)
  watch_until(tab, "Pip squints")
  after = figures(tab)
  expect after[0] == before[0] and after[1] == before[1] and after[2] != before[2]
}

test "on a phone, the cards have large print, and all of each can be tapped" {
  (width, is_large) = each((390, true), (1440, false))
  tab = visit()
  tab.resize(width, 900)
  wait(1s)

  // In large print, "eggs to the favor" reaches past both edges of the usual card.
  for left in [480.0, 686.0] {
    expect black_along(tab, Point(left, 642), Point(left + 34.0, 642)).has(true) == is_large
  }

  card = tab.bounding_box("Why so many eggs to the favor?")
  expect (card.width > 270.0 * plan_scale(tab)) == is_large
}

test "night dims the grass, and not the triangle or its cards" {
  set_time_limit(120s)
  tab = visit()
  watch_until(tab, "Hattie gives Odile")
  grass_by_day = ink_at(tab, 60, 370)
  tab.click("1x")
  expect becomes_true(5s, () => caption(tab).contains("for supper"))
  wait(1500ms)
  expect ink_at(tab, 60, 370).g < grass_by_day.g - 60
  for spot in Pair.all.map(pair => cards.middle_of(pair).moved(58, -18)) + [Point(600, 440)] {
    expect ink_at(tab, spot.x, spot.y).r > 220
  }
}

test "Bram's favor ties a string of his color between him and Hattie" {
  set_time_limit(120s)
  tab = visit()
  wait(1s)
  expect not has_blue_wool(tab)
  watch_until(tab, "Alder gives Gran")
  expect has_blue_wool(tab)
}

// Looks across the lane, halfway between the two doorsteps.
fn has_blue_wool(tab: BrowserTab) -> Bool {
  List
    .filled_by(20, step => ink_at(tab, 400, 276.0 + F64(step) * 2.0))
    .any(ink => ink.b > ink.r + 40)
}

// Slices through the two numbers under Hattie's house.
fn tallies(tab: BrowserTab) -> List<List<Bool>> {
  [160.0, 216.0].map(left => black_along(tab, Point(left, 269), Point(left + 22.0, 269)))
}

test "a lent hen changes the egg count under a house, and not the button count" {
  set_time_limit(120s)
  tab = visit()
  tab.click("Pause")
  wait(500ms)
  before = tallies(tab)
  tab.click("Lend a hen")
  wait(500ms)
  after = tallies(tab)
  expect after[0] == before[0] and after[1] != before[1]
}

fn is_black(tab: BrowserTab, spot: Point) -> Bool {
  ink = ink_at(tab, spot.x, spot.y)
  ink.r + ink.g + ink.b < 300
}

test "Pip's winnings bring her sunglasses, and then a crown as well" {
  set_time_limit(5m)
  tab = visit()
  tab.click("Pip")
  var pressed = 0
  for (presses, made, has_sunglasses, has_crown) in [
    (169, 17, false, false), (170, 21, true, false), (297, 44, true, false), (298, 46, true, true),
  ] {
    press_next(tab, times: presses - pressed)
    pressed = presses
    expect tab.has_text(css(".winnings"), "Has made {made} buttons")

    // These look just under her eyes, and just over her hair.
    feet = cast.mark(first_village(presses: presses), :pip)
    cheeks = black_along(tab, feet.moved(-9, -57), feet.moved(9, -57))
    ink = ink_at(tab, feet.x, feet.y - 78.0)
    expect (cheeks.count(is_inked => is_inked) >= 8) == has_sunglasses
    expect (ink.r > 220 and ink.g > 190 and ink.b < 120) == has_crown
  }
}

// Points in a slice through somebody's name, and through the counts under their house.
fn label_spots(who: Villager) -> List<Point> {
  [(-20.0, -79.0), (2.0, -79.0), (-27.0, 21.0), (29.0, 21.0)].flat_map(
    ((left, down)) => List.filled_by(8, step => plan.house(who).moved(left + F64(step) * 2.5, down))
  )
}

test "in the second Lantern Night's blizzard, no flake rubs out any of a name or a count" {
  set_time_limit(10m)
  tab = visit()
  for feast in ["Lantern Night", "Deep Snow", "Lantern Night"] { hurry_to(tab, feast) }

  // In the day's first news, everyone stands still.
  tab.click("Next")
  wait(500ms)
  inked = Villager.all.flat_map(label_spots).filter(spot => is_black(tab, spot))
  expect inked.size > 50
  for _ in 0..12 {
    wait(250ms)
    expect inked.filter(spot => not is_black(tab, spot)) == []
  }
}
