import test_tabs { BoundingBox, BrowserTab, css, open_blank_tab, wait }
import ./rules/board { Board }
import ./rules/money { Pair }
import ./rules/people { Villager }
import ./rules/samples { first_village }
import ./stage/plan
import ./visits { caption, hurry_to, ink_at, press_next, rates, visit, watch_until }
import ./words/amounts
import ./words/strip
import ./words/travels

with test_tabs

test "the page loads, handwriting and all, with no complaint from the browser" {
  tab = visit()
  wait(1s)
  expect tab.browser_messages().is_empty()
}

test "the example in README.md goes as it says" {
  set_time_limit(120s)
  tab = visit()
  press_next(tab, times: 7)
  thaw = "It thaws! Everyone unpicks their coat, and Bram pockets 4 buttons."
  expect caption(tab) == thaw and tab.is_visible("Shut. A round trip breaks even.")
  press_next(tab, times: 2)
  expect caption(tab).starts_with("Bram gives Alder 8 buttons for a favor.")
  expect tab.is_visible("Open! 6 buttons → 3 eggs → a favor → 8 back.")
  tab.click(css(".why", showing: "8 buttons to the favor"))
  expect tab.is_visible("Why it went from 6 to 8 buttons to the favor")
  expect tab.texts(css("figcaption"))[0] == thaw
  tab.click("Close")
  press_next(tab, times: 20)
  expect caption(tab)
    == "Snap! That lap broke even, so the triangle is shut. Pip is 3 buttons richer."
}

test "a rate appears only when its swap does" {
  set_time_limit(120s)
  tab = visit()
  watch_until(tab, "Bram goes to haggle with Hattie.")
  expect rates(tab) == ["? buttons to the egg", "? eggs to the favor", "? buttons to the favor"]
  watch_until(tab, "Bram gives Hattie a favor for 3 eggs.")
  expect rates(tab) == ["? buttons to the egg", "3 eggs to the favor", "? buttons to the favor"]
  watch_until(tab, "Alder gives Gran 6 buttons for a favor.")
  expect rates(tab) == ["2 buttons to the egg", "3 eggs to the favor", "6 buttons to the favor"]
  expect tab.texts(css(".verdict")) == ["Shut. A round trip breaks even."]
}

test "at the first supper, the words by the rates say that Pip is done for the day" {
  set_time_limit(120s)
  tab = visit()
  watch_until(tab, "Pip squints")
  expect tab.texts(css(".verdict")) == ["Open! 6 buttons → 3 eggs → a favor → 8 back."]
  watch_until(tab, "for supper")
  expect tab.texts(css(".verdict"))
    == ["Open! 4½ buttons → 3 eggs → a favor → 6 back. Pip is done for the day."]
}

test "nothing happens while it's paused" {
  tab = visit()
  tab.click("Pause")
  wait(4s)
  expect caption(tab).starts_with("The square is blank.")
  tab.click("Play")
  wait(4s)
  expect caption(tab) == "Bram goes to haggle with Hattie."
}

test "it starts paused for someone who asks for less motion" {
  tab = open_blank_tab()
  tab.set_reduced_motion(true)
  tab.visit("/")
  expect tab.is_visible("Play")
}

test "hurrying stops at the dawn of the chosen day" {
  set_time_limit(120s)
  tab = visit()
  hurry_to(tab, "Hatching Day", within: 20s)
  wait(2s)
  expect caption(tab) == "Hatching Day. The hens lay 14 eggs."
}

test "after hurrying for nearly two years, the page agrees with the same village played off it" {
  set_time_limit(5m)
  tab = visit()
  tab.click("Follow the cherry circle button with 2 holes")
  for feast in ["Lantern Night", "Deep Snow"] { hurry_to(tab, feast) }
  tab.click("Pause")
  var village = first_village()
  while village.homes.day < 14 { village.step() }
  expect caption(tab) == narrator.caption(village)
  expect rates(tab) == Pair.all.map(pair => amounts.rate(pair, village.board.rate(pair)))
  expect tab.texts(css(".verdict")) == [amounts.round_trip(village.board.rates())]
  check_trail(tab, village)
  expect Pair.all.any(pair => village.board.moves(pair).size > 30)
  for pair in Pair.all { check_comic(tab, village.board, pair) }
  check_eggs(tab, village)
}

fn check_trail(tab: BrowserTab, village: Village) {
  newest_first = village.homes.goods.buttons.all[0].trail.reversed()
  expect tab.texts(css(".trail span")) == newest_first.map(hop => travels.tale(hop, village.board))
  expect tab.texts(css(".trail small")) == newest_first.map(hop => amounts.date(hop.day))
}

// The chart has room for the last thirty moves, and its first dot leads to the oldest of those.
fn check_comic(tab: BrowserTab, board: Board, pair: Pair) {
  moves = board.moves(pair).last_items(30).list()
  tab.click(css(".why", showing: amounts.rate(pair, board.rate(pair))))
  expect tab.texts(css(".comic h2")) == [strip.title(board, moves[moves.size - 1])]
  expect tab.texts(css(".chart text"))
    == moves.map(swap => amounts.figure(board.swaps[swap].deal.price))
  tab.click(css(".chart g:first-of-type circle"))
  expect tab.texts(css("figcaption")) == strip.panels(board, moves[0]).map(panel => panel.caption)
  expect tab.texts(css(".comic .date")) == [amounts.date(board.swaps[moves[0]].day)]
  tab.click("Close")
}

fn check_eggs(tab: BrowserTab, village: Village) {
  eggs = village.homes.goods.eggs

  // The figures all differ by now, so no two could be mixed up unseen.
  expect Set.of([0, eggs.fresh.size, eggs.eaten, eggs.spoiled, eggs.hatched, eggs.broken]).size == 6
  tab.click("The books")
  expect tab.texts(css(".sums dd"))[1]
    == "{eggs.fresh.size} in baskets + {eggs.eaten} eaten + {eggs.spoiled} spoiled + "
      + "{eggs.hatched} hatched + {eggs.broken} broken = {eggs.laid} laid"
}

// Those who have a yellow sack by their house.
fn sacks_drawn(tab: BrowserTab) -> List<Villager> {
  Villager.all.filter(who => {
    ink = ink_at(tab, plan.oat_store(who).x + 7.0, plan.oat_store(who).y - 7.0)
    ink.r > 220 and ink.b < 120
  })
}

// Those who are standing on their doorstep with a blue bowl.
fn bowls_drawn(tab: BrowserTab) -> List<Villager> {
  Villager.all.filter(who => {
    feet = plan.doorstep(who)
    ink = ink_at(tab, feet.x + plan.inward(feet) * 36.0, feet.y - 36.0)
    ink.b > 190 and ink.b > ink.r + 110
  })
}

fn pause_at_dawn(tab: BrowserTab, feast: Str) {
  tab.click("1x")
  hurry_to(tab, feast)
  wait(1500ms)
  tab.click("Pause")
}

test "the first village's oats and hunger show in the picture, on the sheets and in the books" {
  set_time_limit(10m)
  tab = visit()
  tab.click("Wren")
  expect tab.texts(css(".larder")) == ["Has 0 sacks of oats."]
  pause_at_dawn(tab, "First Frost")
  expect sacks_drawn(tab) == [:hattie, :mungo, :wren, :gran] and bowls_drawn(tab).is_empty()
  expect tab.texts(css(".larder")) == ["Has 1 sack of oats. Has missed 0 suppers this winter."]
  pause_at_dawn(tab, "Deep Snow")
  expect sacks_drawn(tab) == [:hattie, :mungo, :gran]
  tab.click("The books")
  expect tab.texts(css(".sums dd"))[3] == "3 by houses + 1 eaten + 0 sown = 4 brought in"
  expect tab.is_visible("No winter has finished yet.")
  tab.click("Close")
  pause_at_dawn(tab, "The Thaw")
  expect caption(tab).ends_with("The village sows the 3 sacks of oats left over.")
  tab.click("The books")
  expect tab.texts(css(".sums dd"))[3] == "0 by houses + 1 eaten + 3 sown = 4 brought in"
  tab.click("Close")

  pause_at_dawn(tab, "Lantern Night")
  expect bowls_drawn(tab) == [:wren, :gran, :alder]
  expect tab.texts(css(".larder")) == ["Has 0 sacks of oats. Has missed 1 supper this winter."]
  pause_at_dawn(tab, "The Thaw")
  expect bowls_drawn(tab).is_empty()
  tab.click("The books")
  expect tab.texts(css(".winters > *")) == [
    "Year 1",
    "Hooray, nobody went hungry! You lent 0 hens in the cold days.",
    "Year 2",
    "Wren missed 2 suppers, Gran missed 2 suppers and Alder missed 2 suppers. You lent 0 hens in the cold days.",
  ]
}

test "a new village starts blank, but only if you're sure" {
  set_time_limit(120s)
  tab = visit()
  tab.click("Pick one for me")
  watch_until(tab, "Bram gives Hattie")
  tab.click("Play")
  tab.click("New village")
  wait(5s)
  tab.click("Stay here")
  expect caption(tab).starts_with("Bram gives Hattie")
  tab.click("New village")
  tab.click("Start again")
  expect rates(tab)[1] == "? eggs to the favor" and tab.is_visible("Pick one for me")
}

test "it fits a phone, and a short laptop has the caption in view" {
  tab = visit()
  tab.resize(390, 800)
  expect not tab.overflows_horizontally(css("html"))
  tab.resize(1280, 640)
  box = tab.bounding_box(css(".caption"))
  expect box.y + box.height <= 640.0
}

test "in a narrow window, going back with the keyboard doesn't leave a rate under the picture" {
  tab = visit()
  tab.resize(375, 620)
  tab.focus("New village")
  tab.press_in("Hattie", "shift+tab")
  expect not tab.bounding_box(css(".why:focus")).overlaps(tab.bounding_box(css(".picture")))
}

test "wherever the keyboard goes, the control that has the focus can be seen" {
  set_time_limit(5m)
  (width, height, zooms) = each((375, 620, 0), (590, 620, 0), (1280, 640, 2))
  tab = visit()
  tab.click("Pause")
  tab.resize(width, height)
  for _ in 0..zooms { tab.click("Zoom in") }
  window = BoundingBox { x: 0, y: 0, width: F64(width), height: F64(height) }
  tab.focus("The Thaw")
  for (key, last) in [("tab", "New village"), ("shift+tab", "The Thaw")] {
    while not tab.is_focused(last) {
      tab.press(key)
      (control, picture) = (tab.bounding_box(css(":focus")), tab.bounding_box(css(".picture")))
      expect control.overlaps(window)
      expect control.overlaps(picture) == (tab.count(css(".picture :focus")) == 1)
    }
  }
}

test "clicking about at random breaks nothing" {
  set_time_limit(5m)
  visit().run_random_steps(60)
}
