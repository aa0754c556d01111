import ./samples { before_supper, homes_with, play }
import ./village { Village }
import ../words/narrator
import ../words/strip

// Plays on until a caption has these words in it, and returns them all, apart from the haggling.
fn tell_until(edit village: Village, words: Str) -> List<Text> {
  var told = List<Text>()
  loop {
    village.step()
    caption = narrator.caption(village)
    if village.scene is not :haggle(_) { told.push(caption) }
    if caption.contains(words) { return told }
  }
}

fn bare(name: Str) -> Text {
  "{name}'s cupboard is bare, with no eggs and no oats for supper."
}

test "an egg costs the chalked rate rounded up, or half as much again below 14 eggs" {
  (hatties, price) = each((8, 2), (7, 3))
  var homes = homes_with([hatties, 0, 1, 3, 0, 1, 1])
  homes.goods.favors.pay(:gran, :wren)
  _ = homes.oats.bring_in(edit homes.goods.favors, :wren)
  var village = before_supper(homes, four_eggs_cost: 7)
  expect tell_until(edit village, "to bed") == [
    bare("Bram"),
    "Bram gives Hattie {price} buttons for 1 egg. The rate rises from 1¾ to {price} buttons to the egg.",
    "The village eats 6 eggs and 1 bowl of porridge for supper. Nobody goes to bed hungry.",
  ]
  expect strip.panels(village.board, 4)[1].caption.ends_with("only 13 eggs.") == (hatties == 7)
}

// There are six eggs between seven people, and Wren has 4 buttons.
fn lean_evening(seed: Int = 1, hungry: [Villager] = []) -> Village {
  var homes = homes_with([2, 0, 1, 2, 0, 1, 0])
  homes.move_buttons(6, :pocket(:wren), :pocket(:pip), :gift)
  homes.winter.hungry.extend(hungry)
  before_supper(homes, seed: seed)
}

test "a short pocket pays with a favor, nobody sells a last egg, and Pip stays in" {
  var village = lean_evening()
  expect tell_until(edit village, "to bed") == [
    bare("Bram"),
    "Bram gives Hattie 3 buttons for 1 egg. The rate rises from 2 to 3 buttons to the egg.",
    bare("Wren"),
    "Wren gives Mungo a favor for 1 egg. The rate falls from 3 to 1 egg to the favor.",
    bare("Alder"),
    "Alder finds nobody with an egg to spare. No swap, so no rate moves.",
    "The village eats 6 eggs for supper. Alder goes to bed hungry.",
  ]
  expect strip.panels(village.board, 4).map(panel => panel.caption)[..2]
    == [bare("Bram"), "So Bram is in a hurry to get an egg, and the whole village has only 6 eggs."]
}

test "last night's hungry go first, and are hungry until they've eaten" {
  var village = lean_evening(hungry: [:alder])
  told = tell_until(edit village, "Wren finds nobody")
  expect told[1].starts_with("Alder gives Hattie 3 buttons for 1 egg.")
  expect told[3].starts_with("Bram gives Mungo 5 buttons for 1 egg.")
  expect village.homes.winter.hungry == [:alder]
  village.step()
  expect village.homes.winter.hungry == [:wren]
}

// Gran's sale, or a lap of Pip's after it, may leave Alder with an egg, or somebody else without.
test "a hen that's lent before supper sends out whoever then has no egg, even a second time" {
  var second_trips = 0
  for seed in 0..12 {
    var village = lean_evening(seed: seed)
    _ = tell_until(edit village, "Alder finds nobody")
    village.meddle(:lend_hen, :gran)
    story = tell_until(edit village, "for supper")
    expect story[0] == "You lend Gran a hen, who lays 5 eggs on the spot."
    while village.scene is not :supper(_) {
      who = grown_ups.first_where(who => village.homes.basket(who) == 0) else panic("all have eggs")
      expect narrator.caption(village) == bare(who.title)
      expect tell_until(edit village, "for supper")[0].starts_with("{who.title} gives")
      if who == :alder { second_trips += 1 }
    }

    expect village.scene is :supper(supper) and supper.eggs == 7 and supper.hungry.is_empty()
  }

  expect second_trips > 0
}

test "a hen that's lent at supper is too late for that night" {
  var village = lean_evening()
  _ = tell_until(edit village, "to bed")
  village.meddle(:lend_hen, each(Villager.gran, Villager.alder))
  village.step()
  expect village.scene is :dawn(_, _, _) and village.homes.winter.hungry == [:alder]
}

test "after a snip, those with nothing go out once more, even if it's in vain" {
  var village = before_supper(homes_with([0, 0, 0, 0, 0, 0, 0]))
  _ = tell_until(edit village, "Alder finds nobody")
  village.meddle(:snip_coat, :gran)
  expect tell_until(edit village, "to bed").count(told => told.contains("finds nobody")) == 7
}

test "somebody who's lent a hen at their bare cupboard doesn't go out for an egg" {
  var village = lean_evening()
  _ = tell_until(edit village, bare("Bram"))
  village.meddle(:lend_hen, :bram)
  expect tell_until(edit village, "You lend Bram").size == 1
}

test "a hen that's lent before they set off counts toward the door, the price and the strip" {
  (hens, price, ending) = each((1, 3, "only 11 eggs."), (2, 2, "it shows."))
  var village = lean_evening()
  _ = tell_until(edit village, bare("Bram"))
  for _ in 0..hens { village.meddle(:lend_hen, :gran) }
  expect tell_until(edit village, "gives")[0].starts_with("Bram gives Gran {price} buttons")
  expect strip.panels(village.board, 4)[1].caption.ends_with(ending)
}

test "however you meddle, people go hungry just when it's cold and there's nothing to be had" {
  var turned_away = List<Villager>()
  play(each(0..6), meddling: each(0.0, 0.02, 0.3), (before, after) => {
    if after.scene is :no_takers(told) and told.incident == :bare_cupboard {
      turned_away.push(told.who)
    }

    :supper(supper) = after.scene else return
    homes = before.homes
    unfed = grown_ups.filter(who => homes.basket(who) + homes.oats.count(who) == 0)
    expect supper.hungry == unfed.filter(_ => homes.day % 8 >= 5)
    for who in supper.hungry {
      expect turned_away.has(who) and Villager.all.all(other => homes.basket(other) < 2)
    }

    turned_away.clear()
  })
}

test "left alone, hard winters make eggs dear and people hungry, and mild ones seldom do" {
  set_time_limit(120s)
  var prices = [0.0, 0.0], hungry_winters = [0, 0]
  for seed in 0..20 {
    var village = Village(seed)
    while village.homes.day < 6 * 8 {
      village.step()
      if village.feast() != :lanterns or village.scene is not :supper(_) { continue }
      kind = village.homes.day / 8 % 2
      prices[kind] += village.board.rate(:egg_in_buttons)?.each() else panic("no rate")
      if not village.homes.winter.missed.is_empty() { hungry_winters[kind] += 1 }
    }
  }

  // There were sixty winters of each kind.
  (mild, hard) = (0, 1)
  expect prices[hard] * 3.0 >= prices[mild] * 4.0
  expect hungry_winters[hard] >= 20 and hungry_winters[mild] <= 6
}
