import ../rules/favors { Favors }
import ../rules/happenings { Happening }
import ../rules/people { Villager, grown_ups }
import ../rules/samples { cake, first_village, leak, opened_market, play, purchase }

test "a swap's caption says who gave what, and which way the rate went" {
  var market = opened_market()
  deal = purchase(cake, :egg_in_buttons, 3, 8)
  market.settle(deal)
  market.settle(deal)
  expect handover(deal) == "Bram gives Hattie 8 buttons for 3 eggs."
  expect effect(market.board, 0) == "That's chalked up as 2 buttons to the egg."
  expect effect(market.board, 3) == "The rate rises from 2 to 2⅔ buttons to the egg."
  expect effect(market.board, 4) == "The rate stays at 2⅔ buttons to the egg."
}

test "all through a lap, its caption gives the same three deals" {
  var village = first_village(), captions = List<Text>()
  while village.scene != :pip_notices { village.step() }
  while village.scene is not :pip_rests(_) {
    village.step()
    captions.push_unique(caption(village))
  }

  expect captions == [
    "Pip is off! 6 buttons → 3 eggs → a favor → 8 buttons.",
    "Lap 2. The neighbors get wise: 6 buttons → 3 eggs → a favor → 7 buttons.",
    "Lap 3. The neighbors get wise: 6 buttons → 3 eggs → a favor → 6 buttons.",
    "Snap! That lap broke even, so the triangle is shut. Pip is 3 buttons richer.",
  ]
}

fn caption_after(presses: Int) -> Text { caption(first_village(presses: presses)) }

test caption_after {
  95  => "The scarecrows are married, and everybody dances."
  270 => "It's the longest night, and the whole village carries lanterns round the square."
  447 => "A cruel frost! Bram sews 8 buttons on his coat, and the village sews 48 in all."
  476 => "Wren can't find a deal. No swap, so no rate moves."
}

test "every scene of two years has a caption" {
  var village = Village(each(0..3))
  while village.homes.day < 16 {
    expect not caption(village).is_blank()
    village.step()
  }
}

test "when several baskets go off at once, the caption counts the neighbors' eggs too" {
  var village = first_village()
  while village.homes.goods.eggs.spoiled == 0 { village.step() }
  expect village.homes.goods.eggs.spoiled == 17
  expect caption(village)
    == "Odile has kept too many eggs too long, and has to throw out 7. The neighbors lose 10 more."
}

test "the dawn's caption tells of buttons that were sewn on overnight" {
  var village = first_village()
  village.meddle(:snip_coat, :gran)
  while village.homes.day == 0 { village.step() }
  expect caption(village)
    == "Hatching Day. The hens lay 14 eggs. Last night's sewing took 2 buttons."
}

// How many eggs and sacks came or went, and how many buttons moved, all added together.
fn things_changed(before: Village, after: Village) -> Int {
  (was, now) = (before.homes.goods, after.homes.goods)
  var changed = (now.eggs.fresh.size - was.eggs.fresh.size).abs()
  changed += (after.homes.oats.sacks.size - before.homes.oats.sacks.size).abs()
  for id, button in now.buttons.all {
    if button.place != was.buttons.all[id].place { changed += 1 }
  }

  changed
}

fn numbers_in(words: Str) -> List<Int> {
  words.replace(".", "").words().list().filter_map(word => word.to_int())
}

test "outside a swap, a caption's numbers add up to all that came, went or moved" {
  play(each(0..6), meddling: each(0.0, 0.2), (before, after) => {
    (changed, words) = (things_changed(before, after), caption(after))
    if changed == 0 or after.scene is :swap(_) { return }
    if after.scene is :yank(_) {
      expect numbers_in(words) == [changed, changed]  // It gives the favors, and then the sacks.
      return
    }

    if after.scene is :news(news) and news.incident == :frost {
      most = Villager.all.map(who => after.homes.coat(who) - before.homes.coat(who)).max()
      expect numbers_in(words) is [own, total] and own == most and total == changed
      return
    }

    told = if words.contains("an egg") { 1 } else { numbers_in(words).sum() }

    // These say in so many words that others have a share, and give the figure for one of them.
    if words.contains("Everyone") or words.contains("stockings") {
      expect 0 < told <= changed
    } else {
      expect told == changed
    }
  })
}

test "a keen seller's caption says that the rate falls" {
  var market = opened_market()
  idle = Happening { day: 0, who: :wren, incident: :idle }
  deal = Deal { ..purchase(idle, :favor_in_buttons, 1, 4), is_buying: false }
  market.settle(deal)
  expect handover(deal) == "Wren gives Hattie a favor for 4 buttons."
  expect effect(market.board, 3) == "The rate falls from 6 to 4 buttons to the favor."
}

test "when Pip gives up, the caption doesn't call the triangle shut" {
  var market = opened_market()
  expect pips_day(market.board, 1)
    == "Somebody else's swap has shut the triangle. Pip is 1 button richer."
  market.settle(purchase(leak, :favor_in_buttons, 1, 7))
  expect pips_day(market.board, 0)
    == "There aren't the goods for a lap, so the triangle stays open. Pip makes nothing this time."
}

test "Pip gets the credit just when hers was the swap that was last seen to shut the triangle" {
  var was_beaten_to_it = false, was_followed = false
  for seed in 0..12 {
    var shut_by: Villager? = none
    play(seed, meddling: 0.2, (before, village) => {
      is_shut = village.board.rates()?.gape() == 0
      if is_shut and before.board.rates()?.gape() != 0 {
        shut_by = village.deal_on_stage()?.visitor
      }

      if village.scene is not :pip_rests(_) { return }
      is_hers = shut_by == Villager.pip
      expect caption(village).starts_with("Snap!") == (is_shut and is_hers)
      expect caption(village).starts_with("Somebody else's") == (is_shut and not is_hers)
      expect caption(village).contains("stays open") == not is_shut
      if is_shut and not is_hers { was_beaten_to_it = true }
      if is_shut and is_hers and village.board.swaps.last()?.deal.visitor != Villager.pip {
        was_followed = true
      }
    })
  }

  expect was_beaten_to_it and was_followed
}

test "a yank's caption has the holder pulling, and the debtors out of bed" {
  var favors = Favors()
  favors.pay(:bram, :wren)
  favors.pay(:gran, :wren)
  favors.pay(:bram, :wren)
  expect yank(favors.strings)
    == "Wren calls in 3 favors, and yanks Bram and Gran out of bed to bring in 3 sacks of oats!"
}

test "on the second Harvest night, Mungo's five debtors are listed with commas" {
  var village = first_village()
  while village.homes.day < 12 or not caption(village).starts_with("Mungo calls in") {
    village.step()
  }

  expect village.homes.day == 12
  expect caption(village).contains("yanks Alder, Odile, Gran, Wren and Bram out of bed")
}

test cold_supper {
  Supper { eggs: 6, porridge: 1 }                                =>
    "The village eats 6 eggs and 1 bowl of porridge for supper. Nobody goes to bed hungry."
  Supper { eggs: 6, hungry: [:alder] }                           =>
    "The village eats 6 eggs for supper. Alder goes to bed hungry."
  Supper { eggs: 1, porridge: 3, hungry: [:bram, :wren, :gran] } => "The village eats 1 egg and 3 bowls of porridge for supper. Bram, Wren and Gran go to bed hungry."
  Supper { porridge: 7 }                                         => "The village eats 7 bowls of porridge for supper. Nobody goes to bed hungry."
  Supper { hungry: grown_ups }                                   => "There's nothing for supper. Hattie, Bram, Odile, Mungo, Wren, Gran and Alder go to bed hungry."
}

test "the first cold supper has both eggs and porridge" {
  var village = first_village()
  while village.feast() != :first_frost or village.scene is not :supper(_) { village.step() }
  expect caption(village).contains("6 eggs and 1 bowl of porridge")
}

test "at the first Wedding, four baskets are empty, and nobody is hungry" {
  var village = first_village()
  while village.scene != :party { village.step() }
  expect grown_ups.count(who => village.homes.basket(who) == 0) == 4
  village.step()
  expect caption(village) == "The village eats 3 eggs for supper, and goes to bed."
  expect village.homes.winter.hungry.is_empty()
}

test "Pip keeps the credit for shutting the triangle when a later swap moves nothing" {
  var village = first_village(presses: 183)
  village.meddle(:lend_hen, :hattie)
  for _ in 183..191 { village.step() }
  expect caption(village)
    == "Hattie gives Bram 5 eggs for a favor. The rate stays at 5 eggs to the favor."
  village.step()
  expect caption(village)
    == "Snap! That lap broke even, so the triangle is shut. Pip is 7 buttons richer."
}

test "Pip doesn't get the credit when Mungo's swap shuts the triangle" {
  var village = first_village(presses: 11)
  village.meddle(:lend_hen, :mungo)
  for _ in 11..19 { village.step() }
  expect caption(village).starts_with("Mungo gives Gran 4 eggs for a favor.")
  village.step()
  expect caption(village) == "Somebody else's swap has shut the triangle. Pip is 2 buttons richer."
}
