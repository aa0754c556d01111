import ./buttons { gross }
import ./money { Price }
import ./samples { first_village, random_meddle }

// Skips to just before supper, with these homes and this board. Tests start from `before_supper` in
// samples.tests. This part of it is here because no other file may write a village's fields.
pub fn skip_to_supper(edit village: Village, homes: Homes, board: Board) {
  plan = plan_day(feast_on(homes.day))
  evening = plan[(plan.find(:supper) else panic("every day has a supper"))..]
  village = Village { ..village, homes, board, scene: :party, agenda: evening }
}

// Somebody who can't see the books, and notes down only what the scenes show.
type Onlooker {
  prices: Map<Pair, Price> = Map(),
  news: List<Happening> = [],
  haggled: Deal? = none,
}

fn Onlooker.watch(edit self, village: Village) {
  match village.scene {
    :news(happening) => @news.push(happening)
    :haggle(deal) => @haggled = deal
    :swap(number) => {
      deal = @haggled.take() else panic("there was a swap that nobody haggled over")
      if @prices.has(deal.pair) {
        expect village.board.cause_of(number) is some(cause) and @news.has(cause)
      }

      @prices[deal.pair] = deal.price
    }
    else => {}
  }

  for pair in Pair.all { expect village.board.rate(pair) == @prices.get(pair) }
}

fn check_the_books(homes: Homes) {
  eggs = homes.goods.eggs
  in_baskets = Villager.all.sum(who => homes.basket(who))
  expect in_baskets + eggs.eaten + eggs.spoiled + eggs.hatched + eggs.broken == eggs.laid
  expect Villager.all.sum(who => homes.pocket(who) + homes.coat(who)) == gross
  expect Villager.all.sum(who => homes.goods.holding(who, :favor)) == 0
}

test "for two years, every rate is one that was seen, for a reason that was seen" {
  var village = Village(each(0..6)), onlooker = Onlooker {}
  while village.homes.day < 17 {
    village.step()
    onlooker.watch(village)
    check_the_books(village.homes)
  }
}

test "the rules hold however you meddle" (seed: u8, plots: List<(u8, Meddle, Villager)>) {
  set_time_limit(120s)
  var village = Village(seed), onlooker = Onlooker {}
  for (pause, meddle, who) in plots {
    village.meddle(meddle, who)
    for _ in 0..pause % 24 {
      village.step()
      onlooker.watch(village)
    }

    check_the_books(village.homes)
  }
}

test "a meddler who never lets up can't break a deal or a lap" {
  var village = Village(each(0..3)), onlooker = Onlooker {}, rng = random.new(1)
  while village.homes.day < 16 {
    if rng.chance(0.3) {
      (deed, who) = random_meddle(edit rng)
      village.meddle(deed, who)
    }

    village.step()
    onlooker.watch(village)
    if village.scene is :supper(_) {
      expect village.homes.basket(:pip) == 0 and village.homes.goods.holding(:pip, :favor) == 0
      check_the_books(village.homes)
    }
  }
}

test "meddling is told in the order that it was done, after the opening swaps" {
  var village = Village(1), told = List<Villager>()
  village.meddle(:lend_hen, :wren)
  village.meddle(:snip_coat, :gran)
  while told.size < 2 {
    village.step()
    if village.scene is :news(happening) { told.push(happening.who) }
  }

  expect told == [:wren, :gran] and village.board.cause_of(3)?.incident == Incident.lent_hen
}

test "whenever you meddle, it's told once, and before the next supper" {
  var village = Village(each(0..3)), rng = random.new(1), waiting = List<Happening>()
  while village.homes.day < 16 {
    if rng.chance(0.2) {
      (deed, who) = random_meddle(edit rng)
      if village.meddle(deed, who) is some(happening) { waiting.push(happening) }
    }

    village.step()
    if village.scene is :news(news) and news.incident is :lent_hen | :snipped | :shivering {
      expect waiting.remove(0) == news
    }

    expect village.untold() == waiting
    if village.scene is :supper(_) { expect waiting.is_empty() }
  }
}

test "a coat that's snipped at night is still open when its owner finds out" {
  var village = first_village()
  while not (village.feast() == :first_frost and village.scene is :supper(_)) { village.step() }
  village.meddle(:snip_coat, :gran)
  while village.scene is not :news(_) { village.step() }
  expect village.scene == :news(Happening { day: 5, who: :gran, incident: :shivering, count: 6 })
  expect village.homes.coat(:gran) == 0
}

test "there are three hens to lend, and they come home after two nights" {
  var village = Village(1)
  expect village.meddle(:lend_hen, :pip) is none
  for _ in 0..3 { expect village.meddle(:lend_hen, :bram) is not none }
  expect village.meddle(:lend_hen, :bram) is none
  while village.homes.day < 2 {
    expect village.homes.spare_hens() == 0
    village.step()
  }

  expect village.homes.spare_hens() == 3
}

test "harvest night yanks every debtor, and leaves no strings" {
  var village = Village(1), yanked = List<Favor>()
  while not (village.feast() == :harvest and village.scene is :supper(_)) { village.step() }
  strings = copy village.homes.goods.favors.strings
  while village.feast() == :harvest {
    village.step()
    if village.scene is :yank(favors) { yanked.extend(favors) }
  }

  expect strings.size > 0 and yanked.size == strings.size
  expect strings.all(favor => yanked.has(favor)) and village.homes.goods.favors.strings.is_empty()
}

test "after ten years the rates are still sensible" {
  var village = Village(7)
  while village.homes.day < 80 { village.step() }
  expect village.board.swaps.all(swap => swap.deal.price.coins <= 24)
}

// Each is the day, who knocked, at whose door, what they gave and what they got.
test "left alone, the first village makes these swaps up to its first Harvest night" {
  var village = first_village()
  while village.scene is not :yank(_) { village.step() }
  swaps = village.board.swaps.map(swap => {
    lots = [swap.deal.given(), swap.deal.got()].map(lot => "{lot.count}{lot.good.name[..1]}")
    "{swap.day} {swap.deal.visitor.name} {swap.deal.host.name} {lots.join(" ")}"
  })

  expect swaps == [
    "0 bram hattie 1f 3e", "0 wren mungo 6b 3e", "0 alder gran 6b 1f",
    "0 bram alder 8b 1f", "0 pip mungo 6b 3e", "0 pip hattie 3e 1f",
    "0 pip gran 1f 8b", "0 pip odile 6b 3e", "0 pip wren 3e 1f",
    "0 pip mungo 1f 7b", "0 pip hattie 6b 3e", "0 pip odile 3e 1f",
    "0 pip alder 1f 6b", "0 hattie odile 4e 6b", "1 mungo odile 9b 4e",
    "1 mungo odile 4e 7b", "1 bram mungo 9b 1f", "1 pip hattie 6b 3e",
    "1 pip mungo 3e 1f", "1 pip wren 1f 9b", "1 pip bram 7b 3e",
    "1 pip odile 3e 1f", "1 pip mungo 1f 8b", "1 pip gran 7b 3e",
    "1 pip hattie 3e 1f", "1 pip bram 1f 7b", "2 bram odile 1f 2e",
    "2 pip wren 5b 2e", "2 pip bram 2e 1f", "2 pip mungo 1f 7b",
    "2 pip wren 5b 2e", "2 pip alder 2e 1f", "2 pip odile 1f 6b",
    "2 pip alder 5b 2e", "2 pip mungo 2e 1f", "2 pip bram 1f 5b",
    "2 odile hattie 4e 7b", "2 wren bram 7b 1f", "3 hattie mungo 3e 1f",
    "3 mungo bram 4e 1f", "3 hattie bram 10b 4e", "3 pip mungo 7b 1f",
    "3 pip hattie 1f 4e", "3 pip gran 4e 10b", "3 pip odile 8b 1f",
    "3 pip gran 1f 4e", "3 pip alder 4e 9b", "3 pip gran 8b 1f",
    "3 pip alder 1f 4e", "3 pip mungo 4e 8b", "4 mungo wren 5e 1f",
    "4 pip mungo 8b 1f", "4 pip wren 1f 5e", "4 pip gran 5e 10b",
    "4 pip mungo 8b 1f", "4 pip gran 1f 5e", "4 pip bram 5e 9b",
    "4 pip alder 8b 1f", "4 pip hattie 1f 5e", "4 pip bram 5e 8b",
    "4 hattie mungo 1f 5b",
  ]
}
