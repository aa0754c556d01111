import ./buttons { Hop }
import ./happenings { Happening }
import ./money { Good }
import ./samples { Market, cake, first_village, leak, opened_market, play, purchase }
import ./village { Village }
import ../words/narrator { caption, verdict }

// Runs her until she stops, and returns what's in her pocket after each lap.
fn run(edit market: Market) -> List<Int> {
  var rng = random.new(1), pockets = List<Int>()
  var trip = notice_gap(market.board) else return []
  while plan_lap(trip, market.board, market.goods, edit rng) is some(deals) {
    for deal in deals { market.settle(deal) }
    pockets.push(market.goods.holding(:pip, :button))
    trip.lap += 1
  }

  pockets
}

fn stocked_market() -> Market {
  var market = opened_market()
  for who in grown_ups { market.goods.eggs.lay(who, 8, 0) }
  market
}

test "she stays home while the triangle is shut" {
  expect notice_gap(opened_market().board) is none
}

test "each lap earns half as much, until one earns nothing and the triangle is shut" {
  var market = stocked_market()
  market.settle(purchase(leak, :favor_in_buttons, 1, 10))
  expect run(edit market) == [22, 24, 25, 25]
  expect market.board.rates()?.gape() == 0
  expect profit(market.board) == 7
}

test "whatever the gap, she closes it and ends with only buttons" {
  var market = stocked_market()
  market.settle(purchase(leak, :favor_in_buttons, 1, each(6..12)))
  market.settle(purchase(cake, :egg_in_buttons, 4, each(8..16)))
  _ = run(edit market)
  earned = profit(market.board)
  expect market.board.rates()?.gape() == 0 and earned >= 0
  expect Good.all.map(good => market.goods.holding(:pip, good)) == [18 + earned, 0, 0]
}

test "the gap is blamed on the swap that opened it, and not on a later one that narrowed it" {
  var market = stocked_market()
  market.settle(purchase(leak, :favor_in_buttons, 1, 10))
  market.settle(purchase(cake, :egg_in_buttons, 3, 7))
  _ = run(edit market)
  expect market.board.cause_of(market.board.swaps.size - 1) == leak
}

fn blamed(board: Board) -> Happening? { board.cause_of((try notice_gap(board)).opened_by) }

test "a gap that points the other way is blamed on its opener too" {
  var market = opened_market()
  market.settle(purchase(cake, :egg_in_buttons, 3, 10))
  market.settle(purchase(leak, :favor_in_buttons, 1, 7))
  expect market.board.rates()?.opening()?.way == Way.favor_first
  expect blamed(market.board) == cake
}

test "a swap that only narrowed an earlier gap isn't blamed for the next one" {
  goat = Happening { day: 0, who: :odile, incident: :goat }
  var market = opened_market()

  // A favor's worth of eggs costs 11 buttons, and a favor goes from 6 to 10, and then past it.
  market.settle(purchase(cake, :egg_in_buttons, 3, 11))
  market.settle(purchase(leak, :favor_in_buttons, 1, 10))
  market.settle(purchase(goat, :favor_in_buttons, 1, 13))
  expect blamed(market.board) == goat
}

// What one button would come back as, going eggs first, after each swap. It's worked out from the
// bare prices, so that it shares nothing with the code that it checks.
fn returns(board: Board) -> List<F64> {
  var prices = [2.0, 3.0, 6.0], found = List<F64>()
  for swap in board.swaps {
    prices[Int(swap.deal.pair)] = F64(swap.deal.price.coins) / F64(swap.deal.price.wares)
    found.push(prices[2] / (prices[0] * prices[1]))
  }

  found
}

const rounding = 1e-9

test "every gap is blamed on the hardest push since it opened" {
  play(each(0..8), days: 32, meddling: each(0.0, 0.2), (_, village) => {
    some(:round_trip(trip)) = village.deal_on_stage()?.reason else return
    forward = returns(village.board)[..trip.seen_after].list()
    is_forward = forward[trip.seen_after - 1] > 1.0
    gains = forward.map(gain => if is_forward { gain } else { 1.0 / gain })
    opened_at = (gains.find_last_where(gain => gain < 1.0 + rounding) else panic("never shut")) + 1
    expect opened_at <= trip.opened_by < trip.seen_after
    blamed_push = gains[trip.opened_by] / gains[trip.opened_by - 1]
    for at in opened_at..trip.seen_after {
      expect gains[at] / gains[at - 1] < blamed_push + rounding
    }
  })
}

test "an open triangle always has a swap to blame" {
  play(each(0..8), days: 32, meddling: each(0.0, 0.2), (_, village) => {
    expect (notice_gap(village.board) is none) == (village.board.rates()?.opening() is none)
  })
}

test "she doesn't set off if nobody has the eggs" {
  var market = opened_market()
  market.settle(purchase(leak, :favor_in_buttons, 1, 10))
  market.goods.eggs.lose(:hattie, 30, :spoiled)
  expect run(edit market).is_empty()
}

test "she doesn't set off without the stake" {
  var market = stocked_market()
  market.settle(purchase(leak, :favor_in_buttons, 1, 10))
  kept = each(5, 6)
  hop = Hop { day: 0, from: :pocket(:pip), to: :pocket(:gran), passage: :gift }
  market.goods.buttons.move(18 - kept, hop)
  expect run(edit market).is_empty() == (kept == 5)
}

test "she asks for less if nobody can pay the chalked rate" {
  var market = stocked_market()
  market.settle(purchase(leak, :favor_in_buttons, 1, 10))
  market.trim_pockets(8)

  // Nobody has more than 8 buttons, so 6 for 10 becomes 7 for 9, and then 7 for 8.
  expect run(edit market) == [19, 19]
}

test "it takes a profit of two buttons to make her drop everything" {
  (buttons, is_worth_it) = each((6, false), (7, false), (8, true))
  var market = opened_market()
  market.settle(purchase(leak, :favor_in_buttons, 1, buttons))
  expect is_tempted(market.board) == is_worth_it
}

test "she saves the only neighbor who has eggs for the egg deal" (seed: u8) {
  var market = opened_market(), rng = random.new(seed)
  market.settle(purchase(cake, :egg_in_buttons, 2, 6))
  trip = notice_gap(market.board) else panic("no gap")
  expect plan_lap(trip, market.board, market.goods, edit rng) is not none
}

test "Pip never lets an open triangle go unnoticed until evening" {
  var village = Village(each(0..4)), noticed_on = -1
  while village.homes.day < 16 {
    village.step()
    if village.scene == :pip_notices { noticed_on = village.homes.day }
    is_dusk = if village.feast() == :lanterns {
      village.scene == :party
    } else {
      village.scene is :supper(_)
    }

    if is_dusk {
      expect noticed_on == village.homes.day or village.board.rates()?.gape() == 0
    }
  }
}

test "left alone, Pip runs once a day at most, so a later gap stays open overnight" {
  var days_run = List<Int>(), was_shut = false, reopened = 0
  play(each(0..8), days: 32, (_, village) => {
    is_shut = village.board.rates()?.gape() == 0
    match village.scene {
      :dawn(_, _, _) => was_shut = false
      :pip_notices => {
        expect not days_run.has(village.homes.day)
        days_run.push(village.homes.day)
      }
      :pip_rests(_) => was_shut = is_shut
      :supper(_) if was_shut and not is_shut => reopened += 1
      else => {}
    }
  })

  expect reopened > 0
}

test "on the first Lantern Night, Pip doesn't squint until the day's first errand is over" {
  expect caption(first_village(presses: 237)).starts_with("Lantern Night.")
    and first_village(presses: 237).homes.day == 7
  expect caption(first_village(presses: 240)).starts_with("Odile gives Mungo")
  expect caption(first_village(presses: 241)).starts_with("Pip squints")
}

test "meddling brings Pip out again on the same day, if a lap would make two buttons" {
  var outcomes = List<Bool>()
  for seed in 0..12 {
    var village = Village(seed)
    while village.scene is not :pip_rests(_) { village.step() }
    village.meddle(:lend_hen, :wren)
    while village.scene is not :swap(_) { village.step() }
    is_worth_it = is_tempted(village.board)
    village.step()
    expect (village.scene == :pip_notices) == is_worth_it
    outcomes.push_unique(is_worth_it)
  }

  expect outcomes.size == 2
}

test "if your meddling brings a swap between her laps, Pip starts again from the new rates" {
  var village = first_village()
  while village.deal_on_stage()?.visitor != Villager.pip { village.step() }
  village.meddle(:lend_hen, :wren)
  while village.deal_on_stage()?.visitor != Villager.wren { village.step() }
  while village.deal_on_stage()?.visitor != Villager.pip { village.step() }
  some(:round_trip(trip)) = village.deal_on_stage()?.reason else panic("she isn't on a lap")
  expect village.homes.day == 0 and trip.lap == 0 and trip.seen_after == village.board.swaps.size
}

test "however narrow the gap, Pip never runs on a board that she hasn't read" {
  play(each(0..6), meddling: 0.2, (_, village) => {
    some(:round_trip(trip)) = village.deal_on_stage()?.reason else return
    expect village.board.swaps[trip.seen_after..].all(swap => swap.deal.visitor == :pip)
  })
}

test "Pip is said to be done only if she is, and always when supper finds the triangle open" {
  play(each(0..3), days: 8, meddling: each(0.0, 0.1), (_, village) => {
    is_said = verdict(village).ends_with("Pip is done for the day.")
    is_open = verdict(village).starts_with("Open!")
    if village.scene is :supper(_) { expect is_said == is_open }
    if not is_said { return }
    expect is_open
    var later = copy village
    while later.homes.day == village.homes.day {
      expect later.scene != :pip_notices and later.deal_on_stage()?.visitor != Villager.pip
      later.step()
    }
  })
}

test "Pip never loses, and nearly always shuts the triangle" {
  var village = Village(each(0..4)), pocket = 0, runs = 0, shut = 0
  while village.homes.day < 24 {
    village.step()
    if village.scene == :pip_notices { pocket = village.homes.pocket(:pip) }
    :pip_rests(takings) = village.scene else continue
    expect takings >= 0
    expect Good.all.map(good => village.homes.goods.holding(:pip, good)) == [pocket + takings, 0, 0]
    runs += 1
    if village.board.rates()?.gape() == 0 { shut += 1 }
  }

  expect shut * 4 >= runs * 3
  expect profit(village.board) >= 40
}

test "if you interrupt Pip, she still counts the lap that she had already run" {
  var village = first_village()
  while village.deal_on_stage()?.visitor != Villager.pip { village.step() }
  pocket = village.homes.pocket(:pip)
  village.meddle(:lend_hen, :wren)
  while village.scene is not :pip_rests(_) { village.step() }
  expect village.scene == :pip_rests(village.homes.pocket(:pip) - pocket)
}

test "however you meddle, each of Pip's runs ends with just what her pocket has gained" {
  var pocket_at_first: Int? = none
  play(each(0..6), meddling: each(0.0, 0.05, 0.3), (_, village) => {
    pocket = village.homes.pocket(:pip)
    match village.scene {
      :pip_notices if pocket_at_first is none => pocket_at_first = pocket
      :pip_rests(takings) => expect pocket_at_first.take() == pocket - takings
      :supper(_) => expect pocket_at_first is none
      else => {}
    }
  })
}
