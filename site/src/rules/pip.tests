import ./buttons { Hop }
import ./happenings { Happening }
import ./money { Good }
import ./samples { Market, cake, leak, opened_market, play, purchase }

// Runs her until she stops, and returns what's in her pocket after each lap.
fn run(edit market: Market) -> List<Int> {
  var rng = random.new(1), pockets = List<Int>()
  var trip = notice_gap(market.board) else return []
  while plan_lap(trip, market.board, market.goods, edit rng) is some(deals) {
    for deal in deals { market.settle(deal) }
    pockets.push(market.goods.holding(:pip, :button))
    trip.lap += 1
  }

  pockets
}

fn stocked_market() -> Market {
  var market = opened_market()
  for who in grown_ups { market.goods.eggs.lay(who, 8, 0) }
  market
}

test "she stays home while the triangle is shut" {
  expect notice_gap(opened_market().board) is none
}

test "each lap earns half as much, until one earns nothing and the triangle is shut" {
  var market = stocked_market()
  market.settle(purchase(leak, :favor_in_buttons, 1, 10))
  expect run(edit market) == [22, 24, 25, 25]
  expect market.board.rates()?.gape() == 0
  expect profit(market.board) == 7
}

test "whatever the gap, she closes it and ends with only buttons" {
  var market = stocked_market()
  market.settle(purchase(leak, :favor_in_buttons, 1, each(6..12)))
  market.settle(purchase(cake, :egg_in_buttons, 4, each(8..16)))
  _ = run(edit market)
  earned = profit(market.board)
  expect market.board.rates()?.gape() == 0 and earned >= 0
  expect Good.all.map(good => market.goods.holding(:pip, good)) == [18 + earned, 0, 0]
}

test "the gap is blamed on the swap that opened it, and not on a later one that narrowed it" {
  var market = stocked_market()
  market.settle(purchase(leak, :favor_in_buttons, 1, 10))
  market.settle(purchase(cake, :egg_in_buttons, 3, 7))
  _ = run(edit market)
  expect market.board.cause_of(market.board.swaps.size - 1) == leak
}

fn blamed(board: Board) -> Happening? { board.cause_of((try notice_gap(board)).opened_by) }

test "a gap that points the other way is blamed on its opener too" {
  var market = opened_market()
  market.settle(purchase(cake, :egg_in_buttons, 3, 10))
  market.settle(purchase(leak, :favor_in_buttons, 1, 7))
  expect market.board.rates()?.opening()?.way == Way.favor_first
  expect blamed(market.board) == cake
}

test "a swap that only narrowed an earlier gap isn't blamed for the next one" {
  goat = Happening { day: 0, who: :odile, incident: :goat }
  var market = opened_market()

  // A favor's worth of eggs costs 11 buttons, and a favor goes from 6 to 10, and then past it.
  market.settle(purchase(cake, :egg_in_buttons, 3, 11))
  market.settle(purchase(leak, :favor_in_buttons, 1, 10))
  market.settle(purchase(goat, :favor_in_buttons, 1, 13))
  expect blamed(market.board) == goat
}

// What one button would come back as, going eggs first, after each swap. It's worked out from the
// bare prices, so that it shares nothing with the code that it checks.
fn returns(board: Board) -> List<F64> {
  var prices = [2.0, 3.0, 6.0], found = List<F64>()
  for swap in board.swaps {
    prices[Int(swap.deal.pair)] = F64(swap.deal.price.coins) / F64(swap.deal.price.wares)
    found.push(prices[2] / (prices[0] * prices[1]))
  }

  found
}

const rounding = 1e-9

test "every gap is blamed on the hardest push since it opened" {
  play(each(0..8), days: 32, meddling: each(0.0, 0.2), (_, village) => {
    some(:round_trip(trip)) = village.deal_on_stage()?.reason else return
    forward = returns(village.board)[..trip.seen_after].list()
    is_forward = forward[trip.seen_after - 1] > 1.0
    gains = forward.map(gain => if is_forward { gain } else { 1.0 / gain })
    opened_at = (gains.find_last_where(gain => gain < 1.0 + rounding) else panic("never shut")) + 1
    expect opened_at <= trip.opened_by < trip.seen_after
    blamed_push = gains[trip.opened_by] / gains[trip.opened_by - 1]
    for at in opened_at..trip.seen_after {
      expect gains[at] / gains[at - 1] < blamed_push + rounding
    }
  })
}

test "an open triangle always has a swap to blame" {
  play(each(0..8), days: 32, meddling: each(0.0, 0.2), (_, village) => {
    expect (notice_gap(village.board) is none) == (village.board.rates()?.opening() is none)
  })
}

test "she doesn't set off if nobody has the eggs" {
  var market = opened_market()
  market.settle(purchase(leak, :favor_in_buttons, 1, 10))
  market.goods.eggs.lose(:hattie, 30, :spoiled)
  expect run(edit market).is_empty()
}

test "she doesn't set off without the stake" {
  var market = stocked_market()
  market.settle(purchase(leak, :favor_in_buttons, 1, 10))
  kept = each(5, 6)
  hop = Hop { day: 0, from: :pocket(:pip), to: :pocket(:gran), passage: :gift }
  market.goods.buttons.move(18 - kept, hop)
  expect run(edit market).is_empty() == (kept == 5)
}

test "she asks for less if nobody can pay the chalked rate" {
  var market = stocked_market()
  market.settle(purchase(leak, :favor_in_buttons, 1, 10))
  for who in grown_ups {
    hop = Hop { day: 0, from: :pocket(who), to: :coat(who), passage: :sewn }
    market.goods.buttons.move(max(market.goods.holding(who, :button) - 8, 0), hop)
  }

  // Nobody has more than 8 buttons, so 6 for 10 becomes 7 for 9, and then 7 for 8.
  expect run(edit market) == [19, 19]
}

test "it takes a profit of two buttons to make her drop everything" {
  (buttons, is_worth_it) = each((6, false), (7, false), (8, true))
  var market = opened_market()
  market.settle(purchase(leak, :favor_in_buttons, 1, buttons))
  expect is_tempted(market.board) == is_worth_it
}

test "she saves the only neighbor who has eggs for the egg deal" (seed: u8) {
  var market = opened_market(), rng = random.new(seed)
  market.settle(purchase(cake, :egg_in_buttons, 2, 6))
  trip = notice_gap(market.board) else panic("no gap")
  expect plan_lap(trip, market.board, market.goods, edit rng) is not none
}
