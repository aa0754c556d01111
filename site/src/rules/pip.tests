import ./money { Good }
import ./samples { Market, cake, leak, opened_market, purchase }

// Runs her until she stops, and returns what's in her pocket after each lap.
fn run(edit market: Market) -> List<Int> {
  var rng = random.new(1), pockets = List<Int>()
  var trip = notice_gap(market.board) else return []
  while plan_lap(trip, market.board, market.goods, edit rng) is some(deals) {
    for deal in deals { market.settle(deal) }
    pockets.push(market.goods.holding(:pip, :button))
    trip.lap += 1
  }

  pockets
}

fn stocked_market() -> Market {
  var market = opened_market()
  for who in grown_ups { market.goods.eggs.lay(who, 8, 0) }
  market
}

test "she stays home while the triangle is shut" {
  expect notice_gap(opened_market().board) is none
}

test "each lap earns half as much, until one earns nothing and the triangle is shut" {
  var market = stocked_market()
  market.settle(purchase(leak, :favor_in_buttons, 1, 10))
  expect run(edit market) == [22, 24, 25, 25]
  expect market.board.rates()?.gape() == 0
  expect profit(market.board) == 7
}

test "whatever the gap, she closes it and ends with only buttons" {
  var market = stocked_market()
  market.settle(purchase(leak, :favor_in_buttons, 1, each(6..12)))
  market.settle(purchase(cake, :egg_in_buttons, 4, each(8..16)))
  _ = run(edit market)
  earned = profit(market.board)
  expect market.board.rates()?.gape() == 0 and earned >= 0
  expect Good.all.map(good => market.goods.holding(:pip, good)) == [18 + earned, 0, 0]
}

test "the gap is blamed on the swap that opened it, and not on a later one that narrowed it" {
  var market = stocked_market()
  market.settle(purchase(leak, :favor_in_buttons, 1, 10))
  market.settle(purchase(cake, :egg_in_buttons, 3, 7))
  _ = run(edit market)
  expect market.board.cause_of(market.board.swaps.size - 1) == leak
}

test "she doesn't set off if nobody has the eggs" {
  var market = opened_market()
  market.settle(purchase(leak, :favor_in_buttons, 1, 10))
  market.goods.eggs.lose(:hattie, 30, :spoiled)
  expect run(edit market).is_empty()
}

test "she saves the only neighbor who has eggs for the egg deal" (seed: u8) {
  var market = opened_market(), rng = random.new(seed)
  market.settle(purchase(cake, :egg_in_buttons, 2, 6))
  trip = notice_gap(market.board) else panic("no gap")
  expect plan_lap(trip, market.board, market.goods, edit rng) is not none
}
