import ../rules/samples { cake, opened_market, purchase }

test "a swap's caption says who gave what, and which way the rate went" {
  var market = opened_market()
  deal = purchase(cake, :egg_in_buttons, 3, 8)
  market.settle(deal)
  market.settle(deal)
  expect handover(deal) == "Bram gives Hattie 8 buttons for 3 eggs."
  expect effect(market.board, 0) == "That's chalked up as 2 buttons to the egg."
  expect effect(market.board, 3) == "The rate rises from 2 to 2⅔ buttons to the egg."
  expect effect(market.board, 4) == "The rate stays at 2⅔ buttons to the egg."
}

test "haggling starts at the chalked rate, and ends at the price that's paid" {
  chalked = Price { wares: 1, coins: 2 }
  expect banter(purchase(cake, :egg_in_buttons, 3, 8), chalked)
    == ("6 buttons for 3 eggs?", "In a hurry? Make it 8.")
  expect banter(purchase(cake, :egg_in_buttons, 3, 6), chalked).1 == "Fair enough."
}

test "every scene of two years has a caption" {
  var village = Village(each(0..3))
  while village.homes.day < 16 {
    expect not caption(village).is_blank()
    village.step()
  }
}
