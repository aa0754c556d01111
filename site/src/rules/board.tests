import ./samples { cake, leak, opened_market, purchase }

test "there are no rates before there are swaps" {
  expect Pair.all.all(pair => Board().rate(pair) is none)
}

test "a swap moves its own rate and the goods, and has a cause" {
  var market = opened_market()
  market.settle(purchase(cake, :egg_in_buttons, 2, 5))
  expect market.board.rate(:egg_in_buttons) == Price { wares: 2, coins: 5 }
  expect market.board.rate(:favor_in_buttons) == Price { wares: 1, coins: 6 }
  expect Good.all.map(good => market.goods.holding(:bram, good)) == [13, 2, 0]
  expect market.board.cause_of(3) == cake
}

test "a bigger lot at the same rate isn't a move" {
  var market = opened_market()
  market.settle(purchase(cake, :egg_in_buttons, 4, 8))
  market.settle(purchase(cake, :egg_in_buttons, 2, 5))
  expect market.board.moves(:egg_in_buttons) == [0, 4]
}

test "a deal is refused if its cause wouldn't push the rate that way" {
  board = opened_market().board
  dearer_eggs = purchase(cake, :egg_in_buttons, 2, 5)
  expect board.warrants(dearer_eggs)
  expect not board.warrants(purchase(cake, :egg_in_buttons, 2, 3))
  expect not board.warrants(purchase(leak, :egg_in_buttons, 2, 5))
  expect not board.warrants(Deal { ..dearer_eggs, reason: :custom })
}
