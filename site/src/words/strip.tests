import ../rules/samples { cake, opened_market, purchase }
import ../rules/village { Village }

test "a strip runs from what happened to how the rate moved" {
  var market = opened_market()
  market.settle(purchase(cake, :egg_in_buttons, 2, 5))
  expect title(market.board, 3) == "Why it went from 2 to 2½ buttons to the egg"
  expect panels(market.board, 3).map(panel => panel.caption) == [
    "Bram has promised to bake the wedding cake.",
    "So Bram is in a hurry to get eggs, and it shows.",
    "Bram gives Hattie 5 buttons for 2 eggs.",
    "The rate rises from 2 to 2½ buttons to the egg.",
  ]
}

test "every swing in two years has a strip that opens with something happening to somebody" {
  var village = Village(each(0..3))
  while village.homes.day < 16 { village.step() }
  for pair in Pair.all {
    swings = village.board.moves(pair)[1..].list()
    expect not swings.is_empty()
    for swap in swings {
      expect panels(village.board, swap)[0].drawing is :incident(_)
    }
  }
}
