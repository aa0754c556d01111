fn rates(eggs: Int, buttons: Int, eggs_to_favor: Int, buttons_to_favor: Int) -> Rates {
  Rates {
    egg_in_buttons: Price { wares: eggs, coins: buttons },
    favor_in_eggs: Price { wares: 1, coins: eggs_to_favor },
    favor_in_buttons: Price { wares: 1, coins: buttons_to_favor },
  }
}

test "the triangle is shut at the customary prices, and at fractions that cancel" {
  expect rates(3, 6, 3, 6).gape() == 0
  expect rates(3, 7, 3, 7).gape() == 0
  expect rates(2, 5, 4, 10).opening() is none
}

test "cheap eggs are bought first, and dear eggs are sold last" {
  expect rates(3, 5, 3, 6).opening() == Opening { way: :eggs_first, stake: 15, back: 18, favors: 3 }
  expect rates(2, 6, 3, 6).opening()
    == Opening { way: :favor_first, stake: 12, back: 18, favors: 2 }
}

test "a bigger profit gapes wider, and a tiny one still shows" {
  expect rates(3, 143, 3, 144).gape() == 3
  expect rates(3, 5, 3, 6).gape() == 7
  expect rates(3, 3, 3, 6).gape() == 16
}
