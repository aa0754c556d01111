// Who goes looking for an egg before a cold supper, where they knock, and what they pay.
import ./board { Board }
import ./deals { Deal }
import ./happenings { Happening }
import ./homes { Homes }
import ./money { Price }
import ./people { Villager, grown_ups }

// With fewer eggs than this in the village's baskets, one for supper costs half as much again.
const enough_eggs = 14

// Everyone with nothing for supper, in the order that they go out.
pub fn queue(homes: Homes) -> List<Villager> {
  bare = grown_ups.filter(who => homes.has_no_food(who))
  hungry = homes.winter.hungry
  bare.filter(who => hungry.has(who)) + bare.filter(who => not hungry.has(who))
}

// Whoever has the fullest basket, so long as it isn't down to its last egg.
pub fn seller(homes: Homes) -> Villager? {
  Villager.all.filter(who => homes.basket(who) >= 2).max_by(who => homes.basket(who))
}

// Returns none if nobody can spare an egg.
pub fn find_egg(happening: Happening, board: Board, homes: Homes) -> Deal? {
  require homes.basket(happening.who) == 0

  host = try seller(homes)
  eggs = homes.goods.eggs.fresh.size
  is_scarce = eggs < enough_eggs
  for_a_favor = Deal {
    visitor: happening.who,
    host,
    pair: :favor_in_eggs,
    price: Price { wares: 1, coins: 1 },
    is_buying: false,
    reason: :need(happening),
    scarce_eggs: if is_scarce { eggs } else { none },
  }

  chalked = board.rate(:egg_in_buttons) else panic("every rate is set on the first morning")
  coins = if is_scarce {
    (3 * chalked.coins).ceil_div(2 * chalked.wares)
  } else {
    chalked.rounded_up(1)
  }

  if homes.pocket(happening.who) < coins { return for_a_favor }
  Deal { ..for_a_favor, pair: :egg_in_buttons, price: Price { wares: 1, coins }, is_buying: true }
}
