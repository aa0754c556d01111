// Who goes looking for an egg before a cold supper, where they knock, and what they pay.
import ./board { Board }
import ./deals { Deal }
import ./happenings { Happening }
import ./homes { Homes }
import ./money { Price }
import ./people { Villager, grown_ups }

// With fewer eggs than this in the village's baskets, one for supper costs half as much again.
const enough_eggs = 14

// Everyone with nothing for supper, in the order that they go out.
pub fn queue(homes: Homes) -> List<Villager> {
  claim every who: Villager { result.has(who) == (who != :pip and homes.has_no_food(who)) }

  bare = grown_ups.filter(who => homes.has_no_food(who))
  hungry = homes.winter.hungry
  bare.filter(who => hungry.has(who)) + bare.filter(who => not hungry.has(who))
}

// Whoever has the fullest basket, so long as it isn't down to its last egg.
pub fn seller(homes: Homes) -> Villager? {
  claim (result is none) == every who: Villager { homes.basket(who) < 2 }
  claim if result is some(host) {
    homes.basket(host) >= 2 and every who: Villager { homes.basket(who) <= homes.basket(host) }
  }

  Villager.all.filter(who => homes.basket(who) >= 2).max_by(who => homes.basket(who))
}

// Returns none if nobody can spare an egg.
pub fn find_egg(happening: Happening, board: Board, homes: Homes) -> Deal? {
  require homes.basket(happening.who) == 0
  claim (result is none) == every who: Villager { homes.basket(who) < 2 }
  claim if result is some(deal) {
    deal.visitor == happening.who and deal.host == seller(homes) and deal.gain(:egg) == 1
  }

  claim if result is some(deal) and board.rate(:egg_in_buttons) is some(rate) {
    is_priced_right(deal, rate, homes)
  }

  // Nobody pays with what they haven't got, or is left without an egg for their own supper.
  claim if result is some(deal) {
    homes.goods.allow(deal) and homes.basket(deal.host) - deal.gain(:egg) >= 1
  }

  host = try seller(homes)
  eggs = homes.goods.eggs.fresh.size
  is_scarce = eggs < enough_eggs
  for_a_favor = Deal {
    visitor: happening.who,
    host,
    pair: :favor_in_eggs,
    price: Price { wares: 1, coins: 1 },
    is_buying: false,
    reason: :need(happening),
    scarce_eggs: if is_scarce { eggs } else { none },
  }

  chalked = board.rate(:egg_in_buttons) else panic("every rate is set on the first morning")
  coins = if is_scarce {
    (3 * chalked.coins).ceil_div(2 * chalked.wares)
  } else {
    chalked.rounded_up(1)
  }

  if homes.pocket(happening.who) < coins { return for_a_favor }
  Deal { ..for_a_favor, pair: :egg_in_buttons, price: Price { wares: 1, coins }, is_buying: true }
}

// They pay the fewest buttons that cover the price, or a favor if their whole pocket wouldn't.
spec fn is_priced_right(deal: Deal, rate: Price, homes: Homes) -> Bool {
  paid = -deal.gain(:button)
  if covers(homes.pocket(deal.visitor), rate, homes) {
    deal.gain(:favor) == 0 and covers(paid, rate, homes) and not covers(paid - 1, rate, homes)
  } else {
    deal.gain(:favor) == -1 and paid == 0
  }
}

spec fn covers(buttons: Int, rate: Price, homes: Homes) -> Bool {
  percent = if homes.goods.eggs.fresh.size < 14 { 150 } else { 100 }
  100 * buttons * rate.wares >= percent * rate.coins
}
