// How somebody with a need picks a door, and what they end up paying there.
import random { Rng }
import ./board { Board }
import ./deals { Deal }
import ./goods { Goods }
import ./happenings { Happening }
import ./money { Count, Lot, Pair, Price, customary }
import ./people { Villager, grown_ups }

// Returns none if nobody has what's needed, or the needy one can't pay.
pub fn find_deal(happening: Happening, board: Board, goods: Goods, edit rng: Rng) -> Deal? {
  claim if result is some(deal) { goods.allow(deal) and board.warrants(deal) }

  var best: Deal? = none, best_appeal = F64.min_value()
  for deal in Pair.all.flat_map(pair => offers(happening, pair, board)) {
    if not (board.warrants(deal) and goods.allow(deal)) { continue }
    whim = rng.float()
    total = appeal(deal, board, goods) + whim
    if total > best_appeal { (best, best_appeal) = (deal, total) }
  }

  best
}

// Haggling starts at the chalked rate, and the visitor gives way by a few coins at most.
fn offers(happening: Happening, pair: Pair, board: Board) -> List<Deal> {
  chalked = board.rate(pair) else return []
  visitor = happening.who
  is_buying = (happening.incident.good == pair.ware) == happening.incident.wants_more
  var deals = List<Deal>()
  for price in prices_near(chalked, pair, is_buying) {
    for host in grown_ups {
      if host == visitor { continue }
      deals.push(Deal { visitor, host, pair, price, is_buying, reason: :need(happening) })
    }
  }

  deals
}

fn prices_near(chalked: Price, pair: Pair, is_buying: Bool) -> List<Price> {
  (fewest, most) = if pair.ware == :egg { (2, 4) } else { (1, 1) }
  most_conceded = if pair.coin == :egg { 1 } else { 3 }
  var prices = List<Price>()
  for wares in fewest..=most {
    for conceded in 0..=most_conceded {
      asked = if is_buying {
        chalked.rounded_down(wares) + conceded
      } else {
        chalked.rounded_up(wares) - conceded
      }

      if Count.of(asked) is some(coins) { prices.push(Price { wares, coins }) }
    }
  }

  prices
}

// Hosts like to get something for their trouble, and everyone would rather pay with what they have
// plenty of. Prices far from custom feel wrong, which stops the rates from wandering off for good.
fn appeal(deal: Deal, board: Board, goods: Goods) -> F64 {
  chalked = board.rate(deal.pair) else deal.price
  concession = min((deal.price.each() / chalked.each()).log2().abs(), 0.5)
  strangeness = (deal.price.each() / customary(deal.pair).each()).log2()
  5.0 * concession
    - 3.0 * strangeness * strangeness
    + ease_of_paying(goods, deal.visitor, deal.given())
    + ease_of_paying(goods, deal.host, deal.got())
}

fn ease_of_paying(goods: Goods, who: Villager, lot: Lot) -> F64 {
  stock = F64(goods.holding(who, lot.good))
  match lot.good {
    :button => min(stock / 24.0, 1.5)
    :egg => min(stock / 7.0, 1.0)
    :favor => min(0.7 + stock / 8.0, 0.7)
  }
}
