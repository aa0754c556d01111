// A small market for tests to start from, and a whole village for them to watch.
import random
import ./board { Board }
import ./deals { Deal }
import ./fortune { Meddle }
import ./goods { Goods }
import ./happenings { Happening }
import ./money { Pair, Price, customary }
import ./people { Villager }
import ./village { Village }

pub data Market { board: Board, goods: Goods }

pub const cake = Happening { day: 0, who: :bram, incident: :cake }
pub const leak = Happening { day: 0, who: :wren, incident: :leak }

// Each pair has been swapped once at its customary price, and Hattie has plenty of eggs.
pub fn opened_market() -> Market {
  var market = Market { board: Board(), goods: Goods() }
  market.goods.eggs.lay(:hattie, 30, 0)
  for pair in Pair.all {
    market.settle(Deal {
      visitor: :gran,
      host: :hattie,
      pair,
      price: customary(pair),
      is_buying: true,
      reason: :custom,
    })
  }

  market
}

pub fn Market.settle(edit self, deal: Deal) { @board.settle(edit @goods, deal, 0) }

// Whoever it happened to buys from Hattie.
pub fn purchase(happening: Happening, pair: Pair, wares: Int, coins: Int) -> Deal {
  price = Price { wares, coins }
  Deal {
    visitor: happening.who,
    host: :hattie,
    pair,
    price,
    is_buying: true,
    reason: :need(happening),
  }
}

// Plays a village, and shows `watch` how it stood before and after each step. `meddling` is the
// chance that somebody meddles between two steps.
pub fn play(seed: Int, watch: fn(Village, Village), days: Int = 16, meddling: F64 = 0.0) {
  var village = Village(seed), rng = random.new(seed)
  while village.homes.day < days {
    if rng.chance(meddling) {
      village.meddle(Meddle.all[rng.below(2)], Villager.all[rng.below(8)])
    }

    before = copy village
    village.step()
    watch(before, village)
  }
}
