// Markets and villages for tests to start from, and ways to play them.
import random { Rng }
import ./board { Board }
import ./buttons { Hop }
import ./deals { Deal }
import ./fortune { Meddle }
import ./goods { Goods }
import ./happenings { Happening }
import ./homes { Homes }
import ./money { Pair, Price, customary }
import ./people { Villager, grown_ups }
import ./village { Village, first_seed, skip_to_supper }

pub data Market { board: Board, goods: Goods }

pub const cake = Happening { day: 0, who: :bram, incident: :cake }
pub const leak = Happening { day: 0, who: :wren, incident: :leak }

// Each pair has been swapped once at its customary price, and Hattie has plenty of eggs.
pub fn opened_market() -> Market {
  var market = Market { board: Board(), goods: Goods() }
  market.goods.eggs.lay(:hattie, 30, 0)
  for pair in Pair.all {
    market.settle(Deal {
      visitor: :gran,
      host: :hattie,
      pair,
      price: customary(pair),
      is_buying: true,
      reason: :custom,
    })
  }

  market
}

pub fn Market.settle(edit self, deal: Deal) { @board.settle(edit @goods, deal, 0) }

// Each grown-up keeps this many buttons at most, and sews the rest on.
pub fn Market.trim_pockets(edit self, most: Int) {
  for who in grown_ups {
    hop = Hop { day: 0, from: :pocket(who), to: :coat(who), passage: :sewn }
    @goods.buttons.move(max(@goods.holding(who, :button) - most, 0), hop)
  }
}

// Whoever it happened to buys from Hattie.
pub fn purchase(happening: Happening, pair: Pair, wares: Int, coins: Int) -> Deal {
  price = Price { wares, coins }
  Deal {
    visitor: happening.who,
    host: :hattie,
    pair,
    price,
    is_buying: true,
    reason: :need(happening),
  }
}

// The village that every visit starts with, after this many presses of Next.
pub fn first_village(presses: Int = 0) -> Village {
  var village = Village(first_seed)
  for _ in 0..presses { village.step() }
  village
}

// Each grown-up has this many eggs, and 10 buttons in their pocket.
pub fn homes_with(baskets: [Int], day: Int = 6) -> Homes {
  var homes = Homes { day, goods: Goods(), hens: [] }
  for at, who in grown_ups {
    homes.goods.eggs.lay(who, baskets[at], day)
    homes.sew_up_to(who, 8)
  }

  homes
}

// A village with only supper left of its day. A favor is 3 eggs or 6 buttons.
pub fn before_supper(homes: Homes, four_eggs_cost: Int = 8, seed: Int = 1) -> Village {
  var market = opened_market(), village = Village(seed)
  glut = Happening { day: 0, who: :bram, incident: :glut }
  market.goods.eggs.lay(:bram, 4, 0)
  market.settle(Deal { ..purchase(glut, :egg_in_buttons, 4, four_eggs_cost), is_buying: false })
  skip_to_supper(edit village, homes, market.board)
  village
}

// A hen or a snip, and who it's for. It may be one that can't be done.
pub fn random_meddle(edit rng: Rng) -> (Meddle, Villager) {
  (Meddle.all[rng.below(2)], Villager.all[rng.below(8)])
}

// Plays a village, and shows `watch` how it stood before and after each step. `meddling` is the
// chance that somebody meddles between two steps.
pub fn play(seed: Int, watch: fn(Village, Village), days: Int = 16, meddling: F64 = 0.0) {
  var village = Village(seed), rng = random.new(seed)
  while village.homes.day < days {
    if rng.chance(meddling) {
      (deed, who) = random_meddle(edit rng)
      village.meddle(deed, who)
    }

    before = copy village
    village.step()
    watch(before, village)
  }
}
