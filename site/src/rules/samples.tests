// A small market for tests to start from.
import ./board { Board }
import ./deals { Deal }
import ./goods { Goods }
import ./happenings { Happening }
import ./money { Pair, Price, customary }

pub data Market { board: Board, goods: Goods }

pub const cake = Happening { day: 0, who: :bram, incident: :cake }
pub const leak = Happening { day: 0, who: :wren, incident: :leak }

// Each pair has been swapped once at its customary price, and Hattie has plenty of eggs.
pub fn opened_market() -> Market {
  var market = Market { board: Board(), goods: Goods() }
  market.goods.eggs.lay(:hattie, 30, 0)
  for pair in Pair.all {
    market.settle(Deal {
      visitor: :gran,
      host: :hattie,
      pair,
      price: customary(pair),
      is_buying: true,
      reason: :custom,
    })
  }

  market
}

pub fn Market.settle(edit self, deal: Deal) { @board.settle(edit @goods, deal, 0) }

// Whoever it happened to buys from Hattie.
pub fn purchase(happening: Happening, pair: Pair, wares: Int, coins: Int) -> Deal {
  price = Price { wares, coins }
  Deal {
    visitor: happening.who,
    host: :hattie,
    pair,
    price,
    is_buying: true,
    reason: :need(happening),
  }
}
