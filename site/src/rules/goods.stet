// Who has the three kinds of money, and how it changes hands. Sacks and hens are in homes.stet.
import ./buttons { Buttons, Hop }
import ./calendar { Day }
import ./deals { Deal }
import ./eggs { Eggs }
import ./favors { Favors }
import ./money { Good, Lot }
import ./people { Villager }

pub data Goods { buttons: Buttons, eggs: Eggs, favors: Favors }

pub fn Goods.new() -> Goods { Goods { buttons: Buttons(), eggs: Eggs(), favors: Favors() } }

// What somebody has to spend. Buttons on a coat don't count, and favors owed count against them.
pub fn Goods.holding(self, who: Villager, good: Good) -> Int {
  match good {
    :button => @buttons.count(:pocket(who))
    :egg => @eggs.count(who)
    :favor => @favors.balance(who)
  }
}

// Anyone can promise a favor.
pub fn Goods.can_pay(self, who: Villager, lot: Lot) -> Bool {
  lot.good == :favor or @holding(who, lot.good) >= lot.count
}

pub fn Goods.allow(self, deal: Deal) -> Bool {
  @can_pay(deal.visitor, deal.given()) and @can_pay(deal.host, deal.got())
}

// Both sides hand over what they agreed, and nobody else gains or loses a thing.
pub fn Goods.exchange(edit self, deal: Deal, day: Day, swap: Int) {
  require @allow(deal)
  claim every who: Villager {
    every good: Good {
      @holding(who, good)
        == old @holding(who, good) + deal.gain(good) * who.share(deal.host, deal.visitor)
    }
  }

  @pay(deal.visitor, deal.host, deal.given(), day, swap)
  @pay(deal.host, deal.visitor, deal.got(), day, swap)
}

fn Goods.pay(edit self, from: Villager, to: Villager, lot: Lot, day: Day, swap: Int) {
  proved require from != to and @can_pay(from, lot) and (lot.good != :favor or lot.count == 1)
  claim every who: Villager {
    every good: Good {
      @holding(who, good)
        == old @holding(who, good)
          + (if good == lot.good { lot.count * who.share(from, to) } else { 0 })
    }
  }

  match lot.good {
    :button => @buttons.move(lot.count, Hop {
      day,
      from: :pocket(from),
      to: :pocket(to),
      passage: :swapped(swap),
    })
    :egg => @eggs.hand_over(from, to, lot.count)
    :favor => @favors.pay(from, to)
  }
}
