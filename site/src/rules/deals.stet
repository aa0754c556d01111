// What two people agree on a doorstep, and why.
import ./happenings { Happening }
import ./money { Good, Lot, Pair, Price }
import ./people { Villager }

// One of Pip's laps. `opened_by` is the swap that did most to open the gap, and `seen_after` is how
// many swaps there had been when she noticed it.
pub data Trip { opened_by: Int, seen_after: Int, lap: Int }

pub fn Trip.first_swap(self) -> Int { @seen_after + 3 * @lap }

// Custom only sets a pair's first price. Every later swap is for something that happened.
pub type Reason = custom | need(Happening) | round_trip(Trip)

// The visitor is the one who knocks, and `is_buying` says whether they go home with the ware.
// Favors change hands one at a time.
pub data Deal {
  visitor: Villager,
  host: Villager,
  pair: Pair,
  price: Price,
  is_buying: Bool,
  reason: Reason,

  // Whether Pip has already dealt with this host since she left home.
  is_return_visit: Bool = false,

  // For a supper egg, how many the village's baskets held, if that was too few.
  scarce_eggs: Int? = none,
} where visitor != host and (pair.ware != :favor or price.wares == 1)

pub fn Deal.wares(self) -> Lot { Lot { good: @pair.ware, count: @price.wares } }

pub fn Deal.coins(self) -> Lot { Lot { good: @pair.coin, count: @price.coins } }

// What the visitor hands over.
pub fn Deal.given(self) -> Lot {
  if @is_buying { @coins() } else { @wares() }
}

// What the visitor goes home with.
pub fn Deal.got(self) -> Lot {
  if @is_buying { @wares() } else { @coins() }
}

// Whoever knocks is the keen one, so they never do better than the chalked rate.
pub fn Deal.gives_way_on(self, chalked: Price) -> Bool {
  if @is_buying { not chalked.is_above(@price) } else { not @price.is_above(chalked) }
}

// Whether this gets the visitor what the happening left them wanting.
pub fn Deal.answers(self, happening: Happening) -> Bool {
  lot = if happening.incident.wants_more { @got() } else { @given() }
  happening.who == @visitor and lot.good == happening.incident.good
}

// How much of a good the visitor gains, which is negative for what they pay. It's read straight
// from the price that's chalked up, and not from the lots that the code hands over.
pub spec fn Deal.gain(self, good: Good) -> Int {
  if good == @pair.ware {
    if @is_buying { @price.wares } else { -@price.wares }
  } else if good == @pair.coin {
    if @is_buying { -@price.coins } else { @price.coins }
  } else {
    0
  }
}
