// The board in the square. It keeps no rates of its own, only the swaps that have been made.
import ./calendar { Day }
import ./deals { Deal }
import ./goods { Goods }
import ./happenings { Happening, Incident }
import ./money { Good, Pair, Price }
import ./people { Villager }
import ./triangle { Rates }

pub data Swap { day: Day, deal: Deal }

pub type Board { pub readonly swaps: List<Swap> = [] }
  // Only a pair's first swap goes by custom, and each of Pip's leads back to somebody's need.
  claim every at in 0..@swaps.size { is_traceable(@swaps[at].deal, @swaps[..at]) }

fn is_traceable(deal: Deal, earlier: [Swap]) -> Bool {
  match deal.reason {
    :custom => earlier.all(swap => swap.deal.pair != deal.pair)
    :need(happening) => deal.answers(happening)
    :round_trip(trip) => earlier.get(trip.opened_by)?.deal.reason is some(:need(_))
  }
}

pub fn Board.new() -> Board { Board {} }

// A rate is the price of the pair's latest swap, and until there's been one, there's no rate.
pub fn Board.rate(self, pair: Pair) -> Price? {
  claim result == @swaps.last_where(swap => swap.deal.pair == pair)?.deal.price

  @rate_after(pair, @swaps.size)
}

// The rate as it stood after the first `count` swaps.
pub fn Board.rate_after(self, pair: Pair, count: Int) -> Price? {
  require 0 <= count <= @swaps.size
  claim (result is none) == every at in 0..count { @swaps[at].deal.pair != pair }
  claim every at in 0..count {
    if @swaps[at].deal.pair == pair
        and every later in at + 1..count { @swaps[later].deal.pair != pair } {
      result == @swaps[at].deal.price
    }
  }

  latest = try @swaps[..count].find_last_where(swap => swap.deal.pair == pair)
  @swaps[latest].deal.price
}

pub fn Board.rates(self) -> Rates? {
  claim (result is none) == any pair: Pair { @rate(pair) is none }
  claim if result is some(rates) {
    @rate(:egg_in_buttons) == rates.egg_in_buttons
      and @rate(:favor_in_eggs) == rates.favor_in_eggs
      and @rate(:favor_in_buttons) == rates.favor_in_buttons
  }

  @rates_after(@swaps.size)
}

pub fn Board.rates_after(self, count: Int) -> Rates? {
  require 0 <= count <= @swaps.size
  claim (result is none) == any pair: Pair { @rate_after(pair, count) is none }
  claim if result is some(rates) {
    every pair: Pair { @rate_after(pair, count) == rates.of_pair(pair) }
  }

  Rates {
    egg_in_buttons: try @rate_after(:egg_in_buttons, count),
    favor_in_eggs: try @rate_after(:favor_in_eggs, count),
    favor_in_buttons: try @rate_after(:favor_in_buttons, count),
  }
}

// Whether a round trip would pay. With a rate still to be set, there's no triangle to be open.
pub fn Board.is_open(self) -> Bool {
  claim result == (@rates() is some(rates) and rates.gape() > 0)

  @is_open_after(@swaps.size)
}

fn Board.is_open_after(self, count: Int) -> Bool { @rates_after(count)?.opening() is not none }

// The latest deal that found the triangle open. If it's shut now, that's the one that shut it.
pub fn Board.last_made_while_open(self) -> Deal? {
  claim every at in 0..@swaps.size {
    if @is_open_after(at) and every later in at + 1..@swaps.size { not @is_open_after(later) } {
      result == @swaps[at].deal
    }
  }

  for at, swap in reverse @swaps {
    if @is_open_after(at) { return swap.deal }
  }

  none
}

// Whether the deal has a cause, and would move its rate only the way that the cause pushes.
pub fn Board.warrants(self, deal: Deal) -> Bool {
  // A want never makes its good cheaper, and a glut never makes it dearer.
  claim if result and deal.reason is :need(happening) and @rate(deal.pair) is some(chalked) {
    happening.who == deal.visitor and is_pushed_by(happening.incident, deal, chalked)
  }

  if @rate(deal.pair) is some(chalked) and not deal.gives_way_on(chalked) { return false }
  is_traceable(deal, @swaps)
}

spec fn is_pushed_by(incident: Incident, deal: Deal, chalked: Price) -> Bool {
  rise = deal.price.coins * chalked.wares - chalked.coins * deal.price.wares
  push = if incident.wants_more { rise } else { -rise }
  (incident.good == deal.pair.ware and push >= 0) or (incident.good == deal.pair.coin and push <= 0)
}

// This is the only way to write on the board, and the goods really change hands.
pub fn Board.settle(edit self, edit goods: Goods, deal: Deal, day: Day) {
  require goods.allow(deal) and @warrants(deal)
  claim @swaps == old @swaps + [Swap { day, deal }]
  claim every who: Villager {
    every good: Good {
      goods.holding(who, good)
        == old goods.holding(who, good) + deal.gain(good) * who.share(deal.host, deal.visitor)
    }
  }

  goods.exchange(deal, day, @swaps.size)
  @swaps.push(Swap { day, deal })
}

// Whether this swap changed a rate that was already chalked up.
pub fn Board.is_swing(self, swap: Int) -> Bool {
  require 0 <= swap < @swaps.size
  spec price = @swaps[swap].deal.price
  claim result
    == (@rate_after(@swaps[swap].deal.pair, swap) is some(chalked)
      and chalked.coins * price.wares != price.coins * chalked.wares)

  deal = @swaps[swap].deal
  @rate_after(deal.pair, swap) is some(before) and before.differs_from(deal.price)
}

// What happened to somebody, to bring this swap about.
pub fn Board.cause_of(self, swap: Int) -> Happening? {
  require 0 <= swap < @swaps.size
  claim if @is_swing(swap) { result is not none }
  claim match @swaps[swap].deal.reason {
    :custom => result is none
    :need(own) => result == own
    :round_trip(trip) => trip.opened_by < swap
      and @swaps[trip.opened_by].deal.reason is :need(first)
      and result == first
  }

  origin = if @swaps[swap].deal.reason is :round_trip(trip) { trip.opened_by } else { swap }
  :need(happening) = @swaps[origin].deal.reason else return none
  happening
}

// The swaps that first set a pair's rate and then moved it, oldest first.
pub fn Board.moves(self, pair: Pair) -> List<Int> {
  // No swing is left out, so each of them has a strip.
  claim every at in 0..@swaps.size {
    if @swaps[at].deal.pair == pair and @is_swing(at) { result.has(at) }
  }

  var moves = List<Int>()
  for at, swap in @swaps {
    if swap.deal.pair == pair and (moves.is_empty() or @is_swing(at)) { moves.push(at) }
  }

  moves
}
