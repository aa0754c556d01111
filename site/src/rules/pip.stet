// How Pip turns a gap in the triangle into three knocks on three doors.
import random { Rng }
import ./board { Board }
import ./deals { Deal, Trip }
import ./goods { Goods }
import ./laps { Lap, best_lap }
import ./money { Pair }
import ./people { Villager, grown_ups }
import ./triangle { Way }

// Whether a lap would make enough to drop everything for.
pub fn is_tempted(board: Board) -> Bool {
  board.rates() is some(rates) and best_lap(rates) is some(lap) and lap.back - lap.stake >= 2
}

// Her first lap, if the triangle is open.
pub fn notice_gap(board: Board) -> Trip? {
  claim if result is some(trip) {
    trip.lap == 0
      and trip.seen_after == board.swaps.size
      and way_after(board, board.swaps.size) is some(way)
      and is_suspect(board, trip.opened_by, way)
  }

  way = try way_after(board, board.swaps.size)
  Trip { opened_by: try widest_push(board, way), seen_after: board.swaps.size, lap: 0 }
}

// Nobody is blamed for a gap unless it has stood open, the same way round, ever since their swap.
spec fn is_suspect(board: Board, swap: Int, way: Way) -> Bool {
  0 <= swap < board.swaps.size
    and board.swaps[swap].deal.reason is :need(_)
    and every count in swap + 1..board.swaps.size { way_after(board, count) == way }
}

// The way round that paid after the first `count` swaps, if either did.
fn way_after(board: Board, count: Int) -> Way? { board.rates_after(count)?.opening()?.way }

// Of the neighbors' swaps since the triangle opened this way, the one that pushed it hardest. One
// swap can swing it from one way to the other without its ever being shut.
fn widest_push(board: Board, way: Way) -> Int? {
  claim if result is some(swap) { is_suspect(board, swap, way) }

  var suspects = List<Int>()
  for at, swap in reverse board.swaps {
    invariant every suspect in suspects { is_suspect(board, suspect, way) }

    if swap.deal.reason is :need(_) { suspects.push(at) }
    if way_after(board, at) != way { break }
  }

  suspects.max_by(at => push_toward(board, at, way))
}

fn push_toward(board: Board, swap: Int, way: Way) -> F64 {
  deal = board.swaps[swap].deal
  before = board.rate_after(deal.pair, swap) else return 0.0
  rise = (deal.price.each() / before.each()).ln()
  if buys(way, deal.pair) { -rise } else { rise }
}

// Whether going round this way means buying the pair's ware, and not selling it.
fn buys(way: Way, pair: Pair) -> Bool { (way == :eggs_first) != (pair == :favor_in_buttons) }

// The three deals of her next lap. She gets the chalked rates the first time round, and worse ones
// each time after. Returns none if the triangle is shut, or if nobody has the goods.
pub fn plan_lap(trip: Trip, board: Board, goods: Goods, edit rng: Rng) -> List<Deal>? {
  claim if result is some(deals) { is_round_trip(deals) and is_affordable(deals, goods) }
  claim if result is some(deals) {
    every deal in deals {
      board.rate(deal.pair) is some(chalked) and deal.gives_way_on(chalked)
    }
  }

  rates = try board.rates()
  var lap = try best_lap(rates)
  if trip.lap > 0 { lap = lap.squeezed() }
  var doors = copy grown_ups
  rng.shuffle(edit doors)
  loop {
    invariant lap.is_within(rates)

    if knock_on(doors, lap, trip, goods) is some(deals) { return deals }
    if lap.back == lap.stake { return none }

    // Perhaps somebody could afford her if she asked for less.
    lap = lap.squeezed()
  }
}

// She starts and ends with buttons, passes on all that she gets in between, and never loses.
spec fn is_round_trip(deals: [Deal]) -> Bool {
  [first, second, third] = deals else return false
  deals.all(deal => deal.visitor == :pip)
    and first.given().good == :button
    and second.given() == first.got()
    and third.given() == second.got()
    and third.got().good == :button
    and third.got().count >= first.given().count
}

// She has the stake, and three different neighbors each have what she'll ask for.
spec fn is_affordable(deals: [Deal], goods: Goods) -> Bool {
  [first, second, third] = deals else return false
  goods.can_pay(:pip, first.given())
    and deals.all(deal => goods.can_pay(deal.host, deal.got()))
    and first.host != second.host
    and second.host != third.host
    and third.host != first.host
}

// She sets off only if three different neighbors have the goods, so she's never left holding eggs.
fn knock_on(doors: [Villager], lap: Lap, trip: Trip, goods: Goods) -> List<Deal>? {
  proved require lap.stake <= lap.back
  claim if result is some(deals) { is_round_trip(deals) and is_affordable(deals, goods) }
  claim if result is some(deals) {
    every deal in deals { is_leg(deal, lap, deal.pair) }
  }

  if goods.holding(:pip, :button) < lap.stake { return none }
  legs = route(lap.way).map(pair => offers(doors, lap, trip, pair, goods))
  for first in legs[0] {
    for second in legs[1].filter(deal => deal.host != first.host) {
      third = legs[2].first_where(deal => deal.host != first.host and deal.host != second.host)
      if third is some(last) { return [first, second, last] }
    }
  }

  none
}

// One leg of the lap, at each door where it could be paid for.
fn offers(doors: [Villager], lap: Lap, trip: Trip, pair: Pair, goods: Goods) -> List<Deal> {
  claim every deal in result {
    is_leg(deal, lap, pair) and goods.can_pay(deal.host, deal.got())
  }

  deals = doors.map(host => offer(lap, trip, pair, host))
  deals.filter(deal => goods.can_pay(deal.host, deal.got()))
}

spec fn is_leg(deal: Deal, lap: Lap, pair: Pair) -> Bool {
  deal.visitor == :pip
    and deal.pair == pair
    and deal.price == lap.rates().of_pair(pair)
    and deal.is_buying == buys(lap.way, pair)
}

fn offer(lap: Lap, trip: Trip, pair: Pair, host: Villager) -> Deal {
  (price, is_buying) = (lap.rates().of_pair(pair), buys(lap.way, pair))
  Deal { visitor: :pip, host, pair, price, is_buying, reason: :round_trip(trip) }
}

fn route(way: Way) -> List<Pair> {
  match way {
    :eggs_first => [:egg_in_buttons, :favor_in_eggs, :favor_in_buttons]
    :favor_first => [:favor_in_buttons, :favor_in_eggs, :egg_in_buttons]
  }
}

// What she has made on the laps that she finished after the first `since` swaps.
pub fn profit(board: Board, since: Int = 0) -> Int {
  var total = 0, stake = 0
  for swap in board.swaps[since..] {
    if swap.deal.reason is not :round_trip(_) { continue }
    if swap.deal.given().good == :button { stake = swap.deal.given().count }
    if swap.deal.got().good == :button { total += swap.deal.got().count - stake }
  }

  total
}

// One outing of hers, from leaving home to counting her takings, however often it's interrupted.
pub type Run { swaps_before: Int }

pub fn Run.new(board: Board) -> Run { Run { swaps_before: board.swaps.size } }

pub fn Run.takings(self, board: Board) -> Int { profit(board, since: @swaps_before) }

// Everyone that she has dealt with so far.
pub fn Run.hosts(self, board: Board) -> List<Villager> {
  hers = board.swaps[@swaps_before..].filter(swap => swap.deal.visitor == :pip)
  hers.map(swap => swap.deal.host)
}
