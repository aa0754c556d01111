// Pip's sums: one lap of the triangle, in whole buttons.
import ./money { Count, Price }
import ./triangle { Rates, Way }

// She pays `stake` buttons, passes through one favor and its worth in eggs, and gets `back`.
pub data Lap { way: Way, eggs: Count, stake: Count, back: Count }

// The rates that the lap's three swaps leave on the board.
pub fn Lap.rates(self) -> Rates {
  (for_eggs, for_favor) = if @way == :eggs_first { (@stake, @back) } else { (@back, @stake) }
  Rates {
    egg_in_buttons: Price { wares: @eggs, coins: for_eggs },
    favor_in_eggs: Price { wares: 1, coins: @eggs },
    favor_in_buttons: Price { wares: 1, coins: for_favor },
  }
}

// She pays no less than the rates ask, and gets no more than they offer.
pub spec fn Lap.is_within(self, rates: Rates) -> Bool {
  (egg, favor) = (rates.egg_in_buttons, rates.favor_in_buttons)
  @eggs * rates.favor_in_eggs.wares == rates.favor_in_eggs.coins and match @way {
    :eggs_first => @stake * egg.wares >= @eggs * egg.coins and @back * favor.wares <= favor.coins
    :favor_first => @stake * favor.wares >= favor.coins and @back * egg.wares <= @eggs * egg.coins
  }
}

// The lap at the chalked rates, with any fraction of a button going to the neighbors.
pub fn best_lap(rates: Rates) -> Lap? {
  require rates.favor_in_eggs.wares == 1 and rates.favor_in_buttons.wares == 1
  claim if rates.gape() == 0 { result is none }
  claim if result is some(lap) { lap.stake <= lap.back and lap.is_within(rates) }

  way = (try rates.opening()).way
  eggs = rates.favor_in_eggs.coins
  favor = rates.favor_in_buttons.coins
  (stake, back) = match way {
    :eggs_first => (try Count.of(rates.egg_in_buttons.rounded_up(eggs)), favor)
    :favor_first => (favor, try Count.of(rates.egg_in_buttons.rounded_down(eggs)))
  }

  Lap { way, eggs, stake, back }
}

// The same lap once the neighbors have got wise. She pays more and gets less, for half the profit.
pub fn Lap.squeezed(self) -> Lap {
  require @stake <= @back
  claim @stake <= result.stake <= result.back <= @back
  claim result.back - result.stake == (@back - @stake) / 2

  profit = (@back - @stake) / 2
  stake = @stake + (@back - @stake - profit) / 2
  Lap { ..self, stake, back: stake + profit }
}

// Her own deals close the gap: a lap leaves the triangle shut just when it earns her nothing.
pub proof fn last_lap_closes_the_gap(lap: Lap) {
  claim (lap.rates().gape() == 0) == (lap.back == lap.stake)
}
