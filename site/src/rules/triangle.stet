// The three rates taken together, and whether trading all the way round them would pay.
import ./money { Pair, Price }

pub data Rates { egg_in_buttons: Price, favor_in_eggs: Price, favor_in_buttons: Price }

// A round trip starts and ends with buttons, and can go either way.
pub type Way = eggs_first | favor_first

// Going round this way turns `stake` buttons into `back`, and passes through that many `favors`.
pub data Opening { way: Way, stake: Int, back: Int, favors: Int }
  where 0 < stake < back and favors > 0

pub const narrowest_gape = 3
pub const widest_gape = 29

pub fn Rates.of_pair(self, pair: Pair) -> Price {
  match pair {
    :egg_in_buttons => @egg_in_buttons
    :favor_in_eggs => @favor_in_eggs
    :favor_in_buttons => @favor_in_buttons
  }
}

// The way round that pays, or none if a round trip would break even. It's all in whole numbers, so
// there's no rounding for a small gap to hide in.
pub fn Rates.opening(self) -> Opening? {
  through_eggs = @egg_in_buttons.coins * @favor_in_eggs.coins * @favor_in_buttons.wares
  direct = @egg_in_buttons.wares * @favor_in_eggs.wares * @favor_in_buttons.coins
  favors = @egg_in_buttons.wares * @favor_in_eggs.wares * @favor_in_buttons.wares
  if through_eggs < direct {
    return Opening { way: :eggs_first, stake: through_eggs, back: direct, favors }
  }

  if direct < through_eggs {
    return Opening { way: :favor_first, stake: direct, back: through_eggs, favors }
  }

  none
}

// How far each jaw of the triangle swings open, in degrees.
pub fn Rates.gape(self) -> Int {
  // Even the smallest profit opens it far enough to see.
  claim result == 0 or narrowest_gape <= result <= widest_gape

  opening = @opening() else return 0
  narrowest_gape + (widest_gape - narrowest_gape) * (opening.back - opening.stake) / opening.back
}

spec fn is_at(price: Price, wares: Int, coins: Int) -> Bool {
  coins * price.wares == wares * price.coins
}

// Somebody changes `stake` buttons into eggs, those into favors, and those into `back` buttons,
// each at its rate. The triangle is shut just when they break even, and otherwise points the way
// that pays.
pub proof fn closes_exactly_at_break_even(
  rates: Rates,
  stake: Int,
  eggs: Int,
  favors: Int,
  back: Int,
) {
  require stake > 0 and is_at(rates.egg_in_buttons, eggs, stake)
  require is_at(rates.favor_in_eggs, favors, eggs)
  require is_at(rates.favor_in_buttons, favors, back)
  claim (rates.gape() == 0) == (back == stake)
  claim (rates.opening()?.way == Way.eggs_first) == (back > stake)
  claim (rates.opening()?.way == Way.favor_first) == (back < stake)

  // The profit that's reported is theirs, in proportion.
  claim if rates.opening() is some(opening) {
    opening.back * min(stake, back) == opening.stake * max(stake, back)
  }
}
