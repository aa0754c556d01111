// The three kinds of money, and prices of one in another.
import ./buttons { gross }

pub type Good = button | egg | favor

// No lot is bigger than all the buttons in the village.
pub type Count = Int where 1 <= it <= gross

pub data Lot { good: Good, count: Count }

// Each pair is quoted one way round: so many of the coin for so many of the ware.
pub table Pair     | ware: Good | coin: Good {
  egg_in_buttons   | :egg       | :button
  favor_in_eggs    | :favor     | :egg
  favor_in_buttons | :favor     | :button
}

pub data Price { wares: Count, coins: Count }

pub fn Price.is_above(self, other: Price) -> Bool { @coins * other.wares > other.coins * @wares }

pub fn Price.differs_from(self, other: Price) -> Bool { @is_above(other) or other.is_above(self) }

// The coins for one ware. It's inexact, so it's for drawing and for taste, and no rule rests on it.
pub fn Price.each(self) -> F64 { F64(@coins) / F64(@wares) }

// Nobody cuts a button in half, so what some wares cost has to be rounded one way or the other.
pub fn Price.rounded_down(self, wares: Count) -> Int { wares * @coins / @wares }

pub fn Price.rounded_up(self, wares: Count) -> Int { (wares * @coins).ceil_div(@wares) }

// What everyone's grandmother paid. Nothing is chalked up at this price until somebody pays it.
pub table customary(pair: Pair) -> Price {
  :egg_in_buttons   => Price { wares: 3, coins: 6 }
  :favor_in_eggs    => Price { wares: 1, coins: 3 }
  :favor_in_buttons => Price { wares: 1, coins: 6 }
}
