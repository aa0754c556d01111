// How amounts, rates and dates are put into words.
import ../rules/calendar { Day, feast_on, year_of }
import ../rules/money { Good, Lot, Pair, Price }
import ../rules/triangle { Opening, Rates }

pub fn amount(count: Int, good: Good) -> Text { count.with_noun(good.name, "{good.name}s") }

pub fn sacks(count: Int) -> Text { "{count.with_noun("sack", "sacks")} of oats" }

pub fn suppers(count: Int) -> Text { count.with_noun("supper", "suppers") }

pub fn lot(goods: Lot) -> Text {
  if goods == Lot { good: :favor, count: 1 } { "a favor" } else { amount(goods.count, goods.good) }
}

pub fn listed(items: [Text]) -> Text {
  if items.size <= 2 { return items.join(" and ") }
  "{items[..items.size - 1].join(", ")} and {items[items.size - 1]}"
}

// The coins for one ware.
pub fn figure(price: Price) -> Text { mixed_number(price.coins, price.wares) }

// The buttons that go in and come out, on a round trip through one favor.
pub fn per_favor(opening: Opening) -> (Text, Text) {
  (mixed_number(opening.stake, opening.favors), mixed_number(opening.back, opening.favors))
}

fn mixed_number(top: Int, bottom: Int) -> Text {
  (whole, over) = (top / bottom, top % bottom)
  if over == 0 { return "{whole}" }
  common = over.gcd(bottom)

  // In this hand, "1 3/5" is too easily read as thirteen fifths.
  if bottom / common == 5 { return "{whole}.{2 * over / common}" }
  part = fraction(over / common, bottom / common)
  if whole == 0 { part.replace("+", "") } else { "{whole}{part}" }
}

fn fraction(top: Int, bottom: Int) -> Text {
  match (top, bottom) {
    (1, 2) => "½"
    (1, 3) => "⅓"
    (2, 3) => "⅔"
    (1, 4) => "¼"
    (3, 4) => "¾"
    else => "+{top}/{bottom}"
  }
}

// The words that follow a rate's figure.
pub fn units(pair: Pair, price: Price?) -> Text {
  (coins, per_ware) = split_units(pair, price)
  "{coins} {per_ware}"
}

pub fn split_units(pair: Pair, price: Price?) -> (Text, Text) {
  coins = price.map(known => noun(pair.coin, known.each())) else "{pair.coin.name}s"
  (coins, "to the {pair.ware.name}")
}

fn noun(good: Good, count: F64) -> Text {
  if count <= 1.0 { "{good.name}" } else { "{good.name}s" }
}

pub fn rate(pair: Pair, price: Price?) -> Text {
  "{price.map(known => figure(known)) else "?"} {units(pair, price)}"
}

pub fn date(day: Day) -> Text { "{feast_on(day).title}, year {year_of(day)}" }

// A profit that would round to nothing is still a profit.
pub fn percent_gain(opening: Opening) -> Text {
  percent = 100.0 * F64(opening.back - opening.stake) / F64(opening.stake)
  "+{percent.to_fixed(if percent < 1.0 { 2 } else { 0 })}%"
}

// What trading all the way round these rates would come to.
pub fn round_trip(rates: Rates?) -> Text {
  known = rates else return "There's no triangle until all three swaps have been seen."
  opening = known.opening() else return "Shut. A round trip breaks even."
  (stake, back) = per_favor(opening)
  eggs = "{figure(known.favor_in_eggs)} {noun(:egg, known.favor_in_eggs.each())}"
  route = if opening.way == :eggs_first { "{eggs} → a favor" } else { "a favor → {eggs}" }
  "Open! {stake} {noun(:button, F64(opening.stake) / F64(opening.favors))} → {route} → {back} back."
}

expect rate(:favor_in_eggs, Price { wares: 1, coins: 3 }) == "3 eggs to the favor"
expect rate(:egg_in_buttons, Price { wares: 4, coins: 10 }) == "2½ buttons to the egg"
expect rate(:egg_in_buttons, Price { wares: 3, coins: 2 }) == "⅔ button to the egg"
expect rate(:favor_in_buttons, none) == "? buttons to the favor"
expect figure(Price { wares: 5, coins: 13 }) == "2.6"
expect figure(Price { wares: 6, coins: 11 }) == "1+5/6"
expect percent_gain(Opening { way: :eggs_first, stake: 3, back: 5, favors: 1 }) == "+67%"
expect date(12) == "Harvest, year 2"

test "the round trip that pays is spelled out" {
  rates = Rates {
    egg_in_buttons: Price { wares: 4, coins: 7 },
    favor_in_eggs: Price { wares: 1, coins: 2 },
    favor_in_buttons: Price { wares: 1, coins: 7 },
  }

  cheap_favors = Rates { ..rates, favor_in_buttons: Price { wares: 1, coins: 3 } }
  expect round_trip(rates) == "Open! 3½ buttons → 2 eggs → a favor → 7 back."
  expect round_trip(cheap_favors) == "Open! 3 buttons → a favor → 2 eggs → 3½ back."
}
