// The caption under each scene, and the words by the rates.
import ./amounts { amount, figure, listed, lot, sacks, suppers }
import ./errands
import ./gossip
import ../rules/board { Board }
import ../rules/calendar { is_hard_winter }
import ../rules/deals { Deal, Trip }
import ../rules/favors { Favor }
import ../rules/happenings { Happening }
import ../rules/homes { Supper }
import ../rules/people { Villager }
import ../rules/village { Village }
import ../rules/winter { Winter }

pub fn caption(village: Village) -> Text {
  if village.deal_on_stage()?.reason is some(:round_trip(trip)) { return lap(village, trip) }
  match village.scene {
    :dawn(laid, sewn, sacks_sown) => dawn(village, laid, sewn, sacks_sown)
    :news(happening) => gossip.news(happening)
    :haggle(deal) => "{deal.visitor.title} goes to haggle with {deal.host.title}."
    :swap(number) => "{handover(village.board.swaps[number].deal)} {effect(village.board, number)}"
    :no_takers(happening) => no_takers(happening)
    :pip_notices => "Pip squints at the triangle, and counts on her fingers."
    :pip_rests(profit) => pips_day(village.board, profit)
    :party if village.feast() == :wedding => "The scarecrows are married, and everybody dances."
    :party => "It's the longest night, and the whole village carries lanterns round the square."
    :supper(supper) if village.feast().is_cold => cold_supper(supper)
    :supper(supper) => "The village eats {amount(supper.eggs, :egg)} for supper, and goes to bed."
    :yank(favors) => yank(favors)
    :winter_ends => "Winter is over. {reckoning(village.homes.winter)}"
  }
}

fn dawn(village: Village, laid: Int, sewn: Int, sacks_sown: Int) -> Text {
  if village.homes.day == 0 {
    return "The square is blank. There are no rates until somebody swaps."
  }

  weather = if is_hard_winter(village.homes.day) { " It's a hard winter." } else { "" }
  laying = if laid > 0 { "The hens lay {amount(laid, :egg)}." } else { "Not one hen lays." }
  sewing = if sewn > 0 { " Last night's sewing took {amount(sewn, :button)}." } else { "" }
  sowing = if sacks_sown > 0 { " The village sows the {sacks(sacks_sown)} left over." } else { "" }
  "{village.feast().title}.{weather} {laying}{sewing}{sowing}"
}

fn no_takers(happening: Happening) -> Text {
  in_vain = errands.telling(happening.incident).in_vain
  "{happening.who.title} {in_vain}. No swap, so no rate moves."
}

fn cold_supper(supper: Supper) -> Text {
  var dishes = List<Text>()
  if supper.eggs > 0 { dishes.push(amount(supper.eggs, :egg)) }
  if supper.porridge > 0 {
    dishes.push("{supper.porridge.with_noun("bowl", "bowls")} of porridge")
  }

  meal = if dishes.is_empty() { "There's nothing" } else { "The village eats {listed(dishes)}" }
  hungry = match supper.hungry {
    [] => "Nobody goes"
    [only] => "{only.title} goes"
    else => "{listed(supper.hungry.map(who => "{who.title}"))} go"
  }

  "{meal} for supper. {hungry} to bed hungry."
}

// How a winter went, for its closing scene and for the books.
pub fn reckoning(winter: Winter) -> Text {
  misses = Villager.all
    .filter(who => winter.missed.has(who))
    .map(who => "{who.title} missed {suppers(winter.missed_by(who))}")
  hunger = if misses.is_empty() { "Hooray, nobody went hungry!" } else { "{listed(misses)}." }
  "{hunger} You lent {winter.hens_lent.with_noun("hen", "hens")} in the cold days."
}

pub fn handover(deal: Deal) -> Text {
  "{deal.visitor.title} gives {deal.host.title} {lot(deal.given())} for {lot(deal.got())}."
}

// What a swap did to its rate.
pub fn effect(board: Board, swap: Int) -> Text {
  deal = board.swaps[swap].deal
  now = amounts.rate(deal.pair, deal.price)
  before = board.rate_after(deal.pair, swap) else return "That's chalked up as {now}."
  if not before.differs_from(deal.price) { return "The rate stays at {now}." }
  "The rate {if deal.price.is_above(before) { "rises" } else { "falls" }} from {figure(before)} to {now}."
}

// Pip is too quick for a caption at each door, so one covers the whole lap.
fn lap(village: Village, trip: Trip) -> Text {
  deals = village.deals_of_lap(trip)
  chain =
    ([deals[0].given()].list() + deals.map(deal => deal.got())).map(step => lot(step)).join(" → ")
  if trip.lap == 0 {
    "Pip is off! {chain}."
  } else {
    "Lap {trip.lap + 1}. The neighbors get wise: {chain}."
  }
}

fn pips_day(board: Board, profit: Int) -> Text {
  // The credit goes to the swap that found the triangle open, and since which it has stood shut.
  claim every at in 0..board.swaps.size {
    if board.rates_after(at)?.opening() is not none and every count in at + 1..=board.swaps.size {
      board.rates_after(count)?.opening() is none
    } {
      is_hers = board.swaps[at].deal.reason is :round_trip(_)
      result.starts_with(if is_hers { "Snap!" } else { "Somebody else's swap" })
    }
  }

  // Nobody gets any while it's open.
  claim if board.rates()?.opening() is not none { result.starts_with("There aren't the goods") }

  ending = if board.is_open() {
    "There aren't the goods for a lap, so the triangle stays open."
  } else if board.last_made_while_open()?.reason is some(:round_trip(_)) {
    "Snap! That lap broke even, so the triangle is shut."
  } else {
    "Somebody else's swap has shut the triangle."
  }

  takings = if profit == 0 {
    "Pip makes nothing this time."
  } else {
    "Pip is {amount(profit, :button)} richer."
  }

  "{ending} {takings}"
}

// The words by the rates. A gap that Pip is leaving until tomorrow mustn't look overlooked.
pub fn verdict(village: Village) -> Text {
  round_trip = amounts.round_trip(village.board.rates())
  is_left_open = village.board.is_open() and village.is_pip_done()
  if is_left_open { "{round_trip} Pip is done for the day." } else { round_trip }
}

fn yank(favors: [Favor]) -> Text {
  var names = List<Text>()
  for favor in favors { names.push_unique(favor.debtor.title) }
  "{favors[0].holder.title} calls in {amount(favors.size, :favor)}, and yanks {listed(names)} out of bed to bring in {sacks(favors.size)}!"
}
