// What people say on the doorstep as they haggle.
import ./amounts { amount, lot }
import ./errands
import ../rules/deals { Deal }
import ../rules/money { Price }

// The visitor makes the offer, and the host answers.
pub data Banter { offer: Text, answer: Text }

pub fn over(deal: Deal, chalked: Price?) -> Banter {
  if plea_for(deal) is some((offer, answer)) { return Banter { offer, answer } }
  going = chalked else deal.price
  Banter { offer: visitors_offer(deal, going), answer: hosts_answer(deal, going) }
}

fn plea_for(deal: Deal) -> (Text, Text)? {
  :need(happening) = deal.reason else return none
  if deal.is_buying { none } else { errands.telling(happening.incident).plea }
}

// The coins that the visitor names: the going rate, rounded their own way.
fn hoped_for(deal: Deal, going: Price) -> Int {
  wares = deal.price.wares
  max(if deal.is_buying { going.rounded_down(wares) } else { going.rounded_up(wares) }, 1)
}

fn visitors_offer(deal: Deal, going: Price) -> Text {
  terms = "{amount(hoped_for(deal, going), deal.pair.coin)} for {lot(deal.wares())}?"
  if deal.is_buying { terms } else { "Give me {terms}" }
}

fn hosts_answer(deal: Deal, going: Price) -> Text {
  if hoped_for(deal, going) == deal.price.coins { return "Fair enough." }
  is_pips = deal.reason is :round_trip(_)
  retort = if is_pips { retort_to_pip(deal, going) } else { retort_to_neighbor(deal) }
  "{retort} Make it {deal.price.coins}."
}

fn retort_to_pip(deal: Deal, going: Price) -> Text {
  wares = deal.price.wares
  is_only_rounded = going.rounded_down(wares) <= deal.price.coins <= going.rounded_up(wares)
  if deal.is_return_visit { return "You again?" }
  if is_only_rounded { "No fractions!" } else { "Nice try!" }
}

fn retort_to_neighbor(deal: Deal) -> Text {
  if deal.scarce_eggs is not none { return "So few left!" }
  if deal.is_buying { "In a hurry?" } else { "Keen to sell?" }
}
