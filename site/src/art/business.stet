// The scene's own business: what's said, and what changes hands.
import math { pi }
import ./bubbles { speech }
import ./coinage
import ./marker { Marker }
import ./props
import ../rules/buttons { ButtonId }
import ../rules/deals { Deal }
import ../rules/money { Lot }
import ../rules/people { Villager }
import ../rules/winter { Winter }
import ../stage/cast { Actor, whereabouts }
import ../stage/plan
import ../stage/show { Show }
import ../words/banter { Banter }
import ../words/button_box { look_of }
import ../words/gossip
import ../rules/happenings { Happening }

pub fn draw(marker: Marker, show: Show, actors: [Actor]) {
  // No swap goes undrawn, and nor does any news.
  claim if show.village.scene is :swap(made) { swapping(number: made) called }
  claim if show.village.scene is :news(told) { props.draw(happening: told) called }

  for happening in show.village.untold() { prop(marker, actors, happening, show.clock) }
  match show.village.scene {
    :news(happening) => {
      prop(marker, actors, happening, show.clock)
      say(marker, actors, happening.who, gossip.lines(happening.incident).0)
    }
    :haggle(deal) => haggling(marker, show, actors, deal)
    :swap(number) => swapping(marker, show, actors, number)
    :no_takers(happening) => say(marker, actors, happening.who, "Anybody?")
    :pip_notices => say(marker, actors, :pip, "Hang on…")
    :pip_rests(profit) =>
      say(marker, actors, :pip, if profit > 0 { "{profit} for me!" } else { "Bother." })
    :yank(favors) => say(marker, actors, favors[0].holder, "Up you get!")
    :winter_ends => looking_back(marker, actors, show.village.homes.winter)
    else => {}
  }
}

fn prop(marker: Marker, actors: [Actor], happening: Happening, clock: F64) {
  feet = whereabouts(actors, happening.who)
  marker.at(feet, facing: plan.inward(feet), () => props.draw(marker, happening, clock))
}

fn say(marker: Marker, actors: [Actor], who: Villager, words: Str) {
  mouth = whereabouts(actors, who).moved(0, if who == :pip { -88.0 } else { -112.0 })
  speech(marker, words, mouth, plan.width)
}

fn looking_back(marker: Marker, actors: [Actor], winter: Winter) {
  if winter.missed.is_empty() { say(marker, actors, :alder, "Nobody went hungry!") }
  for who in Villager.all.filter(who => winter.missed.has(who)) {
    say(marker, actors, who, "I missed {winter.missed_by(who)}.")
  }
}

fn haggling(marker: Marker, show: Show, actors: [Actor], deal: Deal) {
  if deal.visitor == :pip { return }
  Banter { offer, answer } = banter.over(deal, show.village.board.rate(deal.pair))
  if show.progress() > 0.68 {
    say(marker, actors, deal.host, answer)
  } else if show.progress() < cast.travel_share(show.village) and deal.reason is :need(happening) {
    say(marker, actors, deal.visitor, gossip.lines(happening.incident).1)
  } else {
    say(marker, actors, deal.visitor, offer)
  }
}

fn swapping(marker: Marker, show: Show, actors: [Actor], number: Int) {
  spec made = show.village.board.swaps[number].deal
  claim toss(lot: made.given(), giver: made.visitor, taker: made.host) called
  claim toss(lot: made.got(), giver: made.host, taker: made.visitor) called
  claim before toss(_, _, tossed, _, _, _, _, _) {
    tossed == show.village.homes.goods.buttons.swapped_in(number)
  }

  village = show.village
  deal = village.board.swaps[number].deal
  buttons = village.homes.goods.buttons.swapped_in(number)
  toss(marker, deal.given(), buttons, actors, deal.visitor, deal.host, -85, show.progress())
  toss(marker, deal.got(), buttons, actors, deal.host, deal.visitor, 42, show.progress())

  // Pip doesn't stop to haggle, so her hosts only get their word in as the goods fly.
  if deal.visitor == :pip and village.board.is_swing(number) {
    chalked = village.board.rate_after(deal.pair, number)
    say(marker, actors, deal.host, banter.over(deal, chalked).answer)
  }
}

// Throws a lot from hand to hand, one piece after another. The buttons are the very ones paid.
pub fn toss(
  marker: Marker,
  lot: Lot,
  buttons: [ButtonId],
  actors: [Actor],
  giver: Villager,
  taker: Villager,
  arch: F64,
  progress: F64,
) {
  // One doodle is placed for each piece.
  claim Marker.at.calls.size == lot.count

  from = cast.hands(whereabouts(actors, giver))
  to = cast.hands(whereabouts(actors, taker))
  for piece in 0..lot.count {
    part = progress * 2.4 - 1.4 * (F64(piece) + 0.5) / F64(lot.count)
    flown = part.clamp(0.0, 1.0)
    marker.at(from.toward(to, 0.25 + flown * 0.5).moved(0, arch * (flown * pi).sin()), () => {
      if lot.good == :button {
        coinage.button(marker, look_of(buttons[piece]))
      } else {
        coinage.emblem(marker, lot.good)
      }
    })
  }
}
