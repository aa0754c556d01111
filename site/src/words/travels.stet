// A button's travels, in words.
import ./amounts { lot }
import ../rules/board { Board }
import ../rules/buttons { Hop, Place }

pub fn whereabouts(place: Place) -> Text {
  match place {
    :pocket(who) => "In {who.title}'s pocket"
    :coat(who) => "On {who.title}'s coat"
  }
}

pub fn tale(hop: Hop, board: Board) -> Text {
  (from, to) = (hop.from.owner().title, hop.to.owner().title)
  match hop.passage {
    :swapped(swap) => {
      deal = board.swaps[swap].deal
      "{from} paid it to {to}, toward {lot(deal.wares())}."
    }
    :sewn => "{from} sewed it on."
    :unpicked => "{from} unpicked it."
    :snipped => "You snipped it off {from}'s coat."
    :magpie => "A magpie took it from {from} to {to}."
    :wager => "{from} lost it to {to} on a snail."
    :gift => "{from} left it in {to}'s stocking."
  }
}
