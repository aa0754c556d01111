import ../rules/buttons { Passage }
import ../rules/deals { Deal }
import ../rules/happenings { Happening }
import ../rules/samples { cake, opened_market, purchase }

fn told(passage: Passage, from: Place, to: Place) -> Text {
  tale(Hop { day: 0, from, to, passage }, Board())
}

test told {
  :sewn, :pocket(:gran), :coat(:gran)     => "Gran sewed it on."
  :unpicked, :coat(:gran), :pocket(:gran) => "Gran unpicked it."
  :snipped, :coat(:gran), :pocket(:gran)  => "You snipped it off Gran's coat."
  :magpie, :pocket(:gran), :pocket(:wren) => "A magpie took it from Gran to Wren."
  :wager, :pocket(:gran), :pocket(:wren)  => "Gran lost it to Wren on a snail."
  :gift, :pocket(:pip), :pocket(:wren)    => "Pip left it in Wren's stocking."
}

test "a spent button names who paid it and what for, whichever of them knocked" {
  idle = Happening { day: 0, who: :wren, incident: :idle }
  sale = Deal { ..purchase(idle, :favor_in_buttons, 1, 4), is_buying: false }
  (deal, words) = each(
    (purchase(cake, :egg_in_buttons, 2, 5), "Bram paid it to Hattie, toward 2 eggs."),
    (sale, "Hattie paid it to Wren, toward a favor."),
  )

  var market = opened_market()
  market.settle(deal)
  buttons = market.goods.buttons
  hop = buttons.all[buttons.swapped_in(3)[0]].trail.last() else panic("it has no trail")
  expect tale(hop, market.board) == words
}
