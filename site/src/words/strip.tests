import ../rules/happenings { Incident }
import ../rules/samples { cake, opened_market, play, purchase }
import ../rules/village { Village }

test "a strip runs from what happened to how the rate moved" {
  var market = opened_market()
  market.settle(purchase(cake, :egg_in_buttons, 2, 5))
  expect title(market.board, 3) == "Why it went from 2 to 2½ buttons to the egg"
  expect panels(market.board, 3).map(panel => panel.caption) == [
    "Bram has promised to bake the wedding cake.",
    "So Bram is in a hurry to get eggs, and it shows.",
    "Bram gives Hattie 5 buttons for 2 eggs.",
    "The rate rises from 2 to 2½ buttons to the egg.",
  ]
}

fn urge(incident: Incident) -> Text { wish(Happening { day: 0, who: :wren, incident }).caption }

test urge {
  :leak  => "So Wren is in a hurry to get a favor, and it shows."
  :idle  => "So Wren is in a hurry to part with a favor, and it shows."
  :frost => "So Wren is in a hurry to get buttons, and it shows."
  :glut  => "So Wren is in a hurry to part with eggs, and it shows."
}

test "every swing in two years has a strip that opens with something happening to somebody" {
  var village = Village(each(0..3))
  while village.homes.day < 16 { village.step() }
  for pair in Pair.all {
    swings = village.board.moves(pair)[1..].list()
    expect not swings.is_empty()
    for swap in swings {
      expect panels(village.board, swap)[0].drawing is :incident(_)
    }
  }
}

test "a strip retells what was on the screen at the time" {
  // The panels that somebody could have sketched as they watched.
  var news = List<Panel>(), handovers = List<Panel>(), gap: Panel? = none
  play(each(0..4), meddling: each(0.0, 0.2), (before, after) => {
    match after.scene {
      :news(happening) =>
        news.push(Panel { drawing: :incident(happening), caption: narrator.caption(after) })
      :pip_notices => gap = sketch_of_gap(after.board)
      :swap(number) => {
        :haggle(deal) = before.scene else panic("nobody haggled")
        chalked = before.board.rate(deal.pair)
        handovers.push(Panel { drawing: :haggle(deal, chalked), caption: narrator.handover(deal) })
        strip = panels(after.board, number)
        (handover, effect) = (strip[strip.size - 2], strip[strip.size - 1])
        expect handover == handovers[number]
        expect effect.drawing == :rate(deal.pair, chalked, deal.price)
        match deal.reason {
          :custom => expect strip.size == 3 and strip[0].drawing == :custom
          :need(happening) => {
            expect strip.size == 4 and news.has(strip[0]) and strip[1].drawing == :wish(happening)
            expect "{handover.caption} {effect.caption}" == narrator.caption(after)
          }
          :round_trip(trip) => {
            opener = handovers[trip.opened_by]
            expect strip.size == 5 and strip[0] == panels(after.board, trip.opened_by)[0]
            expect strip[1] == Panel { ..opener, caption: "So {opener.caption}" }
            expect strip[2] == gap
          }
        }
      }
      else => {}
    }
  })
}

fn sketch_of_gap(board: Board) -> Panel? {
  rates = try board.rates()
  gain = amounts.percent_gain(try rates.opening())
  Panel {
    drawing: :gap(rates.gape()),
    caption: "Pip finds the triangle gaping at {gain}, and runs from door to door.",
  }
}
