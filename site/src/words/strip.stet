// The script of the comic strip that explains a swap. It's all read from the board.
import ./amounts { figure }
import ./errands
import ./gossip
import ./narrator
import ../rules/board { Board }
import ../rules/deals { Deal, Trip }
import ../rules/happenings { Happening }
import ../rules/money { Pair, Price }

pub type Drawing =
  | custom
  | incident(Happening)
  | wish(Happening)
  | haggle(deal: Deal, chalked: Price?)
  | gap(gape: Int)
  | rate(pair: Pair, before: Price?, after: Price)

pub data Panel { drawing: Drawing, caption: Text }

pub fn title(board: Board, swap: Int) -> Text {
  deal = board.swaps[swap].deal
  now = amounts.rate(deal.pair, deal.price)
  before = board.rate_after(deal.pair, swap) else return "How it came to be {now}"
  "Why it went from {figure(before)} to {now}"
}

pub fn panels(board: Board, swap: Int) -> List<Panel> {
  require 0 <= swap < board.swaps.size
  spec made = board.swaps[swap].deal

  // A swing's strip opens with its cause, and every strip ends with the old rate and the new one.
  claim if board.is_swing(swap) {
    board.cause_of(swap) is some(cause) and result[0].drawing == :incident(cause)
  }

  claim result[result.size - 1].drawing
    == :rate(made.pair, board.rate_after(made.pair, swap), made.price)
  claim if made.reason is :round_trip(trip) { is_gap_seen(result[2].drawing, board, trip) }

  deal = board.swaps[swap].deal
  before = board.rate_after(deal.pair, swap)
  story: List<Panel> = match deal.reason {
    :custom => [
      Panel { drawing: :custom, caption: "With nothing chalked up yet, people go by custom." },
    ]
    :need(happening) => [incident(happening), wish(happening, scarce_eggs: deal.scarce_eggs)]
    :round_trip(trip) => how_the_gap_opened(board, trip)
  }

  story + [
    Panel { drawing: :haggle(deal, before), caption: narrator.handover(deal) },
    Panel { drawing: :rate(deal.pair, before, deal.price), caption: narrator.effect(board, swap) },
  ]
}

fn incident(happening: Happening) -> Panel {
  Panel { drawing: :incident(happening), caption: gossip.news(happening) }
}

fn wish(happening: Happening, scarce_eggs: Int? = none) -> Panel {
  goods = errands.telling(happening.incident).goods
  urge = if happening.incident.wants_more { "get" } else { "part with" }
  snag = if scarce_eggs is some(eggs) {
    "the whole village has only {amounts.amount(eggs, :egg)}"
  } else {
    "it shows"
  }

  Panel {
    drawing: :wish(happening),
    caption: "So {happening.who.title} is in a hurry to {urge} {goods}, and {snag}.",
  }
}

// Whether this is a drawing of an open triangle, just as wide as Pip saw it.
spec fn is_gap_seen(drawing: Drawing, board: Board, trip: Trip) -> Bool {
  drawing is :gap(gape) and gape > 0 and board.rates_after(trip.seen_after)?.gape() == gape
}

fn how_the_gap_opened(board: Board, trip: Trip) -> List<Panel> {
  opener = board.swaps[trip.opened_by].deal
  cause = board.cause_of(trip.opened_by) else panic("a gap is opened by somebody's need")
  rates = board.rates_after(trip.seen_after) else panic("Pip saw all three rates")
  gain = amounts.percent_gain(rates.opening() else panic("Pip saw a gap"))
  [
    incident(cause),
    Panel {
      drawing: :haggle(opener, board.rate_after(opener.pair, trip.opened_by)),
      caption: "So {narrator.handover(opener)}",
    },
    Panel {
      drawing: :gap(rates.gape()),
      caption: "Pip finds the triangle gaping at {gain}, and runs from door to door.",
    },
  ]
}
