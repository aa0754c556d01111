import ./buttons { Hop }
import ./happenings { Incident }
import ./samples { cake, opened_market }

test "a want makes its good dearer, and a glut makes it cheaper" (seed: u8, incident: Incident) {
  var market = opened_market(), rng = random.new(seed)
  market.goods.eggs.lay(:bram, 6, 0)
  happening = Happening { day: 0, who: :bram, incident }
  deal = find_deal(happening, market.board, market.goods, edit rng) else panic("no deal")
  (before, after) = (customary(deal.pair).each(), deal.price.each())
  expect deal.visitor == :bram and after != before
  expect incident.good == deal.pair.ware or incident.good == deal.pair.coin
  is_dearer = if incident.good == deal.pair.ware { after > before } else { after < before }
  expect is_dearer == incident.wants_more
}

test "there's no deal for eggs when nobody has any" {
  var market = opened_market(), rng = random.new(1)
  market.goods.eggs.lose(:hattie, 30, :spoiled)
  expect find_deal(cake, market.board, market.goods, edit rng) is none
}

test "somebody with an empty pocket pays with a favor" {
  var market = opened_market(), rng = random.new(1)
  market.goods.buttons.move(18, Hop {
    day: 0,
    from: :pocket(:bram),
    to: :coat(:bram),
    passage: :sewn,
  })

  expect find_deal(cake, market.board, market.goods, edit rng)?.given()
    == Lot { good: :favor, count: 1 }
}
