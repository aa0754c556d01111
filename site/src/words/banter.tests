import random
import ../rules/happenings { Happening }
import ../rules/people { Villager }
import ../rules/pip
import ../rules/samples { cake, first_village, leak, opened_market, play, purchase }

test "haggling starts at the chalked rate, and ends at the price that's paid" {
  chalked = Price { wares: 1, coins: 2 }
  expect over(purchase(cake, :egg_in_buttons, 3, 8), chalked)
    == Banter { offer: "6 buttons for 3 eggs?", answer: "In a hurry? Make it 8." }
  expect over(purchase(cake, :egg_in_buttons, 3, 6), chalked).answer == "Fair enough."
}

test "haggling for a supper egg says why it's dear, and never asks for more than the one" {
  bare = Happening { day: 6, who: :wren, incident: :bare_cupboard }
  for_buttons = Deal { ..purchase(bare, :egg_in_buttons, 1, 3), scarce_eggs: 6 }
  for_a_favor = Deal { ..purchase(bare, :favor_in_eggs, 1, 1), is_buying: false }
  expect over(for_buttons, Price { wares: 1, coins: 2 })
    == Banter { offer: "2 buttons for 1 egg?", answer: "So few left! Make it 3." }
  expect over(for_a_favor, Price { wares: 1, coins: 3 })
    == Banter { offer: "A favor for just one egg?", answer: "Hard up? Go on, then." }
}

test "an opening offer is rounded in the visitor's own favor" {
  chalked = Price { wares: 2, coins: 5 }
  sale = Deal { ..purchase(cake, :egg_in_buttons, 3, 6), is_buying: false }
  expect over(purchase(cake, :egg_in_buttons, 3, 9), chalked).offer == "7 buttons for 3 eggs?"
  expect over(sale, chalked)
    == Banter { offer: "Give me 8 buttons for 3 eggs?", answer: "Keen to sell? Make it 6." }
}

test "when Pip has to ask for less, nobody puts it down to fractions" {
  var market = opened_market(), rng = random.new(1)
  market.settle(purchase(leak, :favor_in_buttons, 1, 10))
  market.trim_pockets(8)
  trip = pip.notice_gap(market.board) else panic("no gap")
  deals = pip.plan_lap(trip, market.board, market.goods, edit rng) else panic("no lap")
  expect over(deals[2], market.board.rate(:favor_in_buttons))
    == Banter { offer: "Give me 10 buttons for a favor?", answer: "Nice try! Make it 8." }
}

test "fractions are blamed only for a price that's less than one coin from the chalked rate" {
  var times_blamed = 0
  play(each(0..6), meddling: each(0.0, 0.2), (_, village) => {
    :haggle(deal) = village.scene else return
    chalked = village.board.rate(deal.pair) else return
    if not over(deal, chalked).answer.contains("fractions") { return }
    off_by = F64(deal.price.coins) - F64(deal.price.wares * chalked.coins) / F64(chalked.wares)
    expect 0.0 < off_by.abs() < 1.0
    times_blamed += 1
  })

  expect times_blamed > 0
}

test "on the first day, Alder doesn't say that he has seen Pip before" {
  var village = first_village()
  while village.deal_on_stage() is not some(Deal { visitor: :pip, host: :alder, .. }) {
    village.step()
  }

  :haggle(deal) = village.scene else panic("they aren't haggling")
  expect village.homes.day == 0
  expect over(deal, village.board.rate(deal.pair)).answer == "Nice try! Make it 6."
}

test "Pip is known at just the doors where she has dealt on that run, even if it's interrupted" {
  var met = List<Villager>(), times_known = 0
  play(each(0..6), meddling: each(0.0, 0.2), (_, village) => {
    if village.scene is :pip_rests(_) { met.clear() }
    :haggle(deal) = village.scene else return
    if deal.visitor != :pip { return }
    answer = over(deal, village.board.rate(deal.pair)).answer
    if answer != "Fair enough." {
      expect answer.starts_with("You again?") == met.has(deal.host)
    }

    if answer.starts_with("You again?") { times_known += 1 }
    met.push(deal.host)
  })

  expect times_known > 0
}
