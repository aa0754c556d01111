// Audits whole villages a step at a time. Nothing may change hands unless the scene says so.
import ./board { Swap }
import ./buttons { ButtonId, Hop }
import ./happenings { Incident }
import ./money { Good }
import ./people { Villager }
import ./samples { play }
import ./village { Village }

// The eggs laid, eaten, spoiled, hatched and broken so far.
fn egg_books(village: Village) -> List<Int> {
  eggs = village.homes.goods.eggs
  [eggs.laid, eggs.eaten, eggs.spoiled, eggs.hatched, eggs.broken]
}

test "eggs come and go only as the scene says, and under its heading" {
  play(each(0..6), meddling: each(0.0, 0.2), (before, after) => {
    entered = List.filled_by(5, at => egg_books(after)[at] - egg_books(before)[at])
    match after.scene {
      :dawn(laid, _, _) => expect entered == [laid, 0, 0, 0, 0]
      :supper(supper) => expect entered == [0, supper.eggs, 0, 0, 0]
      :news(news) if news.incident is :spoiled | :turning => {
        // Everyone's stale eggs go off together, and the news is of whoever lost most.
        losses = Villager.all.map(who => before.homes.basket(who) - after.homes.basket(who))
        expect entered == [0, 0, losses.sum(), 0, 0] and losses.max() == news.count
      }
      :news(news) if news.incident == :hatched => expect entered == [0, 0, 0, 1, 0]
      :news(news) if news.incident == :tripped => expect entered == [0, 0, 0, 0, news.count]
      :swap(_) => expect entered == [0, 0, 0, 0, 0]
      else => expect after.homes.goods.eggs == before.homes.goods.eggs
    }
  })
}

// The buttons that moved in one step, each with the hop that it remembers.
fn hops(before: Village, after: Village) -> List<(ButtonId, Hop)> {
  var found = List<(ButtonId, Hop)>()
  for id, button in after.homes.goods.buttons.all {
    earlier = before.homes.goods.buttons.all[id]
    if button == earlier { continue }
    hop = button.trail.last() else panic("a button moved without a trace")
    expect button.trail == earlier.trail + [hop]
    expect (hop.day, hop.from, hop.to) == (after.homes.day, earlier.place, button.place)
    found.push((id, hop))
  }

  found
}

fn is_shown(hop: Hop, village: Village) -> Bool {
  match (village.scene, hop.passage, hop.from, hop.to) {
    (:swap(number), :swapped(swap), :pocket(from), :pocket(to)) => {
      deal = village.board.swaps[number].deal
      parties = if deal.is_buying { (from, to) } else { (to, from) }
      swap == number and parties == (deal.visitor, deal.host)
    }
    (:dawn(_, _, _), :sewn, :pocket(from), :coat(to)) => from == to
    (:news(news), :sewn, :pocket(from), :coat(to)) => news.incident == :frost and from == to
    (:news(news), :unpicked, :coat(from), :pocket(to)) => news.incident == :thaw and from == to
    (:news(news), :magpie, :pocket(from), :pocket(_)) =>
      news.incident == :magpie and news.who == from
    (:news(news), :wager, :pocket(_), :pocket(to)) => news.incident == :wager and news.who == to
    (:news(news), :gift, :pocket(:pip), :pocket(_)) => news.incident == :gift
    else => false
  }
}

test "a button moves only as the scene says, and its trail says the same" {
  play(each(0..6), meddling: each(0.0, 0.2), (before, after) => {
    moved = hops(before, after)
    for (_, hop) in moved { expect is_shown(hop, after) }
    if after.scene is :swap(number) {
      expect after.homes.goods.buttons.swapped_in(number) == moved.map(((id, _)) => id)
    }
  })
}

test "a string changes hands only in a swap, and is called in only by a yank" {
  play(each(0..6), meddling: each(0.0, 0.2), (before, after) => {
    (tied, left) = (before.homes.goods.favors.strings, after.homes.goods.favors.strings)
    match after.scene {
      :swap(_) => {}
      :yank(favors) => {
        expect favors == tied.filter(favor => favor.holder == favors[0].holder)
        expect left == tied.filter(favor => favor.holder != favors[0].holder)
      }
      :dawn(_, _, _) if before.feast() == :harvest => expect tied.is_empty() and left.is_empty()
      else => expect left == tied
    }
  })
}

test "a sack comes and goes only as the scene says, and never changes hands" {
  play(each(0..6), meddling: each(0.0, 0.2), (before, after) => {
    (was, now) = (before.homes.oats, after.homes.oats)
    match after.scene {
      :yank(favors) => for who in Villager.all {
        expect now.count(who) == was.count(who) + favors.count(favor => favor.holder == who)
      }
      :dawn(_, _, sown) if after.feast() == :thaw =>
        expect sown == was.sacks.size and now.sown == was.sown + sown and now.sacks.is_empty()
      :supper(supper) if after.feast().is_cold => {
        expect now.eaten == was.eaten + supper.porridge
        for who in Villager.all {
          eats = before.homes.basket(who) == 0 and was.count(who) > 0
          expect now.count(who) == was.count(who) - (if eats { 1 } else { 0 })
        }
      }
      else => expect now == was
    }
  })
}

test "the swap that's made is the deal that was just haggled over, and no other goods move" {
  play(each(0..6), meddling: each(0.0, 0.2), (before, after) => {
    expect (before.scene is :haggle(_)) == (after.scene is :swap(_))
    :haggle(deal) = before.scene else return
    expect after.board.swaps.last() == Swap { day: after.homes.day, deal }
    (buyer, seller) = if deal.is_buying {
      (deal.visitor, deal.host)
    } else {
      (deal.host, deal.visitor)
    }

    for who in Villager.all {
      side = if who == buyer { 1 } else if who == seller { -1 } else { 0 }
      for good in Good.all {
        wares = if good == deal.pair.ware { deal.price.wares } else { 0 }
        coins = if good == deal.pair.coin { deal.price.coins } else { 0 }
        gained = after.homes.goods.holding(who, good) - before.homes.goods.holding(who, good)
        expect gained == side * (wares - coins)
      }
    }
  })
}

test "no meddling is undone before its story has been told and acted on" {
  play(each(0..6), meddling: each(0.05, 0.3), (_, village) => {
    happening = match (village.scene, village.deal_on_stage()?.reason) {
      (:news(told) | :no_takers(told), _) => told
      (_, some(:need(cause))) => cause
      else => return
    }

    match happening.incident {
      :snipped | :shivering => expect village.homes.coat(happening.who) == 0
      :lent_hen =>
        expect village.homes.hens.any(hen => hen.keeper == happening.who and hen.plumage == :lent)
      else => {}
    }
  })
}

test "the audited villages meet every kind of incident" {
  var seen = List<Incident>()
  for seed in 0..6 {
    for meddling in [0.0, 0.2] {
      play(seed, meddling: meddling, (_, village) => {
        if village.scene is :news(news) { seen.push_unique(news.incident) }
      })
    }
  }

  expect Incident.all.filter(incident => not seen.has(incident)).is_empty()
}
