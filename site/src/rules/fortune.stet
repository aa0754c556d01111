// How each incident comes about, and what it does to somebody's goods.
import random { Rng }
import ./calendar { Feast, feast_on }
import ./eggs { Fate }
import ./happenings { Happening, Incident }
import ./homes { Hen, Homes, summer_coat, whoever_has_most, winter_coat }
import ./money { Good }
import ./people { Villager, grown_ups }

const fewest_hens = 6
const most_hens = 11
const full_basket = 6
const lent_hens_eggs = 5

pub type Meddle = lend_hen | snip_coat

// Who an incident befell, and how many things it involved.
data Outcome { who: Villager, count: Int = 0, elsewhere: Int = 0 }

pub table headline(feast: Feast) -> Incident {
  :thaw        => :thaw
  :hatching    => :hatched
  :wedding     => :cake
  :heat_wave   => :heat
  :harvest     => :ripe
  :first_frost => :frost
  :deep_snow   => :snowed_in
  :lanterns    => :gift
}

// What else might happen today.
pub fn chances(feast: Feast) -> List<Incident> {
  any_day: List<Incident> = [:fox, :tripped, :glut, :magpie, :wager, :tangled, :idle]
  in_season: List<Incident> = if feast.is_cold { [:sniffles] } else { [:leak, :goat, :hatched] }
  (any_day + in_season).filter(incident => incident != headline(feast))
}

// The heading that the books put an incident's lost eggs under.
spec fn heading(incident: Incident) -> Fate? {
  match incident {
    :spoiled | :turning => Fate.spoiled
    :hatched => Fate.hatched
    :tripped => Fate.broken
    else => none
  }
}

// Whether the number in the news is the one that its subject really lost, gained or has.
spec fn is_true_news(news: Happening, before: Homes, after: Homes) -> Bool {
  (who, count) = (news.who, news.count)
  match news.incident {
    :spoiled | :turning | :hatched | :tripped => after.basket(who) == before.basket(who) - count
    :lent_hen => after.basket(who) == before.basket(who) + count
    :glut | :heat => after.basket(who) == count
    :frost | :magpie => after.pocket(who) == before.pocket(who) - count
    :thaw | :wager | :gift | :snipped | :shivering =>
      after.pocket(who) == before.pocket(who) + count
    :tangled => after.goods.favors.held_by(who) == count
    :fox => after.hens.size == before.hens.size - count
    :cake | :sniffles | :leak | :goat | :ripe | :snowed_in | :idle | :bare_cupboard => count == 0
  }
}

// Makes the incident happen to somebody. Returns none, and changes nothing, if it fits nobody.
pub fn befall(incident: Incident, edit homes: Homes, edit rng: Rng) -> Happening? {
  claim homes.goods.eggs.has_lost_only(heading(incident), old homes.goods.eggs)
  claim if result is some(news) { heading(news.incident) == heading(incident) }
  claim if result is some(news) { is_true_news(news, old homes, homes) }

  anyone = grown_ups[rng.below(grown_ups.size)]
  outcome: Outcome? = match incident {
    :spoiled | :turning => spoil(edit homes)
    :hatched => hatch(edit homes, edit rng)
    :fox => raid(edit homes)
    :tripped => trip(edit homes, edit rng)
    :frost => button_up(edit homes)
    :thaw => unbutton(edit homes, anyone)
    :magpie | :wager => lose_buttons(edit homes, incident)
    :glut | :heat => leader(full_basket, who => homes.basket(who))
    :tangled => leader(2, who => homes.goods.favors.held_by(who))
    :cake | :sniffles => Outcome { who: whoever_has_most(who => -homes.basket(who)) }
    :gift => fill_stockings(edit homes)
    :ripe => Outcome { who: :mungo }
    :leak | :goat | :snowed_in | :idle => Outcome { who: anyone }
    :lent_hen | :snipped | :shivering => none  // These take a meddler.
    :bare_cupboard => none                     // This comes with a cold supper, and never by luck.
  }

  Outcome { who, count, elsewhere } = try outcome

  // A bad egg sends most people shopping, but makes someone with a full basket sell the rest.
  is_warning = incident == :spoiled and homes.basket(who) >= 4
  Happening {
    day: homes.day,
    who,
    incident: if is_warning { :turning } else { incident },
    count,
    elsewhere,
  }
}

// Whoever has most of something, so long as that's at least `least`.
fn leader(least: Int, amount: fn(Villager) -> Int) -> Outcome? {
  who = whoever_has_most(amount)
  if amount(who) < least { return none }
  Outcome { who, count: amount(who) }
}

table days_that_eggs_keep(feast: Feast) -> Int {
  :heat_wave                              => 1
  :first_frost or :deep_snow or :lanterns => 4
  else                                    => 2
}

// Every stale egg in the village goes off, and the news is about whoever lost most.
fn spoil(edit homes: Homes) -> Outcome? {
  claim if result is some(loss) {
    homes.basket(loss.who) == (old homes).basket(loss.who) - loss.count
  }

  too_old = homes.day - days_that_eggs_keep(feast_on(homes.day))
  stale = Villager.all.map(who => homes.goods.eggs.count_laid_by(who, too_old))
  for at, who in Villager.all {
    invariant every other: Villager {
      homes.basket(other)
        == old homes.basket(other) - (if Int(other) < at { stale[Int(other)] } else { 0 })
    }

    homes.goods.eggs.lose(who, stale[Int(who)], :spoiled)
  }

  worst = try leader(1, who => stale[Int(who)])
  Outcome { ..worst, elsewhere: stale.sum() - worst.count }
}

fn hatch(edit homes: Homes, edit rng: Rng) -> Outcome? {
  // The last few perches are kept for Hatching Day.
  perches = if feast_on(homes.day) == :hatching { most_hens } else { most_hens - 3 }
  if homes.hens.count(hen => hen.plumage != :lent) >= perches { return none }
  who = try rng.choice(grown_ups.filter(who => homes.basket(who) > 0))
  homes.goods.eggs.lose(who, 1, :hatched)
  homes.hens.push(Hen { keeper: who, plumage: :chick, since: homes.day })
  Outcome { who, count: 1 }
}

// The fox goes for the fullest coop, and leaves enough hens for the village to get by.
fn raid(edit homes: Homes) -> Outcome? {
  grown = homes.hens.filter(hen => hen.plumage == :grown)
  if grown.size <= fewest_hens { return none }
  who = whoever_has_most(keeper => grown.count(hen => hen.keeper == keeper))
  homes.hens.remove(try homes.hens.find_where(hen => hen.keeper == who and hen.plumage == :grown))
  Outcome { who, count: 1 }
}

// It takes a string to trip over, and eggs to drop.
fn trip(edit homes: Homes, edit rng: Rng) -> Outcome? {
  clumsy = grown_ups.filter(who => homes.basket(who) >= 2 and homes.goods.favors.owed_by(who) > 0)
  who = try rng.choice(clumsy)
  count = min(homes.basket(who), 4)
  homes.goods.eggs.lose(who, count, :broken)
  Outcome { who, count }
}

// Everyone sews, and the news is about whoever sewed most, and of those, who has least left.
fn button_up(edit homes: Homes) -> Outcome? {
  claim if result is some(sewer) {
    homes.pocket(sewer.who) == (old homes).pocket(sewer.who) - sewer.count
  }

  var sewers = List<Outcome>()
  for at, who in grown_ups {
    invariant every other: Villager {
      Int(other) < at or homes.pocket(other) == old homes.pocket(other)
    }

    invariant every sewer in sewers {
      Int(sewer.who) < at and homes.pocket(sewer.who) == (old homes).pocket(sewer.who) - sewer.count
    }

    count = homes.sew_up_to(who, winter_coat(homes.day))
    if count > 0 { sewers.push(Outcome { who, count }) }
  }

  busiest = try sewers.max_by(sewer => (sewer.count, -homes.pocket(sewer.who)))
  Outcome { ..busiest, elsewhere: sewers.sum(sewer => sewer.count) - busiest.count }
}

fn unbutton(edit homes: Homes, first: Villager) -> Outcome? {
  proved require first != :pip
  claim if result is some(gain) {
    homes.pocket(gain.who) == (old homes).pocket(gain.who) + gain.count
  }

  spare = Villager.all.map(who => max(homes.coat(who) - summer_coat, 0))
  for at, who in grown_ups {
    invariant every other: Villager {
      homes.pocket(other)
        == old homes.pocket(other) + (if Int(other) < at { spare[Int(other)] } else { 0 })
    }

    homes.move_buttons(spare[Int(who)], :coat(who), :pocket(who), :unpicked)
  }

  if spare[Int(first)] > 0 { return Outcome { who: first, count: spare[Int(first)] } }
  leader(1, who => spare[Int(who)])
}

fn fill_stockings(edit homes: Homes) -> Outcome? {
  before = Villager.all.map(who => homes.pocket(who))
  homes.share_out_winnings()
  leader(1, who => homes.pocket(who) - before[Int(who)])
}

// A third of the fullest pocket goes to the emptiest. A theft is news of the loser, and a wager of
// the winner.
fn lose_buttons(edit homes: Homes, incident: Incident) -> Outcome? {
  (loser, winner) = (homes.richest(), homes.poorest())
  count = homes.pocket(loser) / 3
  if loser == winner or count < 2 { return none }
  is_theft = incident == :magpie
  homes.move_buttons(
    count,
    :pocket(loser),
    :pocket(winner),
    if is_theft { :magpie } else { :wager },
  )
  Outcome { who: if is_theft { loser } else { winner }, count }
}

// Pip keeps no hens, and has no buttons on her coat. Every one that she owns is out at work.
pub fn can_meddle(homes: Homes, meddle: Meddle, who: Villager) -> Bool {
  match meddle {
    :lend_hen => who != :pip and homes.spare_hens() > 0
    :snip_coat => homes.coat(who) > 0
  }
}

// Meddling only ever adds to what somebody can spend, so it can't upset a deal that's under way.
pub fn interfere(edit homes: Homes, meddle: Meddle, who: Villager) -> Happening? {
  claim every anyone: Villager {
    every good: Good {
      homes.goods.holding(anyone, good) >= old homes.goods.holding(anyone, good)
    }
  }

  claim if result is some(news) { news.who == who and is_true_news(news, old homes, homes) }

  if not can_meddle(homes, meddle, who) { return none }
  day = homes.day
  match meddle {
    :lend_hen => {
      homes.hens.push(Hen { keeper: who, plumage: :lent, since: day })
      homes.goods.eggs.lay(who, lent_hens_eggs, day)
      if feast_on(day).is_cold { homes.winter.hens_lent += 1 }
      Happening { day, who, incident: :lent_hen, count: lent_hens_eggs }
    }
    :snip_coat => {
      count = homes.coat(who)
      homes.move_buttons(count, :coat(who), :pocket(who), :snipped)
      Happening {
        day,
        who,
        incident: if feast_on(day).is_cold { :shivering } else { :snipped },
        count,
      }
    }
  }
}
