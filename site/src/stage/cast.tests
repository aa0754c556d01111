import ./sight { whole_village }
import ../rules/village { first_seed }

test "all through every swap, both parties are out of doors and face to face" {
  var show = Show(each(1, 2))
  while show.village.homes.day < 9 {
    show.advance(0.6, whole_village)
    :swap(number) = show.village.scene else continue
    deal = show.village.board.swaps[number].deal
    visitor = actor(show, deal.visitor) else panic("the visitor is indoors")
    host = actor(show, deal.host) else panic("the host is indoors")
    expect visitor.at.distance_to(host.at) < 110.0
    expect visitor.facing == (host.at.x - visitor.at.x).sign() and host.facing == -visitor.facing
  }
}

test "on harvest night, only a string's two ends are out of bed" {
  var show = Show(1)
  while show.village.scene is not :yank(_) { show.advance(10.0, whole_village) }
  show.advance(2.0, whole_village)
  :yank(favors) = show.village.scene else panic("the scene is over too soon")
  for who in Villager.all {
    expect (actor(show, who)?.gait == Gait.dragged) == favors.any(favor => favor.debtor == who)
    expect (actor(show, who) is none)
      == favors.all(favor => favor.debtor != who and favor.holder != who)
  }
}

test "the hungry look it at dawn and in the dance, and nobody else ever does" {
  var show = Show(first_seed), times_hungry = 0
  while show.village.homes.day < 17 {
    show.advance(10.0, whole_village)
    for actor in actors(show) {
      is_hungry = show.village.homes.winter.hungry.has(actor.who)
      if not is_hungry or show.village.scene is :dawn(_, _, _) | :party {
        expect (actor.mood == :hungry) == is_hungry
        if is_hungry { times_hungry += 1 }
      }
    }
  }

  expect times_hungry == 6
}
