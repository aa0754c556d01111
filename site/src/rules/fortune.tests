fn strike(incident: Incident, edit homes: Homes) -> Happening? {
  var rng = random.new(1)
  befall(incident, edit homes, edit rng)
}

test "buttons come off coats at the thaw, and vanish onto them at first frost" {
  var homes = Homes()
  expect strike(:thaw, edit homes)?.count == 4
  expect grown_ups.all(who => homes.coat(who) == 2 and homes.pocket(who) == 16)
  (day, on_coat) = each((5, 6), (13, 10))
  homes.day = day
  expect strike(:frost, edit homes)?.count == on_coat - 2
  expect grown_ups.all(who => homes.coat(who) == on_coat and homes.pocket(who) == 18 - on_coat)
}

test "the frost's news is of whoever sewed most, and of those the emptiest pocket" {
  var homes = Homes()
  _ = strike(:thaw, edit homes)
  homes.day = 5

  // Bram has just one button to sew. The rest sew four, which leaves Wren and Alder two each.
  homes.move_buttons(15, :pocket(:bram), :pocket(:pip), :gift)
  homes.move_buttons(10, :pocket(:wren), :pocket(:pip), :gift)
  homes.move_buttons(10, :pocket(:alder), :pocket(:pip), :gift)
  expect strike(:frost, edit homes)
    == Happening { day: 5, who: :wren, incident: :frost, count: 4, elsewhere: 21 }
}

test "only stale eggs spoil" {
  var homes = Homes()
  expect strike(:spoiled, edit homes) is none
  homes.day = 2
  _ = homes.gather_eggs()
  expect strike(:spoiled, edit homes)?.count == 2
  expect homes.goods.eggs.spoiled == 14 and homes.goods.eggs.fresh.all(egg => egg.laid_on == 2)
}

test "bad eggs make a buyer of someone with none left, and a seller of someone with plenty" {
  var bare = Homes { ..Homes(), day: 2 }, stocked = Homes { ..Homes(), day: 2 }
  _ = stocked.gather_eggs()
  expect strike(:spoiled, edit bare)?.incident == Incident.spoiled
  expect strike(:spoiled, edit stocked)?.incident == Incident.turning
}

test "an egg that hatches becomes a chick" {
  var homes = Homes()
  news = strike(:hatched, edit homes) else panic("nothing hatched")
  expect homes.basket(news.who) == 1 and homes.goods.eggs.hatched == 1
  expect homes.hens.last() == Hen { keeper: news.who, plumage: :chick }
}

test "only a debtor trips, and the eggs that they drop are counted as broken" {
  var homes = Homes()
  expect strike(:tripped, edit homes) is none
  (extra, dropped) = each((0, 2), (5, 4))
  homes.goods.favors.pay(:wren, :gran)
  homes.goods.eggs.lay(:wren, extra, 0)
  expect strike(:tripped, edit homes)
    == Happening { day: 0, who: :wren, incident: :tripped, count: dropped }
  eggs = homes.goods.eggs
  expect (eggs.eaten, eggs.spoiled, eggs.hatched, eggs.broken) == (0, 0, 0, dropped)
}

test "a magpie or a wager takes a third of the fullest pocket to the emptiest" {
  (incident, who) = each((Incident.magpie, Villager.gran), (Incident.wager, Villager.wren))
  var homes = Homes()
  homes.move_buttons(8, :pocket(:wren), :pocket(:gran), :gift)
  expect strike(incident, edit homes) == Happening { day: 0, who, incident, count: 6 }
  expect homes.pocket(:gran) == 14 and homes.pocket(:wren) == 10
}

test "the fox never takes the last six hens" {
  var homes = Homes()
  expect strike(:fox, edit homes)?.who == Villager.hattie
  expect strike(:fox, edit homes) is none and homes.hens.size == 6
}

test "an incident that fits nobody changes nothing" {
  var homes = Homes()
  if strike(Incident.all[each(0..Incident.all.size)], edit homes) is none {
    expect homes == Homes()
  }
}

test "a snip is a windfall in warm weather, and a hardship in the cold" {
  (day, incident) = each((2, Incident.snipped), (6, Incident.shivering))
  var homes = Homes { ..Homes(), day }
  expect interfere(edit homes, :snip_coat, :gran)
    == Happening { day, who: :gran, incident, count: 6 }
  expect homes.coat(:gran) == 0 and homes.pocket(:gran) == 18
}

test "in a hard winter's deep snow, a lent hen lays on the spot, but not at dawn" {
  var homes = Homes { ..Homes(), day: 14, hens: [] }
  _ = interfere(edit homes, :lend_hen, :wren)
  expect homes.gather_eggs() == 0 and homes.basket(:wren) == 2 + 5
}
