test "hens lay less as the year goes on, and hardly at all in a hard winter" {
  (day, laid) = each((0, 14), (4, 7), (6, 7), (13, 3), (14, 0), (15, 3))
  var homes = Homes { ..Homes(), day }
  expect homes.gather_eggs() == laid
}

test "a chick lays once she has had two nights to grow" {
  var homes = Homes { ..Homes(), hens: [Hen { keeper: :wren, plumage: :chick }] }
  homes.pass_night()
  expect homes.gather_eggs() == 0
  homes.pass_night()
  expect homes.gather_eggs() == 2 and homes.basket(:wren) == 4
}

test "Pip's winnings go to the emptiest pockets" {
  var homes = Homes()
  homes.move_buttons(4, :pocket(:pip), :pocket(:hattie), :wager)
  homes.move_buttons(10, :pocket(:wren), :pocket(:pip), :wager)
  expect homes.share_out_winnings() == 10
  expect homes.pocket(:pip) == 14 and homes.pocket(:wren) == 12
}

test "a snipped coat is mended overnight, to suit the weather" {
  (day, sewn) = each((2, 2), (4, 2), (5, 6), (7, 2), (13, 10))
  var homes = Homes { ..Homes(), day }
  homes.move_buttons(6, :coat(:gran), :pocket(:gran), :snipped)
  homes.pass_night()
  expect homes.coat(:gran) == sewn and homes.pocket(:gran) == 18 - sewn
}

test "a cold supper is an egg, or else a sack, or else nothing, and a warm one is only eggs" {
  day = each(0..16)
  var homes = Homes { ..Homes(), day }
  for who in [Villager.bram, :wren] { homes.goods.eggs.lose(who, 2, :broken) }
  for who in [Villager.hattie, :wren, :wren] {
    homes.goods.favors.pay(:gran, who)
    _ = homes.oats.bring_in(edit homes.goods.favors, who)
  }

  supper = homes.eat_supper()
  if day % 8 >= 5 {
    expect supper == Supper { eggs: 5, porridge: 1, hungry: [:bram] }
    expect homes.oats.sacks == [:hattie, :wren] and homes.winter.missed == [:bram]
  } else {
    expect supper == Supper { eggs: 5 }
    expect homes.oats.sacks.size == 3 and homes.winter == Winter {}
  }
}
