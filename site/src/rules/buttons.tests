fn gift(day: Day, from: Villager, to: Villager) -> Hop {
  Hop { day, from: :pocket(from), to: :pocket(to), passage: :gift }
}

test "everyone starts with eighteen buttons" {
  buttons = Buttons()
  expect Villager.all.all(who => buttons.count(:pocket(who)) == 18)
}

test "a button remembers each pocket" {
  var buttons = Buttons()
  buttons.move(1, gift(0, :hattie, :bram))
  buttons.move(19, gift(1, :bram, :pip))
  expect buttons.all[0].trail == [gift(0, :hattie, :bram), gift(1, :bram, :pip)]
  expect buttons.count(:pocket(:pip)) == 37 and buttons.ids_at(:pocket(:bram)).is_empty()
}

test "the button that has waited longest leaves first" {
  var buttons = Buttons()
  buttons.move(1, gift(0, :hattie, :bram))
  buttons.move(18, gift(1, :bram, :pip))
  expect buttons.ids_at(:pocket(:bram)) == [0]
}
