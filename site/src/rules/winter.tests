import ./people { grown_ups }
import ./samples { before_supper, homes_with, play }
import ./village { Village, skip_to_supper }
import ../words/narrator { caption, reckoning }

// Plays a day that has no market, up to its supper. Everyone has one egg, apart from the `eggless`.
fn sup(edit village: Village, eggless: [Villager]) {
  var homes = copy village.homes
  for who in grown_ups {
    homes.goods.eggs.lose(who, homes.basket(who), :broken)
    if not eggless.has(who) { homes.goods.eggs.lay(who, 1, homes.day) }
  }

  skip_to_supper(edit village, homes, copy village.board)
  while village.scene is not :supper(_) { village.step() }
}

fn sleep_until_dawn(edit village: Village) {
  while village.scene is not :dawn(_, _, _) { village.step() }
}

test "four favors become four sacks, of which one is eaten and three are sown" {
  var homes = homes_with([1, 1, 1, 1, 1, 1, 1], day: 4)
  for holder in [Villager.mungo, :hattie, :mungo, :mungo] { homes.goods.favors.pay(:bram, holder) }
  var village = before_supper(homes)
  sleep_until_dawn(edit village)
  expect grown_ups.map(who => village.homes.oats.count(who)) == [1, 0, 0, 3, 0, 0, 0]
  expect village.homes.goods.favors.strings.is_empty()
  nights: List<List<Villager>> = [[], [:hattie], []]
  for eggless in nights {
    sup(edit village, eggless)
    sleep_until_dawn(edit village)
  }

  oats = village.homes.oats
  expect caption(village).ends_with("The village sows the 3 sacks of oats left over.")
  expect (oats.sacks.size, oats.eaten, oats.sown, oats.brought_in) == (0, 1, 3, 4)
  expect village.finished_winters().map(winter => reckoning(winter))
    == ["Hooray, nobody went hungry! You lent 0 hens in the cold days."]
}

test "the closing scene counts the missed suppers and the cold days' hens, and the books keep it" {
  var village = before_supper(homes_with([1, 1, 1, 1, 1, 1, 1], day: 4))
  village.meddle(:lend_hen, :gran)
  nights: List<List<Villager>> = [[:wren], [], [:wren, :alder]]
  for eggless in nights {
    sleep_until_dawn(edit village)
    if village.feast() == :deep_snow { village.meddle(:lend_hen, :gran) }
    sup(edit village, eggless)
  }

  expect village.finished_winters().is_empty()
  village.step()
  line = "Wren missed 2 suppers and Alder missed 1 supper. You lent 1 hen in the cold days."
  expect caption(village) == "Winter is over. {line}" and village.finished_winters().size == 1
  expect village.homes.winter.hungry == [:wren, :alder]
  village.step()
  expect village.feast() == :thaw and village.homes.winter == Winter {}
  while village.homes.day < 16 { village.step() }
  expect village.finished_winters() is [first, _] and reckoning(first) == line
}

test "a hen that's lent during the closing scene counts for that winter, and not the next" {
  var village = before_supper(homes_with([1, 1, 1, 1, 1, 1, 1], day: 7))
  while village.scene != :winter_ends { village.step() }
  village.meddle(:lend_hen, :gran)
  expect caption(village).contains("You lent 1 hen")
  while village.homes.day < 16 { village.step() }
  expect village.finished_winters().map(winter => winter.hens_lent) == [1, 0]
}

test "a winter closes straight after its last supper, with just the hunger that its suppers told" {
  var named = List<Villager>()
  play(each(0..6), days: 32, meddling: each(0.0, 0.02), (before, after) => {
    if after.scene is :supper(supper) { named.extend(supper.hungry) }
    is_due = before.feast() == :lanterns and before.scene is :supper(_)
    expect (after.scene == :winter_ends) == is_due
    if not is_due { return }
    expect after.finished_winters()[after.homes.day / 8].missed == named
    named.clear()
  })
}
