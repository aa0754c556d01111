// Daily life away from the market: hens, suppers and coats. Nothing here can touch the board.
import ./buttons { Hop, Passage, Place }
import ./calendar { Day, feast_on, is_hard_winter }
import ./goods { Goods }
import ./oats { Oats }
import ./people { Villager, grown_ups }
import ./winter { Winter }

pub type Plumage = grown | chick | lent

// `since` is the day that she hatched or arrived.
pub data Hen { keeper: Villager, plumage: Plumage = :grown, since: Day = 0 }

pub data Homes {
  day: Day = 0,
  goods: Goods,
  hens: List<Hen>,
  oats: Oats = Oats(),
  winter: Winter = Winter {},
  past_winters: List<Winter> = [],
}

pub data Supper { eggs: Int = 0, porridge: Int = 0, hungry: List<Villager> = [] }

pub const hens_to_lend = 3
const days_to_grow_or_go_home = 2
pub const summer_coat = 2

// What Pip keeps for next year's trading, when she gives the rest away.
const pips_float = 14

// The story starts as a winter ends, so the coats are still buttoned up.
pub fn Homes.new() -> Homes {
  keepers: List<Villager> = [:hattie, :hattie, :hattie, :mungo, :mungo, :gran, :odile]
  var homes = Homes { goods: Goods(), hens: keepers.map(keeper => Hen { keeper }) }
  for who in grown_ups {
    homes.goods.eggs.lay(who, 2, 0)
    homes.sew_up_to(who, winter_coat(0))
  }

  homes
}

pub fn winter_coat(day: Day) -> Int {
  if is_hard_winter(day) { 10 } else { 6 }
}

pub fn Homes.pocket(self, who: Villager) -> Int { @goods.buttons.count(:pocket(who)) }

pub fn Homes.coat(self, who: Villager) -> Int { @goods.buttons.count(:coat(who)) }

pub fn Homes.basket(self, who: Villager) -> Int { @goods.eggs.count(who) }

pub fn Homes.spare_hens(self) -> Int { hens_to_lend - @hens.count(hen => hen.plumage == :lent) }

pub fn Homes.move_buttons(edit self, count: Int, from: Place, to: Place, passage: Passage) {
  @goods.buttons.move(count, Hop { day: @day, from, to, passage })
}

// Sews on as many of the missing buttons as the pocket has, and returns how many that was.
pub fn Homes.sew_up_to(edit self, who: Villager, wanted: Int) -> ignorable Int {
  count = (wanted - @coat(who)).clamp(0, @pocket(who))
  @move_buttons(count, :pocket(who), :coat(who), :sewn)
  count
}

// Overnight, chicks grow up, borrowed hens go home, and snipped coats are mended, unless their
// owners are still `unaware` of it. Returns how many buttons were sewn on.
pub fn Homes.pass_night(edit self, unaware: [Villager] = []) -> ignorable Int {
  stays_cold = feast_on(@day).is_cold and feast_on(@day + 1).is_cold
  @day += 1
  long_ago = @day - days_to_grow_or_go_home
  @hens.retain(hen => hen.plumage != :lent or hen.since > long_ago)
  for edit hen in @hens {
    if hen.plumage == :chick and hen.since <= long_ago { hen.plumage = :grown }
  }

  var sewn = 0
  for who in grown_ups {
    if unaware.has(who) { continue }
    sewn += @sew_up_to(who, if stays_cold { winter_coat(@day) } else { summer_coat })
  }

  sewn
}

// Returns how many eggs were laid.
pub fn Homes.gather_eggs(edit self) -> Int {
  before = @goods.eggs.laid
  for perch, hen in @hens {
    if hen.plumage != :chick { @goods.eggs.lay(hen.keeper, clutch(@day, perch), @day) }
  }

  @goods.eggs.laid - before
}

// In a hard winter, only every third hen lays, and none does in the deep snow.
fn clutch(day: Day, perch: Int) -> Size {
  if is_hard_winter(day) {
    return if perch % 3 == 0 and feast_on(day) != :deep_snow { 1 } else { 0 }
  }

  if feast_on(day).season is :spring | :summer { 2 } else { 1 }
}

pub fn Homes.has_no_food(self, who: Villager) -> Bool {
  @basket(who) == 0 and @oats.count(who) == 0
}

// Each grown-up who has an egg eats one. In the cold, the rest have porridge or go hungry.
pub fn Homes.eat_supper(edit self) -> Supper {
  spec was = old self
  spec is_cold_day = feast_on(was.day).is_cold

  // A cold supper is never served while somebody has nothing and a neighbor has two eggs.
  proved require if feast_on(@day).is_cold and any who: Villager { @basket(who) >= 2 } {
    every who: Villager { who == :pip or @basket(who) > 0 or @oats.count(who) > 0 }
  }

  claim @goods.eggs.has_lost_only(:eaten, old @goods.eggs)
  claim every who: Villager {
    result.hungry.has(who)
      == (is_cold_day and who != :pip and was.basket(who) == 0 and was.oats.count(who) == 0)
  }

  claim every who: Villager { @has_supped(who, was, who != :pip) }
  claim result.eggs == @goods.eggs.eaten - was.goods.eggs.eaten
  claim result.porridge == @oats.eaten - was.oats.eaten
  claim @winter.hungry == result.hungry and @winter.missed == was.winter.missed + result.hungry

  is_cold = feast_on(@day).is_cold
  var supper = Supper { hungry: grown_ups.filter(who => is_cold and @has_no_food(who)) }
  for at, who in grown_ups {
    invariant every other: Villager { @has_supped(other, was, Int(other) < at) }
    invariant supper.eggs == @goods.eggs.eaten - was.goods.eggs.eaten

    if @basket(who) > 0 {
      @goods.eggs.lose(who, 1, :eaten)
      supper.eggs += 1
    } else if is_cold and @oats.count(who) > 0 {
      @oats.eat(who)
      supper.porridge += 1
    }
  }

  @winter.hungry = supper.hungry
  @winter.missed.extend(supper.hungry)
  supper
}

// Whether a diner has had one egg, or else in the cold one sack, and anyone else has had nothing.
spec fn Homes.has_supped(self, who: Villager, was: Homes, is_diner: Bool) -> Bool {
  eggs = if is_diner { min(was.basket(who), 1) } else { 0 }
  needs_oats = is_diner and eggs == 0 and feast_on(was.day).is_cold
  sacks = if needs_oats { min(was.oats.count(who), 1) } else { 0 }
  @basket(who) == was.basket(who) - eggs and @oats.count(who) == was.oats.count(who) - sacks
}

// At the Thaw's dawn, nobody is hungry any more. Returns how many sacks were left to sow.
pub fn Homes.end_winter(edit self) -> Int {
  @past_winters.push(@winter)
  @winter = Winter {}
  @oats.sow()
}

// Pip hands out her year's winnings, each button to whoever has fewest. Returns how many.
pub fn Homes.share_out_winnings(edit self) -> ignorable Int {
  winnings = max(@pocket(:pip) - pips_float, 0)
  for _ in 0..winnings { @move_buttons(1, :pocket(:pip), :pocket(@poorest()), :gift) }
  winnings
}

pub fn Homes.poorest(self) -> Villager { whoever_has_most(who => -@pocket(who)) }

pub fn Homes.richest(self) -> Villager { whoever_has_most(who => @pocket(who)) }

pub fn whoever_has_most(amount: fn(Villager) -> Int) -> Villager {
  grown_ups.max_by(amount) else panic("the village is empty")
}
