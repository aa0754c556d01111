// The village's eggs, from the day that each is laid to the end that it meets.
import ./calendar { Day }
import ./people { Villager }

pub data Egg { holder: Villager, laid_on: Day }
pub type Fate = eaten | spoiled | hatched | broken

pub type Eggs {
  // The eggs that are in somebody's basket, oldest first.
  pub readonly fresh: List<Egg> = [],
  pub readonly laid: Int = 0,
  pub readonly eaten: Int = 0,
  pub readonly spoiled: Int = 0,
  pub readonly hatched: Int = 0,
  pub readonly broken: Int = 0,
}
  // Every egg is accounted for.
  claim @laid == @fresh.size + @eaten + @spoiled + @hatched + @broken
  claim @eaten >= 0 and @spoiled >= 0 and @hatched >= 0 and @broken >= 0

pub fn Eggs.new() -> Eggs { Eggs {} }

pub fn Eggs.count(self, who: Villager) -> Int { @fresh.count(egg => egg.holder == who) }

pub fn Eggs.count_laid_by(self, who: Villager, day: Int) -> Int {
  @fresh.count(egg => egg.holder == who and egg.laid_on <= day)
}

pub spec fn Eggs.lost_to(self, fate: Fate) -> Int {
  match fate {
    :eaten => @eaten
    :spoiled => @spoiled
    :hatched => @hatched
    :broken => @broken
  }
}

// Whether no egg has been laid since `earlier`, and any that have gone are under this heading.
pub spec fn Eggs.has_lost_only(self, fate: Fate?, earlier: Eggs) -> Bool {
  @laid == earlier.laid
    and every other: Fate { other == fate or @lost_to(other) == earlier.lost_to(other) }
}

pub fn Eggs.lay(edit self, holder: Villager, count: Size, today: Day) {
  claim @laid == old @laid + count

  @fresh.grow_by(count, Egg { holder, laid_on: today })
  @laid += count
}

// People part with their oldest eggs first.
pub fn Eggs.hand_over(edit self, from: Villager, to: Villager, count: Int) {
  require from != to and 0 <= count <= @count(from)
  claim every who: Villager { @count(who) == old @count(who) + count * who.share(from, to) }
  claim identical(self, Eggs { ..old self, fresh: @fresh })

  for moved in 0..count {
    invariant every who: Villager { @count(who) == old @count(who) + moved * who.share(from, to) }

    @fresh[@oldest(from)].holder = to
  }
}

// The oldest eggs in somebody's basket meet their end.
pub fn Eggs.lose(edit self, holder: Villager, count: Int, fate: Fate) {
  require 0 <= count <= @count(holder)
  claim @laid == old @laid
  claim @has_lost_only(fate, old self)
  claim @lost_to(fate) == old @lost_to(fate) + count
  claim every who: Villager {
    @count(who) == old @count(who) - (if who == holder { count } else { 0 })
  }

  for lost in 0..count {
    invariant every who: Villager {
      @count(who) == old @count(who) - (if who == holder { lost } else { 0 })
    }

    @fresh.remove(@oldest(holder))
    match fate {
      :eaten => @eaten += 1
      :spoiled => @spoiled += 1
      :hatched => @hatched += 1
      :broken => @broken += 1
    }
  }
}

fn Eggs.oldest(self, holder: Villager) -> Int {
  @fresh.find_where(egg => egg.holder == holder) else panic("the basket is empty")
}
