// The sacks of oats that harvest's favors bring in. There's no way to hand one to somebody else.
import ./favors { Favor, Favors }
import ./people { Villager }

pub type Oats {
  // Whose house each sack is by.
  pub readonly sacks: List<Villager> = [],
  pub readonly brought_in: Int = 0,
  pub readonly eaten: Int = 0,
  pub readonly sown: Int = 0,
}
  // Every sack is accounted for.
  claim @brought_in == @sacks.size + @eaten + @sown
  claim @eaten >= 0 and @sown >= 0

pub fn Oats.new() -> Oats { Oats {} }

pub fn Oats.count(self, who: Villager) -> Int { @sacks.count(holder => holder == who) }

// This is the only way to come by a sack, and the favors really are called in. They're returned.
pub fn Oats.bring_in(edit self, edit favors: Favors, holder: Villager) -> List<Favor> {
  spec held = old favors.held_by(holder)
  claim result.size == held and favors.held_by(holder) == 0
  claim @brought_in == old @brought_in + held and (@eaten, @sown) == old (@eaten, @sown)
  claim every who: Villager {
    @count(who) == old @count(who) + (if who == holder { held } else { 0 })
  }

  called = favors.call_in(holder)
  @sacks.grow_by(called.size, holder)
  @brought_in += called.size
  called
}

pub fn Oats.eat(edit self, holder: Villager) {
  require @count(holder) > 0
  claim @eaten == old @eaten + 1 and (@brought_in, @sown) == old (@brought_in, @sown)
  claim every who: Villager {
    @count(who) == old @count(who) - (if who == holder { 1 } else { 0 })
  }

  @sacks.remove(@sacks.find(holder) else panic("they have a sack"))
  @eaten += 1
}

// Sows every sack that's left, and returns how many that was.
pub fn Oats.sow(edit self) -> Int {
  claim result == old @sacks.size and @sacks.is_empty()
  claim @sown == old @sown + result and (@brought_in, @eaten) == old (@brought_in, @eaten)

  left = @sacks.size
  @sacks.clear()
  @sown += left
  left
}
