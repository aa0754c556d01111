// The village's buttons. There is one gross of them, and each remembers where it has been.
import ./calendar { Day }
import ./people { Villager }

pub const gross = 144

pub type ButtonId = Int where 0 <= it < gross
pub type Place = pocket(Villager) | coat(Villager)

// Why a button moved. A swap is known by its number on the board.
pub type Passage = swapped(Int) | sewn | unpicked | snipped | magpie | wager | gift

pub data Hop { day: Day, from: Place, to: Place, passage: Passage }

pub type Button { pub readonly place: Place, pub readonly trail: List<Hop> }
  // A trail has no breaks, and it ends where the button is.
  claim every i in 1..@trail.size { @trail[i].from == @trail[i - 1].to }
  claim @trail.is_empty() or @trail[@trail.size - 1].to == @place

pub type Buttons { pub readonly all: List<Button> }
  claim @all.size == gross

pub fn Place.owner(self) -> Villager {
  match self {
    :pocket(who) | :coat(who) => who
  }
}

fn Button.travel(edit self, hop: Hop) {
  proved require hop.from == @place
  claim @trail == old @trail + [hop]

  @trail.push(hop)
  @place = hop.to
}

// Everyone starts with an equal share in their pocket.
pub fn Buttons.new() -> Buttons {
  all = List.filled_by(gross, id => Button { place: :pocket(Villager.all[id / 18]), trail: [] })
  Buttons { all }
}

pub fn Buttons.count(self, place: Place) -> Int { @all.count(button => button.place == place) }

pub fn Buttons.ids_at(self, place: Place) -> List<ButtonId> {
  claim result.size == @count(place)
  claim every id: ButtonId { result.has(id) == (@all[id].place == place) }

  var ids = List<ButtonId>()
  for id, button in @all {
    if button.place == place { ids.push(id) }
  }

  ids
}

// The buttons that were paid in one of the board's swaps.
pub fn Buttons.swapped_in(self, swap: Int) -> List<ButtonId> {
  var ids = List<ButtonId>()
  for id, button in @all {
    if button.trail.any(hop => hop.passage == :swapped(swap)) { ids.push(id) }
  }

  ids
}

// Sends `count` buttons on the same hop.
pub fn Buttons.move(edit self, count: Int, hop: Hop) {
  require hop.from != hop.to and 0 <= count <= @count(hop.from)
  claim every place: Place {
    @count(place) == old @count(place) + count * change_at(place, hop)
  }

  claim every id in 0..gross { stays_or_hops(old @all[id], @all[id], hop) }

  for moved in 0..count {
    invariant every place: Place {
      @count(place) == old @count(place) + moved * change_at(place, hop)
    }

    @move_one(hop)
  }
}

pub spec fn change_at(place: Place, hop: Hop) -> Int {
  if place == hop.to { 1 } else if place == hop.from { -1 } else { 0 }
}

// A button that moves has that very hop added to its trail, and loses none of its past.
spec fn stays_or_hops(before: Button, after: Button, hop: Hop) -> Bool {
  after == before or (before.place == hop.from and after.trail == before.trail + [hop])
}

fn Buttons.move_one(edit self, hop: Hop) {
  proved require hop.from != hop.to and @count(hop.from) > 0
  claim every place: Place { @count(place) == old @count(place) + change_at(place, hop) }
  claim every other in 0..gross { stays_or_hops(old @all[other], @all[other], hop) }

  id = @longest_at(hop.from) else panic("a place that has buttons has a first one")
  @all[id].travel(hop)
}

// The button that has waited longest leaves first, so that every button gets to travel.
pub fn Buttons.longest_at(self, place: Place) -> ButtonId? {
  claim if result is some(id) { @all[id].place == place }

  @ids_at(place).min_by(id => @all[id].trail.last()?.day else -1)
}

// Counting every pocket and every coat finds the whole gross.
pub proof fn all_are_found(buttons: Buttons) {
  claim Villager.all.sum(who => buttons.count(:pocket(who)) + buttons.count(:coat(who))) == gross
}
