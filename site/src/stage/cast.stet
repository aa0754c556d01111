// Where each villager is at this moment of the show, and what they're doing.
import math { pi, tau }
import ./plan { doorstep, inward, round_the_square }
import ./show { Show }
import ../point { Point, ease, mix }
import ../rules/deals { Deal }
import ../rules/happenings { Incident }
import ../rules/people { Villager }
import ../rules/village { Village }

pub type Mood = calm | glad | worried | shocked | sly | hungry
pub type Gait = standing | walking | dancing | hauling | dragged

// `facing` is 1 for right and -1 for left.
pub data Actor {
  who: Villager,
  at: Point,
  facing: F64 = 1.0,
  mood: Mood = :calm,
  gait: Gait = :standing,
}

// Where the feet of a deal's two people are, once they're face to face.
pub data Meeting { host: Point, visitor: Point }

const beside_the_triangle = Point(425, 632)

// Where somebody has to be by the end of the village's scene.
pub fn mark(village: Village, who: Villager) -> Point {
  if village.deal_on_stage() is some(deal) and deal.visitor == who { return meeting(deal).visitor }

  match village.scene {
    :supper(_) | :yank(_) => plan.door(who)
    :pip_notices | :pip_rests(_) if who == :pip => beside_the_triangle
    else => doorstep(who)
  }
}

pub fn meeting(deal: Deal) -> Meeting {
  host = doorstep(deal.host)
  Meeting { host, visitor: host.moved(inward(host) * 108.0, 6) }
}

// Halfway between the two, and halfway up them.
pub fn Meeting.middle(self) -> Point { @host.toward(@visitor, 0.5).moved(0, -56) }

pub fn hands(feet: Point) -> Point { feet.moved(0, -40) }

// Everyone who is out of doors, from the back of the picture to the front.
pub fn actors(show: Show) -> List<Actor> {
  Villager.all.filter_map(who => actor(show, who)).sorted_by(actor => actor.at.y)
}

// Where somebody's feet are, or their door if they're in bed.
pub fn whereabouts(actors: [Actor], who: Villager) -> Point {
  actors.first_where(actor => actor.who == who)?.at else plan.door(who)
}

// The part of the scene that's spent getting there.
pub fn travel_share(village: Village) -> F64 {
  if village.deal_on_stage()?.visitor == Villager.pip { 0.75 } else { 0.36 }
}

fn actor(show: Show, who: Villager) -> Actor? {
  village = show.village
  (from, to) = (show.starts[Int(who)], mark(village, who))
  part = ease(show.progress() / travel_share(village))
  at = round_the_square(from, to, part)
  match village.scene {
    :yank(_) => return yanked(show, who)
    :party => return dancer(who, at, mood_of(village, who), show.progress())
    :supper(_) if part >= 1.0 => return none
    else => {}
  }

  mood = mood_of(village, who)
  if part < 1.0 and from != to {
    facing = if round_the_square(from, to, part + 0.01).x < at.x { -1.0 } else { 1.0 }
    return Actor { who, at, facing, mood, gait: :walking }
  }

  if village.deal_on_stage() is some(deal) and deal.visitor == who {
    return Actor { who, at, facing: -inward(doorstep(deal.host)), mood }
  }

  Actor { who, at, facing: inward(at), mood }
}

fn mood_of(village: Village, who: Villager) -> Mood {
  match village.scene {
    :news(happening) if happening.who == who => reaction(happening.incident)
    :no_takers(happening) if happening.who == who => :worried
    :haggle(deal) if deal.visitor == who => if who == :pip { :sly } else { :worried }
    :haggle(deal) if deal.host == who => if deal.visitor == :pip { :shocked } else { :sly }
    :swap(_)
      if village.deal_on_stage() is some(deal) and (deal.visitor == who or deal.host == who) =>
        :glad
    :pip_notices if who == :pip => :sly
    :pip_rests(profit) if who == :pip and profit > 0 => :glad
    _ if village.homes.winter.hungry.has(who) => :hungry
    :winter_ends if village.homes.winter.missed.is_empty() => :glad
    :winter_ends if village.homes.winter.missed.has(who) => :worried
    :party => :glad
    else => :calm
  }
}

pub table reaction(incident: Incident) -> Mood {
  :thaw or :wager or :gift or :lent_hen => :glad
  :idle                                 => :calm
  :spoiled or :turning or :frost or :leak or :heat or :shivering or :tangled => :worried
  else                                  => :shocked
}

// A dance is one turn round the square, which ends where it began.
fn dancer(who: Villager, place: Point, mood: Mood, progress: F64) -> Actor {
  at = plan.on_ring(
    plan.bearing(place) + tau * ease(progress),
    reach: mix(plan.reach_of(place), 1.0, (progress * pi).sin()),
  )
  Actor { who, at, facing: if at.y < plan.square.y { 1.0 } else { -1.0 }, mood, gait: :dancing }
}

// A debtor flies straight across the square, since a taut string doesn't go round anything.
fn yanked(show: Show, who: Villager) -> Actor? {
  :yank(favors) = show.village.scene else return none
  winch = doorstep(favors[0].holder)
  if who == favors[0].holder {
    return Actor { who, at: winch, facing: inward(winch), mood: :sly, gait: :hauling }
  }

  turn = try favors.find_where(favor => favor.debtor == who)
  part = ease((show.progress() - 0.15) / 0.6)
  if part <= 0.0 { return none }
  landing = winch.toward(plan.square, 0.3).moved(0, F64(turn % 3) * 20.0)
  at = plan.door(who).toward(landing, part).moved(0, -70.0 * (part * pi).sin())
  Actor { who, at, facing: if winch.x < at.x { -1.0 } else { 1.0 }, mood: :shocked, gait: :dragged }
}
