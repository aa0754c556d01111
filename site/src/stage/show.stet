// The village's scenes, played against a clock.
import ./cast { Meeting }
import ./plan
import ./sight { Sight, whole_village }
import ../point { Point }
import ../rules/deals { Deal }
import ../rules/fortune { Meddle }
import ../rules/happenings { Happening }
import ../rules/people { Villager }
import ../rules/village { Village }

pub type Show {
  pub readonly village: Village,

  // Where each villager was when this scene began.
  pub readonly starts: List<Point>,

  // Seconds since this scene began, and since the show did.
  pub readonly elapsed: F64 = 0.0,
  pub readonly clock: F64 = 0.0,

  // While it's stepping, a scene that has run its length stays up until another is asked for.
  pub readonly is_stepping: Bool = false,

  // Scenes that have been asked for, and haven't begun yet.
  pub readonly scenes_owed: Size = 0,
}

pub fn Show.new(seed: Int) -> Show {
  Show { village: Village(seed), starts: Villager.all.map(who => plan.doorstep(who)) }
}

// However much time has passed, this goes on by one scene at most. The page draws after each call,
// so no swap can slip by between two frames.
pub fn Show.advance(edit self, seconds: F64, in_view: Sight) {
  claim @village.board.swaps.size == old @village.board.swaps.size
    or (@village.scene is :swap(number)
      and number == old @village.board.swaps.size
      and @village.board.swaps.size == number + 1)

  // No swap is made unless both people's hands are on the screen.
  claim every swap in @village.board.swaps[old @village.board.swaps.size..] {
    in_view.takes_in(cast.hands(cast.mark(@village, swap.deal.visitor)))
      and in_view.takes_in(cast.hands(cast.mark(@village, swap.deal.host)))
  }

  // Stepped or watched, it's the same story, with no scene missed or told twice.
  claim identical(@village, old @village) or identical(@village, one_scene_on(old @village))

  // Each scene that was asked for is begun once, and only a haggle that can't be seen holds it up.
  claim if old @scenes_owed > 0 or old @is_stepping {
    Village.step.calls.size == old @scenes_owed - @scenes_owed
  }

  spec is_held_up = old @village.scene is :haggle(_) and old @deal_outside(in_view) is not none
  claim @scenes_owed == if is_held_up { old @scenes_owed } else { max(old @scenes_owed - 1, 0) }
  claim @is_stepping == old @is_stepping

  if @deal_outside(in_view) is not none { return }
  @clock += seconds
  @elapsed = min(@elapsed + seconds, @length())
  if @scenes_owed > 0 { @scenes_owed -= 1 } else if @is_stepping or @elapsed < @length() { return }

  @elapsed = 0.0
  @starts = Villager.all.map(who => cast.mark(@village, who))
  @village.step()
}

spec fn one_scene_on(village: Village) -> Village {
  var next = copy village
  next.step()
  next
}

// The scene is left for `advance` to begin, so that it gets a frame however soon the next is
// wanted.
pub fn Show.ask_for_scene(edit self) {
  claim @is_stepping and @scenes_owed == old @scenes_owed + 1
  claim identical(@village, old @village)

  @is_stepping = true
  @scenes_owed += 1
}

pub fn Show.run_on(edit self) {
  claim identical(self, Show { ..old self, is_stepping: false })

  @is_stepping = false
}

// Whether it's standing at the end of the last scene that was asked for.
pub fn Show.is_at_rest(self) -> Bool {
  @is_stepping and @scenes_owed == 0 and @elapsed >= @length()
}

// The deal on stage, if it has to wait because it can't be seen.
pub fn Show.deal_outside(self, in_view: Sight) -> Deal? {
  // A swap was in view when it was made, so it needn't hold up a scene that has been asked for.
  if @scenes_owed > 0 and @village.scene is :swap(_) { return none }
  deal = try @village.deal_on_stage()
  Meeting { host, visitor } = cast.meeting(deal)
  if [host, visitor].all(feet => in_view.takes_in(cast.hands(feet))) { none } else { deal }
}

pub fn Show.meddle(edit self, meddle: Meddle, who: Villager) -> Happening? {
  @village.meddle(meddle, who)
}

// How much of the scene has been played, from 0 to 1.
pub fn Show.progress(self) -> F64 { @elapsed / @length() }

fn Show.length(self) -> F64 {
  (haggling, swapping) = match @village.deal_on_stage()?.reason {
    some(:round_trip(_)) => (1.1, 0.7)
    some(:custom) => (2.2, 1.6)
    else => (3.6, 3.0)
  }

  match @village.scene {
    :haggle(_) => haggling
    :swap(_) => swapping
    :supper(_) if @village.feast().is_cold => 5.0
    :dawn(_, _, _) | :supper(_) => 2.5
    :party | :winter_ends => 6.0
    else => 3.6
  }
}

test "a long gap between frames doesn't skip a scene" {
  var show = Show(1)
  show.advance(2.0, whole_village)
  expect show.village.scene is :dawn(_, _, _) and show.progress() == 0.8
  show.advance(600.0, whole_village)
  expect show.village.scene is :haggle(_) and show.progress() == 0.0
}
