// The page's state: the show that's playing, how fast, and what the visitor is looking at.
import ./rules/buttons { ButtonId }
import ./rules/calendar { Day, Feast, next_day_of }
import ./rules/fortune { Meddle }
import ./rules/happenings { Happening }
import ./rules/money { Pair }
import ./rules/people { Villager }
import ./rules/village { Village, first_seed }
import ./stage/show { Show }
import ./stage/sight { Sight }

pub table Pace | label: Str | factor: F64 {
  stroll       | "1x"       | 1.0
  trot         | "2x"       | 2.0
  gallop       | "5x"       | 5.0
}

// Something that covers the village. The village waits until it's closed.
pub type Overlay = comic(Pair) | books | question

const hurrying_factor = 24.0

pub var show = Show(first_seed)
pub var pace = Pace.stroll
pub var is_paused = Window.matches_media("(prefers-reduced-motion: reduce)")
pub var hurrying_to: Day? = none
pub var overlay: Overlay? = none
pub var neighbor = Villager.hattie
pub var followed: ButtonId? = none

pub fn follow(id: ButtonId?) { @followed = id }

// The next button that Pip will spend is sure to travel soon.
pub fn follow_a_lively_one() {
  homes = @show.village.homes
  spender: Villager = if homes.pocket(:pip) > 0 { :pip } else { homes.richest() }
  @followed = homes.goods.buttons.longest_at(:pocket(spender))
}

pub fn call_on(who: Villager) { @neighbor = who }

pub fn meddle(deed: Meddle) -> Happening? { @show.meddle(deed, @neighbor) }

pub fn open_overlay(wanted: Overlay) { @overlay = wanted }

pub fn close_overlay() { @overlay = none }

pub fn tick(seconds: F64, in_view: Sight) {
  claim before play_for(_, _) { not @is_paused and @overlay is none }
  claim before Show.advance(_, _, passed_on) { identical(passed_on, in_view) }
  claim never uses Village.step except [play_for]
  claim Village.step.calls.size <= 1

  if not @is_paused and @overlay is none { play_for(seconds, in_view) }
}

fn play_for(seconds: F64, in_view: Sight) {
  factor = if @hurrying_to is none { @pace.factor } else { hurrying_factor }
  @show.advance(seconds * factor, in_view)
  if @hurrying_to == @show.village.homes.day { @hurrying_to = none }
  if @show.is_at_rest() { @is_paused = true }
}

pub fn start_again() {
  @show = Show(Random.below(1_000_000))
  @is_paused = false
  @hurrying_to = none
  @followed = none
}

pub fn toggle_pause() {
  @is_paused = not @is_paused
  @hurrying_to = none
  @show.run_on()
}

pub fn next_scene() {
  @is_paused = false
  @hurrying_to = none
  @show.ask_for_scene()
}

pub fn set_pace(chosen: Pace) {
  @pace = chosen
  @is_paused = false
  @hurrying_to = none
  @show.run_on()
}

// The days in between are played very fast, and not skipped, since every swap has to be on screen.
pub fn hurry_to(feast: Feast) {
  if feast == @show.village.feast() {
    @hurrying_to = none
    return
  }

  @hurrying_to = next_day_of(feast, @show.village.homes.day)
  @is_paused = false
  @show.run_on()
}
