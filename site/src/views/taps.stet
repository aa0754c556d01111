// Who or what a tap or a click in the picture is meant for, and what comes of it.
import browser
import ../art/picking
import ../point { Point }
import ../rules/money { Pair }
import ../rules/people { Villager }
import ../stage/plan
import ../theater

// These stand still, so each has a see-through button over it. People move about, and have none.
pub type Landmark = house(Villager) | card(Pair)

type Aim = person(Villager) | landmark | near_miss(Villager) | nothing

// It's settled as the pointer comes down, since a browser moves a finger's click onto any button
// that's near.
var latest_aim = Aim.nothing

// Somebody's ink comes first, then a house or a card, and then a near miss on bare ground.
fn aim_of(event: PointerEvent) -> Aim {
  spot = Point(event.x / event.width * plan.width, event.y / event.height * plan.height)
  if picking.person_at(theater.show, spot) is some(who) { return :person(who) }
  if is_on_hotspot(event) { return :landmark }
  if picking.person_near(theater.show, spot) is some(who) { return :near_miss(who) }
  :nothing
}

fn is_on_hotspot(event: PointerEvent) -> Bool {
  browser.event_of(event.handle)?.target_element is some(target) and target.matches(".hotspot")
}

// The pointer comes down anywhere in the picture. A landmark waits for its click.
pub fn press(event: PointerEvent) {
  @latest_aim = aim_of(event)
  if @latest_aim is :person(who) | :near_miss(who) { theater.call_on(who) }
}

// A finger that lifts from somebody makes no click, or a house or a card beside them would be
// outlined. A scroll's end can't be canceled.
pub fn lift(handle: EventHandle) {
  touch_end = browser.event_of(handle) else return
  if @latest_aim is :person(_) and touch_end.cancelable { touch_end.prevent_default() }
}

// A click by the keyboard has a count of 0, and is never meant for somebody who's in front.
pub fn click(event: PointerEvent, landmark: Landmark) {
  if @latest_aim is :person(_) and event.click_count > 0 { return }
  match landmark {
    :house(who) => theater.call_on(who)
    :card(pair) => theater.open_overlay(:comic(pair))
  }
}
