// The canvas that the village is drawn on, and what lies over it.
import browser
import extra/zoomable { Zoom, Zoomable }
import ./notices { WaitingDeal }
import ./projector
import ./screen
import ../art/picking
import ../point { Point }
import ../rules/money { Pair }
import ../rules/people { Villager }
import ../stage/cast
import ../stage/jaws
import ../stage/plan
import ../theater
import ../words/amounts

// Whether the latest press in the picture was on somebody, who comes before any house or card.
var is_press_on_person = false

pub view Picture() {
  var zoom = Zoom.new()
  live is_zoomed = @zoom.scale > 1.0
  live is_large_print = screen.framing.is_large_print

  <div id="picture" class="picture">
    <Zoomable label="The village" zoom={edit @zoom} fills most={4.0}>
      <div
        class="paper"
        on.pointerdown={pick_person(event)}
        on.touchend={keep_tap_for_person(event.handle)}
      >
        <canvas
          id="village"
          width="1200"
          height="760"
          role="img"
          aria-label="Eight houses round a square, with a triangle of rates in the middle"
          on.pointerdown={pick_passer_by(event)}
          on.mount={await projector.play(element)}
        ></canvas>
        for who in Villager.all {
          <Hotspot
            label="Call on {who.title}"
            middle={plan.house(who).moved(0, -48)}
            size={Point(140, 170)}
            is_zoomed={@is_zoomed}
            on.press={theater.call_on(who)}
          />
        }
        for pair in Pair.all {
          card = jaws.card(pair, @is_large_print)
          <Hotspot
            label="Why so many {amounts.units(pair, none)}?"
            middle={card.middle}
            size={card.size.moved(8, 10)}
            is_zoomed={@is_zoomed}
            on.press={theater.open_overlay(:comic(pair))}
          />
        }
      </div>
    </Zoomable>
    <WaitingDeal zoom={edit @zoom}/>
  </div>
}

// A see-through button over part of the drawing, so that the keyboard can reach it too. Zooming may
// put it outside the frame, so Tab then skips it for its twin beside the picture. A click by the
// keyboard has a count of 0, and is never meant for somebody who's standing in front.
view Hotspot(label: Str, middle: Point, size: Point, is_zoomed: Bool, on.press) {
  <button
    class="plain hotspot"
    aria-label={label}
    data-tip={label}
    tabindex={if is_zoomed { -1 } else { 0 }}
    style.left="{middle.x / plan.width * 100.0}%"
    style.top="{middle.y / plan.height * 100.0}%"
    style.width="{size.x / plan.width * 100.0}%"
    style.height="{size.y / plan.height * 100.0}%"
    on.click={if event.click_count == 0 or not @is_press_on_person { on.press() }}
  ></button>
}

// People move about, so they have no hotspots, and are found by where the pointer is. It has to be
// as it comes down, since a browser moves a finger's click onto any button that's near.
fn pick_person(event: PointerEvent) {
  found = picking.person_at(theater.show, spot_of(event))
  @is_press_on_person = found is not none
  if found is some(who) { theater.call_on(who) }
}

// Otherwise a house or a card beside them would be outlined. A scroll's end can't be canceled.
fn keep_tap_for_person(handle: EventHandle) {
  touch_end = browser.event_of(handle) else return
  if @is_press_on_person and touch_end.cancelable { touch_end.prevent_default() }
}

fn spot_of(event: PointerEvent) -> Point {
  Point(event.x / event.width * plan.width, event.y / event.height * plan.height)
}

// On bare ground, a near miss will do. A hit on somebody else overrules it, as the press bubbles.
fn pick_passer_by(event: PointerEvent) {
  spot = spot_of(event)
  for actor in cast.actors(theater.show) {
    if actor.at.moved(0, -45).distance_to(spot) < 50.0 { theater.call_on(actor.who) }
  }
}
