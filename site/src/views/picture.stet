// The canvas that the village is drawn on. Its frames are what move the village's clock.
import browser
import extra/zoomable { Zoom, Zoomable }
import widgets/toasts
import ../art/easel { Easel }
import ../art/frame
import ../art/picking
import ../lettering/nib
import ../point { Point }
import ../rules/money { Pair }
import ../rules/people { Villager }
import ../stage/cast
import ../stage/jaws
import ../stage/plan
import ../stage/sight { Sight }
import ../theater
import ../words/amounts

// A hidden tab gets no frames, so a long gap between two counts as a short one.
const longest_frame_ms = 250.0

// In a picture that's fewer pixels across than this, the cards' usual print is too small to read.
const narrowest_for_small_print = 700.0

// Two people face to face need a sixth of the picture's width, and a sixth of its height.
const deals_across_picture = 6.0

var zoom = Zoom.new()
var is_large_print = false
var is_pinched_too_far = false

// Whether the latest press in the picture was on somebody, who comes before any house or card.
var is_press_on_person = false

// What could be seen of the village in the latest frame, if any of it could.
var in_view: Sight? = none

live unseen_deal = if @in_view is some(part) { theater.show.deal_outside(part) } else { none }

// A village that stopped without a word would look broken.
task point_out_unseen_deal {
  run while @unseen_deal is not none and not theater.is_paused and theater.overlay is none
  restart on @unseen_deal, @is_pinched_too_far

  deal = @unseen_deal else return
  advice = if @is_pinched_too_far { " Pinch out to see them both." } else { "" }
  words = "{deal.visitor.title} and {deal.host.title} are waiting for you to look.{advice}"
  while await toasts.show_with_button(words, "Show me", duration: 0s) {
    show_waiting_deal()

    // This task is stopped as soon as a frame finds the deal in view.
    for _ in 0..2 { _ = await Window.next_frame() }
  }
}

// Each way, this shows the whole village if there's room, and otherwise centers the deal.
fn show_waiting_deal() {
  @zoom = Zoom.new()
  (across, down) = share_that_fits()
  document.element("div#picture").scroll_into_view(block: :nearest, inline: :nearest)
  document.element("div.waiting-deal").scroll_into_view(
    block: if down < 1.0 { :center } else { :nearest },
    inline: if across < 1.0 { :center } else { :nearest },
  )
}

// How much of the picture's width the screen has room for, and how much of its height.
fn share_that_fits() -> (F64, F64) {
  picture = document.element("div#picture")
  screen = window.visual_viewport else panic("a page that's open has a viewport")
  (screen.width / F64(picture.client_width), screen.height / F64(picture.client_height))
}

pub view Picture() {
  <div id="picture" class="picture">
    <Zoomable label="The village" zoom={edit @zoom} fills most={4.0}>
      <div
        class="paper"
        on.pointerdown={pick_person(event)}
        on.touchend={keep_tap_for_person(event.handle)}
      >
        <canvas
          id="village"
          width="1200"
          height="760"
          role="img"
          aria-label="Eight houses round a square, with a triangle of rates in the middle"
          on.pointerdown={pick_passer_by(event)}
          on.mount={await play(element)}
        ></canvas>
        for who in Villager.all {
          <Hotspot
            label="Call on {who.title}"
            middle={plan.house(who).moved(0, -48)}
            size={Point(140, 170)}
            on.press={theater.call_on(who)}
          />
        }
        for pair in Pair.all {
          card = jaws.card(pair, @is_large_print)
          <Hotspot
            label="Why so many {amounts.units(pair, none)}?"
            middle={card.middle}
            size={card.size.moved(8, 10)}
            on.press={theater.open_overlay(:comic(pair))}
          />
        }
      </div>
    </Zoomable>

    // Show me scrolls to this. It's where the two will be once the zoom is undone.
    if @unseen_deal is some(deal) {
      middle = plan.doorstep(deal.host).toward(cast.face_to_face_with(deal.host), 0.5).moved(0, -56)
      <div
        class="waiting-deal"
        style.left="{middle.x / plan.width * 100.0}%"
        style.top="{middle.y / plan.height * 100.0}%"
      ></div>
    }
  </div>
}

// A see-through button over part of the drawing, so that the keyboard can reach it too. Zooming may
// put it outside the frame, so Tab then skips it for its twin beside the picture. A click by the
// keyboard has a count of 0, and is never meant for somebody who's standing in front.
view Hotspot(label: Str, middle: Point, size: Point, on.press) {
  <button
    class="plain hotspot"
    aria-label={label}
    data-tip={label}
    tabindex={if @zoom.scale > 1.0 { -1 } else { 0 }}
    style.left="{middle.x / plan.width * 100.0}%"
    style.top="{middle.y / plan.height * 100.0}%"
    style.width="{size.x / plan.width * 100.0}%"
    style.height="{size.y / plan.height * 100.0}%"
    on.click={if event.click_count == 0 or not @is_press_on_person { on.press() }}
  ></button>
}

// People move about, so they have no hotspots, and are found by where the pointer is. It has to be
// as it comes down, since a browser moves a finger's click onto any button that's near.
fn pick_person(event: PointerEvent) {
  found = picking.person_at(theater.show, spot_of(event))
  @is_press_on_person = found is not none
  if found is some(who) { theater.call_on(who) }
}

// Otherwise a house or a card beside them would be outlined. A scroll's end can't be canceled.
fn keep_tap_for_person(handle: EventHandle) {
  touch_end = browser.event_of(handle) else return
  if @is_press_on_person and touch_end.cancelable { touch_end.prevent_default() }
}

fn spot_of(event: PointerEvent) -> Point {
  Point(event.x / event.width * plan.width, event.y / event.height * plan.height)
}

// On bare ground, a near miss will do. A hit on somebody else overrules it, as the press bubbles.
fn pick_passer_by(event: PointerEvent) {
  spot = spot_of(event)
  for actor in cast.actors(theater.show) {
    if actor.at.moved(0, -45).distance_to(spot) < 50.0 { theater.call_on(actor.who) }
  }
}

fn play(canvas: HTMLCanvasElement) {
  // The clock ticks only while the village is in sight, and is told just how much of it is.
  claim before theater.tick(_, told) {
    last part_on_screen(canvas) returned some(measured) and identical(told, measured)
  }

  // Each tick gets a frame of its own, on an easel that can be drawn on.
  claim before theater.tick(_, _) { last Easel.get_ready returned true }
  claim before theater.tick(_, _) {
    after theater.tick(_, _) returned _ { frame.draw called and Window.next_frame called }
  }

  await load_handwriting()
  var easel = Easel.for_canvas(canvas) else return
  var last_frame = await Window.next_frame(), was_away = false
  loop {
    now = await Window.next_frame()
    seconds = min(now - last_frame, longest_frame_ms) / 1000.0
    last_frame = now
    showing = part_on_screen(canvas)
    @in_view = showing
    (across, down) = share_that_fits()
    @is_pinched_too_far = min(across, down) < 1.0 / deals_across_picture
    if not easel.get_ready() {
      was_away = true
      continue
    }

    // The graphics may have taken a scene's only frame with them, so it gets another.
    if not was_away and showing is some(part) { theater.tick(seconds, part) }
    was_away = false
    @is_large_print = canvas.get_bounding_client_rect().width < narrowest_for_small_print
    marker = easel.start_frame(theater.show.village.homes.day)
    frame.draw(marker, theater.show, theater.followed, @is_large_print)
  }
}

// A browser that refuses the font still gets the village, in lettering of its own.
fn load_handwriting() {
  font = await FontFace("Felt", nib.font_file()).load() catch BrowserError(_) { return }
  document.fonts.add(font)
}

// The canvas is clipped by the picture's frame, and then by the screen. That's the visual viewport,
// which is smaller than the window if the whole page has been pinched.
fn part_on_screen(canvas: HTMLCanvasElement) -> Sight? {
  picture = canvas.closest(".picture") else panic("the canvas is inside the picture")
  (box, paper) = (picture.get_bounding_client_rect(), canvas.get_bounding_client_rect())
  screen = try window.visual_viewport
  (left, top) = (max(box.left, screen.offset_left), max(box.top, screen.offset_top))
  right = min(box.right, screen.offset_left + screen.width)
  bottom = min(box.bottom, screen.offset_top + screen.height)
  if left >= right or top >= bottom { return none }
  scale = plan.width / paper.width
  Sight {
    left: (left - paper.left) * scale,
    top: (top - paper.top) * scale,
    right: (right - paper.left) * scale,
    bottom: (bottom - paper.top) * scale,
  }
}
