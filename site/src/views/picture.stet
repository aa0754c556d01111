// The canvas that the village is drawn on, and what lies over it.
import browser
import extra/zoomable { Zoom, Zoomable }
import ./notices { WaitingDeal }
import ./projector
import ./screen
import ./taps { Landmark }
import ../point { Point }
import ../rules/money { Pair }
import ../rules/people { Villager }
import ../stage/cards
import ../stage/plan
import ../words/amounts

pub view Picture() {
  var zoom = Zoom.new()
  live is_zoomed = @zoom.scale > 1.0
  live is_large_print = screen.framing.is_large_print

  <div id="picture" class="picture">
    <Zoomable label="The village" zoom={edit @zoom} fills most={4.0}>
      <div class="paper" on.pointerdown={taps.press(event)} on.touchend={taps.lift(event.handle)}>
        <canvas
          id="village"
          width="1200"
          height="760"
          role="img"
          aria-label="Eight houses round a square, with a triangle of rates in the middle"
          on.mount={await projector.play(element)}
        ></canvas>
        for who in Villager.all {
          <Hotspot
            landmark={:house(who)}
            label="Call on {who.title}"
            middle={plan.house(who).moved(0, -48)}
            size={Point(140, 170)}
            is_zoomed={@is_zoomed}
          />
        }
        for pair in Pair.all {
          card = cards.card(pair, @is_large_print)
          <Hotspot
            landmark={:card(pair)}
            label="Why so many {amounts.units(pair, none)}?"
            middle={card.middle}
            size={card.size.moved(8, 10)}
            is_zoomed={@is_zoomed}
          />
        }
      </div>
    </Zoomable>
    <WaitingDeal zoom={edit @zoom}/>
  </div>
}

// A see-through button over part of the drawing, so that the keyboard can reach it too. Zooming may
// put it outside the frame, so Tab then skips it for its twin beside the picture.
view Hotspot(landmark: Landmark, label: Str, middle: Point, size: Point, is_zoomed: Bool) {
  <button
    class="plain hotspot"
    aria-label={label}
    data-tip={label}
    tabindex={if is_zoomed { -1 } else { 0 }}
    style.left="{middle.x / plan.width * 100.0}%"
    style.top="{middle.y / plan.height * 100.0}%"
    style.width="{size.x / plan.width * 100.0}%"
    style.height="{size.y / plan.height * 100.0}%"
    on.click={taps.click(event, landmark)}
  ></button>
}
