// The canvas that the village is drawn on. Its frames are what move the village's clock.
import browser
import extra/zoomable { Zoomable }
import ../art/easel { Easel }
import ../art/frame
import ../lettering/nib
import ../point { Point }
import ../rules/money { Pair }
import ../rules/people { Villager }
import ../stage/cast
import ../stage/jaws
import ../stage/plan
import ../theater
import ../words/amounts

// A hidden tab gets no frames, so a long gap between two counts as a short one.
const longest_frame_ms = 250.0

pub view Picture() {
  <div class="picture">
    <Zoomable label="The village" fills most={4.0}>
      <div class="paper">
        <canvas
          id="village"
          width="1200"
          height="760"
          role="img"
          aria-label="Eight houses round a square, with a triangle of rates in the middle"
          on.pointerdown={pick_passer_by(event)}
          on.mount={await play(element)}
        ></canvas>
        for who in Villager.all {
          <Hotspot
            label="Call on {who.title}"
            middle={plan.house(who).moved(0, -48)}
            size={Point(140, 170)}
            on.press={theater.call_on(who)}
          />
        }
        for pair in Pair.all {
          <Hotspot
            label="Why so many {amounts.units(pair, none)}?"
            middle={jaws.label(pair)}
            size={Point(160, 74)}
            on.press={theater.open_overlay(:comic(pair))}
          />
        }
      </div>
    </Zoomable>
  </div>
}

// A see-through button over part of the drawing, so that the keyboard can reach it too.
view Hotspot(label: Str, middle: Point, size: Point, on.press) {
  <button
    class="plain hotspot"
    aria-label={label}
    data-tip={label}
    style.left="{middle.x / plan.width * 100.0}%"
    style.top="{middle.y / plan.height * 100.0}%"
    style.width="{size.x / plan.width * 100.0}%"
    style.height="{size.y / plan.height * 100.0}%"
    on.click={on.press()}
  ></button>
}

// People move about, so they have no hotspots, and are found by where the pointer is.
fn pick_passer_by(event: PointerEvent) {
  spot = Point(event.x / event.width * plan.width, event.y / event.height * plan.height)
  for actor in cast.actors(theater.show) {
    if actor.at.moved(0, -45).distance_to(spot) < 50.0 { theater.call_on(actor.who) }
  }
}

fn play(canvas: HTMLCanvasElement) {
  // The clock ticks only while the village is in sight, and each tick gets a frame of its own.
  claim before theater.tick(_) { last is_on_screen(canvas) returned true }
  claim before theater.tick(_) {
    after theater.tick(_) returned _ { frame.draw called and Window.next_frame called }
  }

  await load_handwriting()
  var easel = Easel.for_canvas(canvas) else return
  var last_frame = await Window.next_frame()
  loop {
    now = await Window.next_frame()
    if is_on_screen(canvas) {
      theater.tick(min(now - last_frame, longest_frame_ms) / 1000.0)
    }

    last_frame = now
    frame.draw(easel.start_frame(theater.show.village.homes.day), theater.show, theater.followed)
  }
}

// A browser that refuses the font still gets the village, in lettering of its own.
fn load_handwriting() {
  font = await FontFace("Felt", nib.font_file()).load() catch BrowserError(_) { return }
  document.fonts.add(font)
}

// The village waits while it's scrolled out of sight. A zoomed canvas reaches far past the picture
// that clips it, so it's the picture that's measured.
fn is_on_screen(canvas: HTMLCanvasElement) -> Bool {
  picture = canvas.closest(".picture") else panic("the canvas is inside the picture")
  box = picture.get_bounding_client_rect()
  box.bottom > 0.0 and box.top < F64(Window.size().1)
}
