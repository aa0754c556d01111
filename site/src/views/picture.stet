// The canvas that the village is drawn on. Its frames are what move the village's clock.
import browser
import extra/zoomable { Zoomable }
import ../art/easel { Easel }
import ../art/frame
import ../lettering/nib
import ../theater

// A hidden tab gets no frames, so a long gap between two counts as a short one.
const longest_frame_ms = 250.0

pub view Picture() {
  <div class="picture">
    <Zoomable label="The village" fills most={4.0}>
      <div class="paper">
        <canvas
          id="village"
          width="1200"
          height="760"
          role="img"
          aria-label="Eight houses round a square, with a triangle of rates in the middle"
          on.mount={await play(element)}
        ></canvas>
      </div>
    </Zoomable>
  </div>
}

fn play(canvas: HTMLCanvasElement) {
  document.fonts.add(await FontFace("Felt", nib.font_file()).load())
  var easel = Easel.for_canvas(canvas) else return
  var last_frame = await Window.next_frame()
  loop {
    now = await Window.next_frame()
    if is_on_screen(canvas) {
      theater.tick(min(now - last_frame, longest_frame_ms) / 1000.0)
    }

    last_frame = now
    frame.draw(easel.start_frame(theater.show.village.homes.day), theater.show)
  }
}

// The village waits while it's scrolled out of sight.
fn is_on_screen(canvas: HTMLCanvasElement) -> Bool {
  box = canvas.get_bounding_client_rect()
  box.bottom > 0.0 and box.top < F64(Window.size().1)
}
