// Runs the picture's frames, which are what move the village's clock.
import browser
import ./screen
import ../art/easel { Easel }
import ../art/frame
import ../lettering/nib
import ../theater

// A hidden tab gets no frames, so a long gap between two counts as a short one.
const longest_frame_ms = 250.0

pub fn play(canvas: HTMLCanvasElement) {
  // The clock ticks only while the village is in sight, and is told just how much of it is.
  claim before theater.tick(_, told) {
    last screen.part_on_screen(canvas) returned some(measured) and identical(told, measured)
  }

  // Each tick gets a frame of its own, on an easel that can be drawn on.
  claim before theater.tick(_, _) { last Easel.get_ready returned true }
  claim before theater.tick(_, _) {
    after theater.tick(_, _) returned _ { frame.draw called and Window.next_frame called }
  }

  await load_handwriting()
  var easel = Easel.for_canvas(canvas) else return
  var last_frame = await Window.next_frame(), was_away = false
  loop {
    now = await Window.next_frame()
    seconds = min(now - last_frame, longest_frame_ms) / 1000.0
    last_frame = now
    framing = screen.look_at(canvas)
    if not easel.get_ready() {
      was_away = true
      continue
    }

    // The graphics may have taken a scene's only frame with them, so it gets another.
    if not was_away and framing.in_view is some(part) { theater.tick(seconds, part) }
    was_away = false
    marker = easel.start_frame(theater.show.village.homes.day)
    frame.draw(marker, theater.show, theater.followed, framing.is_large_print)
  }
}

// A browser that refuses the font still gets the village, in lettering of its own.
fn load_handwriting() {
  font = await FontFace("Felt", nib.font_file()).load() catch BrowserError(_) { return }
  document.fonts.add(font)
}
