// Keeps the village's canvas as sharp as the screen, and its backdrop ready to paint on.
import browser
import ./marker { Marker }
import ./scenery
import ../rules/calendar { Day }
import ../stage/plan

const most_pixels_across = 2400

// Whether the browser has restarted its graphics since the easel was last set up. That wipes both
// canvases, and spoils their markers.
var is_wiped = false

// The backdrop is thousands of strokes, so it's drawn once a day on a canvas of its own.
pub type Easel { front: Marker, back: Marker, backdrop_day: Day? = none }

pub fn Easel.for_canvas(canvas: HTMLCanvasElement) -> Easel? {
  spare = document.create_element("canvas")
  for sheet in [canvas, spare] { sheet.on_contextrestored(_ => @is_wiped = true) }
  set_up(canvas, spare)
}

fn set_up(front: HTMLCanvasElement, back: HTMLCanvasElement) -> Easel? {
  Easel { front: try Marker.for_canvas(front), back: try Marker.for_canvas(back) }
}

// Returns false while the browser's graphics are away, when nothing that's drawn would show.
pub fn Easel.get_ready(edit self) -> Bool {
  if is_lost(@front) or is_lost(@back) { return false }
  if easel.is_wiped {
    self = set_up(@front.pen.canvas, @back.pen.canvas) else return false
    easel.is_wiped = false
  }

  true
}

// Not every browser can be asked.
fn is_lost(marker: Marker) -> Bool {
  marker.pen.is_context_lost() catch BrowserError(_) { false }
}

// For a picture that stands still, and so has no next frame to bring it back after a restart.
pub fn keep_painted(canvas: HTMLCanvasElement, paint: fn(Marker)) {
  loop {
    if Marker.for_canvas(canvas) is some(marker) { paint(marker) }
    _ = await canvas.next_contextrestored()
  }
}

// Lays down the day's backdrop, and returns a marker that draws over it in the plan's units.
pub fn Easel.start_frame(edit self, day: Day) -> Marker {
  shown = @front.pen.canvas.get_bounding_client_rect().width * window.device_pixel_ratio

  // The size goes up in steps, so that a pinch doesn't redraw the backdrop on every frame.
  pixels = ((shown / 150.0).ceil() * 150.0).to_int_clamped(150, most_pixels_across)
  if @backdrop_day != day or @front.pen.canvas.width != pixels {
    resize(@front, pixels)
    resize(@back, pixels)
    scenery.backdrop(@back, day)
    @backdrop_day = day
  }

  @front.pen.draw_image(@back.pen.canvas, 0, 0, plan.width, plan.height)
  @front
}

fn resize(marker: Marker, pixels: Int) {
  scale = F64(pixels) / plan.width
  rows = (plan.height * scale).ceil()
  marker.pen.canvas.width = pixels
  marker.pen.canvas.height = rows
  marker.pen.scale(scale, rows / plan.height)
}
