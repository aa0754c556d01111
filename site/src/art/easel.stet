// Keeps the village's canvas as sharp as the screen, and its backdrop ready to paint on.
import browser
import ./marker { Marker }
import ./scenery
import ../rules/calendar { Day }
import ../stage/plan

const most_pixels_across = 2400

// The backdrop is thousands of strokes, so it's drawn once a day on a canvas of its own.
pub type Easel { front: Marker, back: Marker, backdrop_day: Day? = none }

pub fn Easel.for_canvas(canvas: HTMLCanvasElement) -> Easel? {
  back = try Marker.for_canvas(document.create_element("canvas"))
  Easel { front: try Marker.for_canvas(canvas), back }
}

// Lays down the day's backdrop, and returns a marker that draws over it in the plan's units.
pub fn Easel.start_frame(edit self, day: Day) -> Marker {
  shown = @front.pen.canvas.get_bounding_client_rect().width * window.device_pixel_ratio

  // The size goes up in steps, so that a pinch doesn't redraw the backdrop on every frame.
  pixels = ((shown / 150.0).ceil() * 150.0).to_int_clamped(150, most_pixels_across)
  if @backdrop_day != day or @front.pen.canvas.width != pixels {
    resize(@front, pixels)
    resize(@back, pixels)
    scenery.backdrop(@back, day)
    @backdrop_day = day
  }

  @front.pen.draw_image(@back.pen.canvas, 0, 0, plan.width, plan.height)
  @front
}

fn resize(marker: Marker, pixels: Int) {
  scale = F64(pixels) / plan.width
  rows = (plan.height * scale).ceil()
  marker.pen.canvas.width = pixels
  marker.pen.canvas.height = rows
  marker.pen.scale(scale, rows / plan.height)
}
