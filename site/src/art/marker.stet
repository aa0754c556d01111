// A fat felt-tip. Its lines wobble, and its coloring is streaky and strays over them.
import browser
import math { tau }
import ./inks { black, paper }
import ../point { Point }

// Doodles list their corners as bare pairs, to keep them short.
pub type Corner = (F64, F64)

// Changing `tremor` redraws every wobble, which makes a drawing simmer like a flip book.
pub data Marker { pen: CanvasRenderingContext2D, streaks: CanvasPattern, tremor: F64 = 0.0 }

pub fn Marker.for_canvas(canvas: HTMLCanvasElement) -> Marker? {
  pen = try canvas.get_context("2d")
  Marker { pen, streaks: try pen.create_pattern(try streaky_tile(), "repeat") }
}

fn streaky_tile() -> HTMLCanvasElement? {
  tile = document.create_element("canvas")
  tile.width = 120
  tile.height = 120
  pen = try tile.get_context("2d")
  pen.line_cap = :round
  for streak in 0..70 {
    (x, y) = (scatter(streak, 1) * 120.0, scatter(streak, 2) * 120.0)
    pen.stroke_style = if streak % 2 == 0 { "#ffffff50" } else { "#40201012" }
    pen.line_width = if streak % 2 == 0 { 1.6 } else { 3.5 }
    pen.begin_path()

    // Each streak is repeated over the edges, so that the tiles join up.
    for (right, down) in [(0.0, 0.0), (-120.0, 0.0), (0.0, 120.0), (-120.0, 120.0)] {
      pen.move_to(x + right, y + down)
      pen.line_to(x + right + 22.0, y + down - 34.0)
    }

    pen.stroke()
  }

  tile
}

// A number from 0 to 1 that looks random, and is always the same for the same arguments.
pub fn scatter(index: Int, salt: Int) -> F64 { noise(F64(index), F64(salt)) }

fn noise(a: F64, b: F64) -> F64 {
  ((a * 12.9898 + b * 78.233).sin() * 43758.5453).floor_mod(1.0)
}

// Draws with the origin moved to `point`. A `facing` of -1 mirrors the drawing.
pub fn Marker.at(
  self,
  point: Point,
  draw: fn(),
  size: F64 = 1.0,
  turn: F64 = 0.0,
  facing: F64 = 1.0,
) {
  @pen.save()
  @pen.translate(point.x, point.y)
  @pen.scale(size * facing, size)
  @pen.rotate(turn)
  draw()
  @pen.restore()
}

pub fn Marker.faintly(self, strength: F64, draw: fn()) {
  before = @pen.global_alpha
  @pen.global_alpha = before * strength.clamp(0.0, 1.0)
  draw()
  @pen.global_alpha = before
}

pub fn Marker.line(self, corners: [Corner], ink: Str = black, width: F64 = 3.5) {
  @stroke(@straight_path(corners, is_closed: false), ink, width)
}

pub fn Marker.curve(self, corners: [Corner], ink: Str = black, width: F64 = 3.5) {
  @stroke(@round_path(corners, is_closed: false), ink, width)
}

pub fn Marker.polygon(self, corners: [Corner], fill: Str, width: F64 = 3.5) {
  @color_in(@straight_path(corners), fill, width)
}

// A shape whose corners are all rounded off.
pub fn Marker.blob(self, corners: [Corner], fill: Str, width: F64 = 3.5) {
  @color_in(@round_path(corners), fill, width)
}

pub fn Marker.box(self, left: F64, top: F64, right: F64, bottom: F64, fill: Str, width: F64 = 3.5) {
  @polygon([(left, top), (right, top), (right, bottom), (left, bottom)], fill, width: width)
}

pub fn Marker.oval(self, x: F64, y: F64, across: F64, down: F64, fill: Str, width: F64 = 3.0) {
  @blob(oval_corners(x, y, across, down), fill, width: width)
}

pub fn Marker.ring(
  self,
  x: F64,
  y: F64,
  across: F64,
  down: F64,
  ink: Str = black,
  width: F64 = 3.0,
) {
  @stroke(@round_path(oval_corners(x, y, across, down)), ink, width)
}

// Rounding cuts inside the corners, so these stand a little outside the oval.
fn oval_corners(x: F64, y: F64, across: F64, down: F64) -> List<Corner> {
  List.filled_by(8, eighth => {
    angle = F64(eighth) * tau / 8.0
    (x + angle.cos() * across * 1.08, y + angle.sin() * down * 1.08)
  })
}

pub fn Marker.dot(self, x: F64, y: F64, radius: F64, ink: Str = black) {
  @pen.fill_style = ink
  @pen.begin_path()
  @pen.arc(x, y, radius, 0, tau)
  @pen.fill()
}

// Writes centered on a point. A halo keeps the words readable over a busy drawing.
pub fn Marker.write(
  self,
  text: Str,
  x: F64,
  y: F64,
  size: F64,
  ink: Str = black,
  has_halo: Bool = false,
) {
  @pick_font(size)
  if has_halo {
    @pen.line_join = :round
    @pen.line_width = size * 0.35
    @pen.stroke_style = paper
    @pen.stroke_text(text, x, y + size * 0.33)
  }

  @pen.fill_style = ink
  @pen.fill_text(text, x, y + size * 0.33)
}

pub fn Marker.measure(self, text: Str, size: F64) -> F64 {
  @pick_font(size)
  @pen.measure_text(text).width
}

fn Marker.pick_font(self, size: F64) {
  @pen.font = "{size}px Felt, sans-serif"
  @pen.text_align = :center
}

fn Marker.color_in(self, path: Path2D, fill: Str, width: F64) {
  slip = width * 0.5
  @pen.translate(slip, slip * 0.7)
  @pen.fill_style = fill
  @pen.fill(path, :nonzero)

  // Bare paper hasn't been colored, so it has no streaks.
  if fill != paper {
    @pen.fill_style = @streaks
    @pen.fill(path, :nonzero)
  }

  @pen.translate(-slip, -slip * 0.7)
  if width > 0.0 { @stroke(path, black, width) }
}

fn Marker.stroke(self, path: Path2D, ink: Str, width: F64) {
  @pen.stroke_style = ink
  @pen.line_width = width
  @pen.line_cap = :round
  @pen.line_join = :round
  @pen.stroke(path)
}

fn Marker.shaky(self, corner: Corner, by: F64 = 1.3) -> Point {
  (x, y) = corner
  Point(x + (noise(x + @tremor, y) - 0.5) * by, y + (noise(y, x - @tremor) - 0.5) * by)
}

// No hand draws a straight line, so each side bows a little.
fn Marker.straight_path(self, corners: [Corner], is_closed: Bool = true) -> Path2D {
  path = Path2D()
  var from = @shaky(corners[0])
  path.move_to(from.x, from.y)
  for at in 1..corners.size + (if is_closed { 1 } else { 0 }) {
    to = @shaky(corners[at % corners.size])
    middle = from.toward(to, 0.5)
    bow = @shaky((middle.x, middle.y), by: min(from.distance_to(to) * 0.09, 7.0))
    path.quadratic_curve_to(bow.x, bow.y, to.x, to.y)
    from = to
  }

  path
}

fn Marker.round_path(self, corners: [Corner], is_closed: Bool = true) -> Path2D {
  points = corners.map(corner => @shaky(corner))
  last = points.size - 1
  path = Path2D()
  start = if is_closed { points[last].toward(points[0], 0.5) } else { points[0] }
  path.move_to(start.x, start.y)
  for at, point in points {
    end = if at < last {
      point.toward(points[at + 1], 0.5)
    } else if is_closed {
      start
    } else {
      point
    }

    path.quadratic_curve_to(point.x, point.y, end.x, end.y)
  }

  path
}
