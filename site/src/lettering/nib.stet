// Turns the alphabet's strokes into the outlines that a fat, round nib would leave.
import math { pi }
import ./alphabet { alphabet }
import ./truetype { Glyph }
import ../point { Point }

// These are in a font's units, which are a thousand to the line, and go up from the baseline.
const grid_step = 64.0
const nib_radius = 57.0
const fine_nib_radius = 39.0
const margin = 96.0
const space_width = 290

pub fn font_file() -> List<u8> {
  truetype.write(alphabet.map(((char, strokes)) => glyph(char, strokes)))
}

fn glyph(char: Char, strokes: Str) -> Glyph {
  if strokes.is_empty() { return Glyph { char, advance: space_width, outlines: [] } }
  paths = strokes.split('|').list().flat_map(stroke => paths_of(stroke))

  // The small figures in a fraction would clog under the fat nib.
  radius = if char is '¼' | '½' | '¾' | '⅓' | '⅔' | '%' { fine_nib_radius } else { nib_radius }
  right = paths.flatten().map(point => point.x).max() else panic("a stroke has no points")
  Glyph {
    char,
    advance: (right + margin).to_int_clamped(),
    outlines: paths.map(path => outline(path, radius)),
  }
}

// A stroke with corners is cut at each one, so that every corner comes out round.
fn paths_of(stroke: Str) -> List<List<Point>> {
  if stroke.strip_prefix("~") is some(curve) { return [smoothed(points_of(curve))] }
  points = points_of(stroke)
  if points is [dot] { return [[dot.moved(-8.0, -8.0), dot.moved(8.0, 8.0)]] }
  List.filled_by(points.size - 1, at => points[at..at + 2].list())
}

fn points_of(stroke: Str) -> List<Point> {
  stroke.words().list().map(word => {
    digits = word.parse_digits(16) else panic("a point is two hexadecimal digits")
    up = F64(10 - digits % 16) * grid_step + nib_radius / 2.0

    // The hand leans a little to the right.
    Point(margin + F64(digits / 16) * grid_step + (up - 300.0) * 0.05, up)
  })
}

// A Catmull-Rom spline through the points.
fn smoothed(points: [Point]) -> List<Point> {
  last = points.size - 1
  var path = List<Point>()
  for at in 0..last {
    (a, b, c, d) = (points[max(at - 1, 0)], points[at], points[at + 1], points[min(at + 2, last)])
    for fifth in 0..5 {
      t = F64(fifth) / 5.0
      path.push(Point(spline(a.x, b.x, c.x, d.x, t), spline(a.y, b.y, c.y, d.y, t)))
    }
  }

  path + [points[last]]
}

fn spline(a: F64, b: F64, c: F64, d: F64, t: F64) -> F64 {
  b + 0.5 * t * (c - a + t * (2.0 * a - 5.0 * b + 4.0 * c - d + t * (3.0 * (b - c) + d - a)))
}

// Goes clockwise: out along one side of the path, and back along the other.
fn outline(path: [Point], radius: F64) -> List<(Int, Int)> {
  edge = side_and_cap(path, radius) + side_and_cap(path.reversed(), radius)
  edge.map(point => (point.x.round().to_int_clamped(), point.y.round().to_int_clamped()))
}

fn side_and_cap(path: [Point], radius: F64) -> List<Point> {
  last = path.size - 1
  var edge = List<Point>(), heading = 0.0
  for at, point in path {
    heading = path[max(at - 1, 0)].angle_to(path[min(at + 1, last)])
    edge.push(point.stepped(heading + pi / 2.0, radius))
  }

  edge + List.filled_by(5, at => path[last].stepped(heading + pi * F64(2 - at) / 6.0, radius))
}
