// Points on the page, and the easing that moves things between them.

pub data Point { x: F64, y: F64 }

pub fn Point.new(x: F64, y: F64) -> Point { Point { x, y } }

pub fn Point.moved(self, right: F64, down: F64) -> Point { Point(@x + right, @y + down) }

pub fn Point.toward(self, other: Point, part: F64) -> Point {
  Point(mix(@x, other.x, part), mix(@y, other.y, part))
}

pub fn Point.stepped(self, angle: F64, distance: F64) -> Point {
  @moved(angle.cos() * distance, angle.sin() * distance)
}

pub fn Point.angle_to(self, other: Point) -> F64 { (other.y - @y).atan2(other.x - @x) }

pub fn Point.distance_to(self, other: Point) -> F64 { (other.x - @x).hypot(other.y - @y) }

pub fn mix(from: F64, to: F64, part: F64) -> F64 { from + (to - from) * part }

// Goes from 0 to 1 as `part` does, starting and stopping gently.
pub fn ease(part: F64) -> F64 {
  t = part.clamp(0.0, 1.0)
  t * t * (3.0 - 2.0 * t)
}
