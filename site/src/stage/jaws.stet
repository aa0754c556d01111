// The shape of the triangle. Its base runs from eggs to favors, and its two other sides are hinged
// at those corners, like jaws. Both end in buttons, and they meet when the round trip breaks even.
import ../point { Point }

const side = 232.0

pub const egg_corner = Point(600.0 - side / 2.0, 552)
pub const favor_corner = Point(600.0 + side / 2.0, 552)

// The tips of the left and right jaws, when each has swung open by `gape` degrees.
pub fn tips(gape: Int) -> (Point, Point) {
  (
    egg_corner.stepped(F64(-60 - gape).to_radians(), side),
    favor_corner.stepped(F64(-120 + gape).to_radians(), side),
  )
}

test "the tips meet when the gape is nothing, and part further with each degree" {
  gaps = List.filled_by(30, gape => tips(gape).0.distance_to(tips(gape).1))
  expect gaps[0] < 0.001 and gaps[3] > 20.0
  for gape in 1..30 { expect gaps[gape] > gaps[gape - 1] }
}
