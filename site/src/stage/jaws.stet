// The shape of the triangle. Its base runs from eggs to favors, and its two other sides are hinged
// at those corners, like jaws. Both end in buttons, and they meet when the round trip breaks even.
import ../point { Point }
import ../rules/money { Pair }

const side = 232.0

pub const egg_corner = Point(600.0 - side / 2.0, 552)
pub const favor_corner = Point(600.0 + side / 2.0, 552)

// The tips of the left and right jaws, when each has swung open by `gape` degrees.
pub fn tips(gape: Int) -> (Point, Point) {
  (
    egg_corner.stepped(F64(-60 - gape).to_radians(), side),
    favor_corner.stepped(F64(-120 + gape).to_radians(), side),
  )
}

// Where each side's rate is written.
pub table label(pair: Pair) -> Point {
  :egg_in_buttons   => Point(402, 452)
  :favor_in_eggs    => Point(600, 603)
  :favor_in_buttons => Point(798, 452)
}

// A rate's card, and the heights of its figure and its units, which may be split over two lines.
pub data Card { middle: Point, size: Point, figure: F64, units: F64, is_split: Bool = false }

// Large print is for a picture that's shown small. Those cards grow away from the triangle.
pub fn card(pair: Pair, is_large_print: Bool) -> Card {
  plain = Card { middle: label(pair), size: Point(152, 64), figure: 34, units: 14.5 }
  if not is_large_print { return plain }
  tall = Card { ..plain, size: Point(192, 128), figure: 48, units: 33, is_split: true }
  match pair {
    :egg_in_buttons => Card { ..tall, middle: Point(378, 432) }
    :favor_in_eggs => Card {
      ..tall,
      middle: Point(600, 618),
      size: Point(272, 94),
      is_split: false,
    }
    :favor_in_buttons => Card { ..tall, middle: Point(822, 432) }
  }
}

test "the tips meet when the gape is nothing, and part further with each degree" {
  gaps = List.filled_by(30, gape => tips(gape).0.distance_to(tips(gape).1))
  expect gaps[0] < 0.001 and gaps[3] > 20.0
  for gape in 1..30 { expect gaps[gape] > gaps[gape - 1] }
}
