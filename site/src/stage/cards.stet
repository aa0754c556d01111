// The three cards beside the triangle that the rates are written on: where each is, and how large.
import ../point { Point }
import ../rules/money { Pair }

// In the usual print.
pub table middle_of(pair: Pair) -> Point {
  :egg_in_buttons   => Point(402, 452)
  :favor_in_eggs    => Point(600, 603)
  :favor_in_buttons => Point(798, 452)
}

// A rate's card, and the heights of its figure and its units, which may be split over two lines.
pub data Card { middle: Point, size: Point, figure: F64, units: F64, is_split: Bool = false }

// Large print is for a picture that's shown small. Those cards grow away from the triangle.
pub fn card(pair: Pair, is_large_print: Bool) -> Card {
  plain = Card { middle: middle_of(pair), size: Point(152, 64), figure: 34, units: 14.5 }
  if not is_large_print { return plain }
  tall = Card { ..plain, size: Point(192, 128), figure: 48, units: 33, is_split: true }
  match pair {
    :egg_in_buttons => Card { ..tall, middle: Point(378, 432) }
    :favor_in_eggs => Card {
      ..tall,
      middle: Point(600, 618),
      size: Point(272, 94),
      is_split: false,
    }
    :favor_in_buttons => Card { ..tall, middle: Point(822, 432) }
  }
}
