// The triangle of rates, in the middle of the square.
import ./coinage { emblem }
import ./inks { gray, paper, white, yellow }
import ./marker { Marker }
import ../point { Point }
import ../rules/board { Board }
import ../rules/money { Pair, Price }
import ../rules/triangle { Opening, Way }
import ../stage/cards
import ../stage/jaws { egg_corner, favor_corner }
import ../words/amounts

pub table ink_of(pair: Pair) -> Literal {
  :egg_in_buttons   => "#ff9330"
  :favor_in_eggs    => "#ff8fbf"
  :favor_in_buttons => "#22b8b0"
}

// The jaws jump, and don't glide, so that no frame shows them shut while a round trip would pay.
pub fn triangle(
  marker: Marker,
  board: Board,
  just_swapped: Pair?,
  clock: F64,
  is_large_print: Bool,
) {
  // The sides run to tips that were placed by the board's own angle, however small that is.
  claim before jaws.tips(gape) { gape == (board.rates()?.gape() else 0) }
  claim before side(_, from, to, _) {
    last jaws.tips returned tips
      and any pair: Pair { identical((from, to), ends(pair, tips.0, tips.1)) }
  }

  // The teeth, the figures, the arrows and the cards all go by the same board.
  claim before mouth(_, _, _, shown) { shown == board.rates()?.opening() }
  claim before corners(_, _, _, shown) { shown == board.rates()?.opening() }
  claim before going(way, _, _) { way == board.rates()?.opening()?.way }
  claim before placard(_, pair, price, _, _) { price == board.rate(pair) }
  claim every shown: Pair { placard(pair: shown) called }

  rates = board.rates()
  opening = rates?.opening()
  (left, right) = jaws.tips(rates?.gape() else 0)
  if rates is not none { mouth(marker, left, right, opening) }
  for pair in Pair.all {
    (from, to) = ends(pair, left, right)
    if board.rate(pair) is none {
      dotted(marker, from, to)
    } else {
      side(marker, from, to, ink_of(pair))
    }

    if opening is some(open) { arrows(marker, going(open.way, from, to), clock) }
    marker.at(cards.card(pair, is_large_print).middle, () => {
      placard(marker, pair, board.rate(pair), just_swapped == pair, is_large_print: is_large_print)
    })
  }

  corners(marker, left, right, opening)
}

// The three sides with nothing written on them, for a comic strip.
pub fn bare_triangle(marker: Marker, gape: Int) {
  (left, right) = jaws.tips(gape)
  teeth(marker, egg_corner, left, 1.0)
  teeth(marker, favor_corner, right, -1.0)
  for pair in Pair.all {
    (from, to) = ends(pair, left, right)
    side(marker, from, to, ink_of(pair))
  }
}

// Each side's ends, in the order that they're passed by someone who buys eggs first.
fn ends(pair: Pair, left: Point, right: Point) -> (Point, Point) {
  match pair {
    :egg_in_buttons => (left, egg_corner)
    :favor_in_eggs => (egg_corner, favor_corner)
    :favor_in_buttons => (favor_corner, right)
  }
}

fn mouth(marker: Marker, left: Point, right: Point, opening: Opening?) {
  claim match opening {
    some(gap) => Marker.write(text: amounts.percent_gain(gap)) called
    none => Marker.write(text: "all square") called
  }

  outline = [left, egg_corner, favor_corner, right].map(corner => (corner.x, corner.y))
  open = opening else {
    marker.polygon(outline, "#dcf5c4", width: 0)
    marker.write("all square", 600, 512, 24, ink: "#1d7a37")
    return
  }

  marker.polygon(outline, "#ffd6d0", width: 0)
  teeth(marker, egg_corner, left, 1.0)
  teeth(marker, favor_corner, right, -1.0)
  marker.write(amounts.percent_gain(open), 600, 492, 34, ink: "#c92318")
  marker.write("a lap", 600, 523, 20, ink: "#c92318")
}

fn teeth(marker: Marker, hinge: Point, tip: Point, inside: F64) {
  for tooth in 0..4 {
    root = hinge.toward(tip, 0.44 + F64(tooth) * 0.11)
    marker.at(
      root,
      () => marker.polygon([(-12, 0), (0, 25.0 * inside), (12, 0)], white, width: 3),
      turn: hinge.angle_to(tip),
    )
  }
}

fn side(marker: Marker, from: Point, to: Point, ink: Str) {
  marker.line([(from.x, from.y), (to.x, to.y)], width: 20)
  marker.line([(from.x, from.y), (to.x, to.y)], ink: ink, width: 13)
}

fn dotted(marker: Marker, from: Point, to: Point) {
  for step in 1..12 {
    spot = from.toward(to, F64(step) / 12.0)
    marker.dot(spot.x, spot.y, 3, ink: gray)
  }
}

fn going(way: Way, from: Point, to: Point) -> (Point, Point) {
  if way == :eggs_first { (from, to) } else { (to, from) }
}

fn arrows(marker: Marker, course: (Point, Point), clock: F64) {
  (from, to) = course
  for arrow in 0..5 {
    spot = from.toward(to, (F64(arrow) + clock.floor_mod(1.0)) / 5.0)
    marker.at(
      spot,
      () => marker.line([(-3, -4), (3, 0), (-3, 4)], width: 3),
      turn: from.angle_to(to),
    )
  }
}

fn corners(marker: Marker, left: Point, right: Point, opening: Opening?) {
  claim if opening is some(gap) {
    jaw_tip(tip: left, label: tip_labels(gap).0) called
      and jaw_tip(tip: right, label: tip_labels(gap).1) called
  }

  marker.at(egg_corner, () => emblem(marker, :egg), size: 2)
  marker.oval(favor_corner.x, favor_corner.y, 27, 25, paper, width: 4)
  marker.at(favor_corner, () => emblem(marker, :favor), size: 1.35)
  open = opening else {
    marker.at(left, () => emblem(marker, :button), size: 2)
    return
  }

  (on_left, on_right) = tip_labels(open)
  jaw_tip(marker, left, -1.0, on_left)
  jaw_tip(marker, right, 1.0, on_right)
}

// The buttons sit on the outsides of the jaws, so that they can't hide a narrow gap.
fn jaw_tip(marker: Marker, tip: Point, outward: F64, label: Str) {
  marker.at(tip.moved(outward * 16.0, -4), () => emblem(marker, :button), size: 1.6)
  marker.write(label, tip.x + outward * 80.0, tip.y, 24, has_halo: true)
}

// What's written by the left jaw, which leads to eggs, and by the right one.
fn tip_labels(opening: Opening) -> (Text, Text) {
  (stake, back) = amounts.per_favor(opening)
  (start, end) = ("{stake} in", "{back} out")
  if opening.way == :eggs_first { (start, end) } else { (end, start) }
}

// A rate, written on its card.
pub fn placard(
  marker: Marker,
  pair: Pair,
  price: Price?,
  is_fresh: Bool,
  is_large_print: Bool = false,
) {
  spec halves = amounts.split_units(pair, price)
  claim if price is some(known) { Marker.write(text: amounts.figure(known)) called }
  claim emblem(good: pair.coin) called
  claim Marker.write(text: amounts.units(pair, price)) called
    or (Marker.write(text: halves.0) called and Marker.write(text: halves.1) called)

  card = cards.card(pair, is_large_print)
  (right, bottom) = (card.size.x / 2.0, card.size.y / 2.0)
  marker.box(-right, -bottom, right, bottom + 1.0, if is_fresh { yellow } else { paper })
  marker.line(
    [(12.0 - right, bottom - 3.0), (right - 12.0, bottom - 3.0)],
    ink: ink_of(pair),
    width: 5,
  )

  figure = price.map(known => amounts.figure(known)) else "?"
  marker.at(Point(0, -bottom), size: card.figure / 34.0, () => {
    marker.write(figure, -14, 21, 34)
    marker.at(Point(marker.measure(figure, 34) / 2.0 + 4.0, 21), () => emblem(marker, pair.coin))
  })

  last_line = bottom - 10.0 - card.units / 2.0
  if card.is_split {
    (coins, per_ware) = amounts.split_units(pair, price)
    marker.write(coins, 0, last_line - card.units, card.units)
    marker.write(per_ware, 0, last_line, card.units)
  } else {
    marker.write(amounts.units(pair, price), 0, last_line, card.units)
  }
}

test "the arrows lead from buttons to whatever is bought first" {
  (left, right) = jaws.tips(9)
  (eggs, favors) = (ends(:egg_in_buttons, left, right), ends(:favor_in_buttons, left, right))
  expect going(:eggs_first, eggs.0, eggs.1) == (left, egg_corner)
  expect going(:favor_first, favors.0, favors.1) == (right, favor_corner)
}

test "the stake goes in at the jaw where the arrows start" {
  opening = Opening { way: :eggs_first, stake: 18, back: 21, favors: 3 }
  expect tip_labels(opening) == ("6 in", "7 out")
  expect tip_labels(Opening { ..opening, way: :favor_first }) == ("7 out", "6 in")
}
