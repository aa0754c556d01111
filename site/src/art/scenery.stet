// Everything that stays put all day: the sky, the fields, the square, the trees and the houses.
import math { tau }
import ./houses { house }
import ./inks {
  blue, brown, gray, green, lime, orange, paper, pink, purple, red, sky, tan, white, yellow,
}
import ./marker { Marker, scatter }
import ../point { Point }
import ../rules/calendar { Day, Season, feast_on, is_hard_winter }
import ../rules/people { Villager }
import ../stage/plan { height, ring_height, ring_width, square, width }

pub data Tints { sky: Str, ground: Str, leaves: Str, specks: Str }

pub table tints(season: Season) -> Tints {
  :spring => Tints { sky, ground: lime, leaves: "#6cc84a", specks: pink }
  :summer => Tints { sky: "#62c4f5", ground: "#7fd04c", leaves: green, specks: red }
  :autumn => Tints { sky: "#ffcf9e", ground: "#e5c24a", leaves: orange, specks: red }
  :winter => Tints { sky: "#a9b4e0", ground: "#d9edfa", leaves: white, specks: sky }
}

const horizon = 112.0

const trees = [
  Point(48, 170), Point(292, 140), Point(600, 150), Point(905, 138), Point(1156, 172),
  Point(44, 640), Point(1160, 636),
]

pub fn backdrop(marker: Marker, day: Day) {
  feast = feast_on(day)
  colors = tints(feast.season)
  marker.box(-9, -9, width + 9.0, height + 9.0, paper, width: 0)
  scribble(marker, width, 0, horizon - 6.0, colors.sky)
  scribble(
    marker,
    width,
    horizon + 8.0,
    height,
    if feast == :first_frost { "#cfe3cf" } else { colors.ground },
  )
  marker.curve(
    List.filled_by(13, at => (F64(at) * 100.0, horizon - 12.0 + scatter(at, 3) * 20.0)),
    width: 4.5,
  )
  for tuft in 0..110 {
    spot = Point(scatter(tuft, 4) * width, horizon + 30.0 + scatter(tuft, 5) * (height - horizon))
    marker.at(spot, () => undergrowth(marker, day, tuft))
  }

  cobbles(marker, if feast.season == :winter { "#f3f1f2" } else { "#fbe6b8" })
  for spot in trees { marker.at(spot, () => tree(marker, feast.season)) }
  if feast is :wedding | :lanterns | :harvest { bunting(marker) }
  if feast == :wedding {
    marker.at(Point(570, 748), () => scarecrow(marker, true))
    marker.at(Point(632, 748), () => scarecrow(marker, false))
  }

  for who in Villager.all {
    marker.at(plan.house(who), () => house(marker, who, feast.season == :winter))
  }
}

// Colors a band the way a child would, in long strokes that overlap and leave gaps.
pub fn scribble(marker: Marker, right: F64, top: F64, bottom: F64, ink: Str) {
  marker.faintly(0.5, () => {
    for row in 0..=((bottom - top) / 12.0).to_int_clamped(0, 100) {
      var left = -20.0 - scatter(row, 6) * 200.0, stroke = 0
      while left < right {
        y = top + F64(row) * 12.0 + scatter(row, stroke) * 4.0
        marker.line([(left, y + 2.0), (left + 290.0, y - 3.0)], ink: ink, width: 15)
        left += 290.0
        stroke += 1
      }
    }
  })
}

fn undergrowth(marker: Marker, day: Day, index: Int) {
  season = feast_on(day).season
  match season {
    :winter if is_hard_winter(day) =>
      marker.curve([(-34, 0), (-8, -26), (10, -8), (34, 0)], ink: "#86b4e0", width: 4)
    :winter => marker.curve([(-14, 0), (0, -9), (14, 0)], ink: sky, width: 3)
    :autumn if index % 2 == 0 =>
      marker.oval(0, 0, 6, 3.5, if index % 4 == 0 { red } else { orange }, width: 0)
    :spring | :summer if index % 3 == 0 =>
      flower(marker, if index % 2 == 0 { white } else { tints(season).specks })
    else => {
      ink = if feast_on(day).is_cold { white } else if season == :autumn { brown } else { green }
      marker.line([(-7, -8), (-3, 0), (0, -11), (3, 0), (8, -7)], ink: ink, width: 3)
    }
  }
}

fn flower(marker: Marker, ink: Str) {
  for petal in 0..5 {
    tip = Point(0, 0).stepped(F64(petal) * tau / 5.0, 5)
    marker.dot(tip.x, tip.y, 3.6, ink: ink)
  }

  marker.dot(0, 0, 3, ink: yellow)
}

fn cobbles(marker: Marker, fill: Str) {
  marker.oval(square.x, square.y, ring_width + 56.0, ring_height + 40.0, fill, width: 0)
  marker.ring(square.x, square.y, ring_width + 56.0, ring_height + 40.0, ink: tan, width: 6)
  marker.oval(square.x, square.y, ring_width - 70.0, ring_height - 42.0, paper, width: 0)
  for stone in 0..64 {
    spot = plan.on_ring(F64(stone) * tau / 64.0, reach: 0.87 + scatter(stone, 7) * 0.24)
    marker.faintly(0.55, () => marker.ring(spot.x, spot.y, 8, 4.5, ink: tan, width: 2.5))
  }
}

fn tree(marker: Marker, season: Season) {
  marker.polygon([(-9, 0), (-5, -48), (5, -48), (9, 0)], brown, width: 4)
  if season == :winter {
    marker.line([(-28, -84), (-20, -62), (0, -46), (2, -98)], width: 5)
    marker.line([(0, -46), (22, -64), (30, -86)], width: 5)
    marker.line([(-12, -90), (1, -72), (14, -88)], width: 4)
    return
  }

  puff(marker, Point(0, -72), 40, 36, tints(season).leaves)
  for fruit in 0..6 {
    spot = Point(0, -72).stepped(F64(fruit) * 2.4, 8.0 + F64(fruit) * 3.4)
    marker.dot(spot.x, spot.y, 4.5, ink: tints(season).specks)
  }
}

// A scalloped shape, for a treetop or a cloud.
pub fn puff(marker: Marker, middle: Point, across: F64, down: F64, fill: Str) {
  corners = List.filled_by(16, at => {
    (angle, bulge) = (F64(at) * tau / 16.0, if at % 2 == 0 { 1.18 } else { 0.82 })
    (middle.x + angle.cos() * across * bulge, middle.y + angle.sin() * down * bulge)
  })

  marker.blob(corners, fill, width: 4)
}

fn bunting(marker: Marker) {
  inks = [red, yellow, blue, pink, purple]
  for span in 0..3 {
    from = plan.house(Villager.all[span]).moved(30, -96)
    to = plan.house(Villager.all[span + 1]).moved(-30, -96)
    knots = List.filled_by(11, at => {
      part = F64(at) / 10.0
      from.toward(to, part).moved(0, 110.0 * part * (1.0 - part))
    })

    marker.curve(knots.map(knot => (knot.x, knot.y)), width: 2.5)
    for at, knot in knots {
      marker.at(knot, () => marker.polygon([(-8, 0), (8, 0), (0, 18)], inks[at % 5], width: 2.5))
    }
  }
}

fn scarecrow(marker: Marker, is_bride: Bool) {
  marker.line([(0, 0), (0, -60)], ink: brown, width: 6)
  marker.line([(-32, -48), (32, -48)], ink: brown, width: 6)
  marker.polygon(
    [(-18, -55), (18, -55), (15, -18), (5, -24), (-3, -17), (-15, -22)],
    if is_bride { white } else { blue },
  )
  marker.oval(0, -69, 15, 14, orange)
  for x in [-5.0, 5.0] { marker.dot(x, -71, 2.2) }
  marker.line([(-7, -64), (-2, -61), (2, -64), (7, -62)], width: 2)
  if is_bride {
    puff(marker, Point(0, -85), 16, 7, pink)
  } else {
    marker.box(-11, -98, 11, -81, gray)
  }
}
