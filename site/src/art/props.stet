// A doodle for each incident. It's drawn about the feet of the one it happened to, who faces right.
import ./animals
import ./coinage
import ./inks {
  blue, brown, cream, gray, green, lime, magenta, orange, pink, red, sky, tan, teal, white, yellow,
}
import ./marker { Marker, scatter }
import ./scenery { puff }
import ./weather
import ./yards
import ../point { Point }
import ../rules/happenings { Happening }

pub fn draw(marker: Marker, happening: Happening, clock: F64) {
  (count, wiggle) = (happening.count, (clock * 8.0).sin())
  marker.at(Point(76, 0), () => match happening.incident {
    :spoiled | :turning => stink(marker, count, wiggle)
    :hatched => hatchling(marker, wiggle)
    :fox => {
      animals.fox(marker)
      marker.at(Point(-4, -28), turn: wiggle * 0.2, () => animals.hen(marker, :grown))
    }
    :tripped => for egg in 0..count {
      marker.at(Point(F64(egg) * 24.0 - 28.0, F64(egg % 2) * -16.0), () => splat(marker))
    }
    :cake => cake(marker)
    :sniffles => mug(marker, wiggle)
    :bare_cupboard => cupboard(marker, wiggle)
    :glut =>
      marker.at(Point(0, 0), size: 1.4, turn: wiggle * 0.05, () => yards.basket(marker, count))
    :heat => {
      yards.basket(marker, count)
      marker.at(Point(36, -92), size: 0.7, () => weather.sun(marker, clock))
    }
    :lent_hen => {
      marker.at(Point(0, -24.0 - wiggle.abs() * 5.0), size: 1.3, () => animals.hen(marker, :lent))
      yards.basket(marker, count)
    }
    :frost | :thaw => {
      needle(marker, wiggle)
      loose_buttons(marker, count)
    }
    :magpie => {
      marker.at(Point(10, -78), size: 1.2, () => animals.magpie(marker, wiggle))
      marker.at(Point(10, -26), () => loose_buttons(marker, count))
    }
    :wager => {
      animals.snail(marker)
      marker.at(Point(0, -42), () => loose_buttons(marker, count))
    }
    :gift => {
      marker.at(Point(0, -54), () => loose_buttons(marker, count))
      marker.polygon([(-18, -58), (14, -58), (12, -24), (34, -14), (26, 0), (-16, -4)], red)
    }
    :snipped | :shivering => {
      marker.at(Point(-8, -62), () => scissors(marker, wiggle))
      loose_buttons(marker, count)
    }
    :leak => rain(marker, clock)
    :goat => marker.at(Point(14, 0), facing: -1, () => animals.goat(marker))
    :ripe => wheat(marker, wiggle)
    :snowed_in => snowdrift(marker)
    :tangled => for coil in 0..count + 2 {
      marker.ring(
        -76.0 + wiggle * 2.0,
        -14.0 - scatter(coil, 1) * 46.0,
        32,
        9,
        ink: [magenta, teal, orange][coil % 3],
        width: 4,
      )
    }
    :idle => yo_yo(marker, wiggle)
  })
}

fn stink(marker: Marker, eggs: Int, wiggle: F64) {
  for egg in reverse 0..eggs {
    marker.at(
      Point(F64(egg % 4) * 19.0 - 22.0, -11.0 - F64(egg / 4) * 16.0),
      () => coinage.egg(marker, shell: lime),
    )
  }

  fumes(marker, green, wiggle)
}

fn fumes(marker: Marker, ink: Str, wiggle: F64) {
  sway = 9.0 + wiggle * 4.0
  for x in [-18.0, 0.0, 18.0] {
    marker.curve([(x, -48), (x + sway, -60), (x - sway, -74), (x, -88)], ink: ink, width: 4.5)
  }
}

fn hatchling(marker: Marker, wiggle: F64) {
  marker.at(Point(0, -12.0 - wiggle.abs() * 8.0), size: 2, facing: -1, () => animals.chick(marker))
  marker.polygon(
    [(-24, -30), (-13, -19), (-3, -29), (9, -18), (24, -30), (17, -4), (0, 2), (-17, -4)],
    cream,
  )
}

fn splat(marker: Marker) {
  puff(marker, Point(0, -4), 18, 10, white)
  marker.oval(0, -5, 6, 4.5, yellow, width: 2)
}

fn cake(marker: Marker) {
  for tier in 0..5 {
    (half, top) = (36.0 - F64(tier) * 6.5, -17.0 * F64(tier + 1))
    marker.box(-half, top, half, top + 17.0, if tier % 2 == 0 { pink } else { white })
  }

  marker.dot(0, -91, 6, ink: red)
}

fn mug(marker: Marker, wiggle: F64) {
  marker.ring(24, -22, 12, 11, width: 5)
  marker.box(-22, -42, 22, 0, teal)
  fumes(marker, gray, wiggle)
}

// Its door hangs open, and there's nothing inside but a spider.
fn cupboard(marker: Marker, wiggle: F64) {
  for x in [-22.0, 22.0] { marker.line([(x, -10), (x, 0)], width: 6) }
  marker.box(-30, -92, 30, -8, brown)
  marker.box(-23, -85, 23, -15, cream, width: 2.5)
  for y in [-54.0, -34.0] { marker.line([(-23, y), (23, y)], ink: brown, width: 4) }
  marker.polygon([(30, -92), (54, -99), (54, -2), (30, -8)], tan)
  marker.dot(47, -50, 2.5)
  marker.line([(4, -85), (4, -69)], width: 1.5)
  marker.at(Point(4, -68.0 + wiggle * 2.0), () => {
    for y in [-4.0, 0.0, 4.0] { marker.line([(-8, y), (8, -y)], width: 1.5) }
    marker.dot(0, 0, 4)
  })
}

fn needle(marker: Marker, wiggle: F64) {
  marker.curve([(22, -86), (54, -80), (20.0 + wiggle * 8.0, -56), (48, -40)], ink: red)
  marker.polygon([(-26, -48), (18, -90), (26, -84)], gray, width: 3)
}

fn loose_buttons(marker: Marker, count: Int) {
  for at in 0..count {
    spot = Point(F64(at % 4) * 17.0 - 28.0 + scatter(at, 2) * 6.0, -9.0 - F64(at / 4) * 14.0)
    marker.at(spot, size: 0.8, () => coinage.emblem(marker, :button))
  }
}

fn scissors(marker: Marker, wiggle: F64) {
  for side in [-1.0, 1.0] {
    marker.at(Point(0, 0), turn: side * (0.38 + wiggle * 0.14), () => {
      marker.polygon([(-44, 0), (0, -5), (16, 0), (0, 5)], gray, width: 3)
      marker.ring(28, 0, 11, 8, ink: red, width: 5.5)
    })
  }
}

fn rain(marker: Marker, clock: F64) {
  for drop in 0..4 {
    (x, y) =
      (F64(drop) * 11.0 - 16.0, -74.0 + (clock * 1.5 + scatter(drop, 3)).floor_mod(1.0) * 40.0)
    marker.line([(x, y), (x, y + 9.0)], ink: blue, width: 4)
  }

  puff(marker, Point(0, -90), 36, 17, gray)
  marker.polygon([(-22, -28), (22, -28), (16, 0), (-16, 0)], sky)
}

fn wheat(marker: Marker, wiggle: F64) {
  for stalk in 0..7 {
    marker.at(
      Point(F64(stalk) * 7.0 - 18.0, 0),
      turn: F64(stalk - 3) * 0.13 + wiggle * 0.03,
      () => {
        marker.line([(0, 0), (0, -56)], ink: brown)
        marker.oval(0, -68, 6, 16, yellow, width: 2.5)
      },
    )
  }
}

fn yo_yo(marker: Marker, wiggle: F64) {
  reach = -4.0 + wiggle * 22.0
  marker.line([(-50, -28), (reach, -16)], width: 2.5)
  marker.oval(reach, -16, 13, 13, red)
  marker.dot(reach, -16, 4, ink: yellow)
}

fn snowdrift(marker: Marker) {
  marker.line([(8, -40), (26, -84)], ink: brown, width: 7)
  marker.blob([(-62, 4), (-30, -30), (0, -72), (34, -30), (66, 4)], white)
  for x in [-12.0, 8.0] { marker.oval(x, -8, 9, 8, tan) }
}
