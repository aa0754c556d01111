// The sky, what falls from it, and the dark.
import browser
import math { tau }
import ./houses
import ./inks { orange, red, white, yellow }
import ./marker { Marker, scatter }
import ./scenery { puff }
import ../point { Point, ease }
import ../rules/calendar { is_hard_winter }
import ../rules/people { Villager }
import ../stage/cast { Actor }
import ../stage/plan { height, width }
import ../stage/show { Show }
import ../stage/sight { whole_village }

const high_in_the_sky = Point(165, 54)
const moonrise = 0.25

// From 0 in broad daylight to 1 at night. Lantern Night is dim all day.
pub fn darkness(show: Show) -> F64 {
  by_day = if show.village.feast() == :lanterns { 0.3 } else { 0.0 }
  dusk = ease(show.progress() * 2.5)
  max(by_day, match show.village.scene {
    :dawn(_, _, _) if show.village.homes.day > 0 => 1.0 - dusk
    :supper(_) => dusk
    :party if by_day > 0.0 => min(dusk, ease((1.0 - show.progress()) * 6.0))
    :yank(_) | :winter_ends => 1.0
    else => 0.0
  })
}

pub fn sky(marker: Marker, show: Show) {
  size = if show.village.feast() == :heat_wave { 1.35 } else { 0.95 }
  if darkness(show) < moonrise {
    marker.at(high_in_the_sky, size: size, () => sun(marker, show.clock))
  }

  for cloud in 0..3 {
    x = (F64(cloud) * 430.0 + 400.0 + show.clock * 6.0).floor_mod(width + 160.0) - 80.0
    marker.at(Point(x, 24), () => puff(marker, Point(0, 0), 44, 14, white))
  }
}

pub fn sun(marker: Marker, clock: F64) {
  for ray in 0..10 {
    marker.at(Point(0, 0), turn: F64(ray) * tau / 10.0 + clock * 0.15, () => {
      marker.line([(31, 0), (43, 0)], ink: orange, width: 5.5)
    })
  }

  marker.oval(0, 0, 24, 24, yellow, width: 4)
  for x in [-8.0, 8.0] { marker.dot(x, -4, 2.6) }
  marker.curve([(-9, 6), (0, 15), (9, 6)], width: 3)
}

fn moon(marker: Marker) {
  marker.blob(
    [(12, -28), (12, -28), (-24, -24), (-28, 22), (18, 24), (18, 24), (-8, 10), (-6, -14)],
    yellow,
  )
}

pub fn night(marker: Marker, show: Show) {
  if darkness(show) == 0.0 { return }
  marker.pen.global_composite_operation = :multiply
  marker.faintly(
    darkness(show),
    () => marker.box(-9, -9, width + 9.0, height + 9.0, "#8590ea", width: 0),
  )
  marker.pen.global_composite_operation = :source_over
  if darkness(show) >= moonrise { marker.at(high_in_the_sky, () => moon(marker)) }
  marker.faintly(darkness(show) * 2.0, () => {
    for who in Villager.all {
      marker.at(plan.house(who), () => houses.window_pane(marker, yellow))
    }
  })
}

pub fn lantern(marker: Marker, bearer: Actor) {
  marker.at(bearer.at.moved(bearer.facing * 38.0, -84), () => {
    marker.faintly(0.35, () => marker.dot(0, 0, 34, ink: yellow))
    marker.oval(0, 0, 12, 15, yellow)
    marker.ring(0, 0, 4, 14, ink: orange, width: 2)
  })
}

pub fn falling_things(marker: Marker, show: Show) {
  village = show.village
  (count, wind) = match village.feast() {
    :wedding if village.scene == :party => (80, 10.0)
    :harvest => (14, 40.0)
    :deep_snow | :lanterns if is_hard_winter(village.homes.day) => (220, 190.0)
    :deep_snow | :lanterns => (70, 14.0)
    else => return
  }

  for flake in 0..count {
    x = scatter(flake, 10) * width + show.clock * wind + (show.clock + F64(flake)).sin() * 14.0
    y = scatter(flake, 11) * height + show.clock * (40.0 + scatter(flake, 12) * 50.0)
    marker.at(Point(x.floor_mod(width), y.floor_mod(height)), () => {
      if village.feast().is_cold { marker.dot(0, 0, 5, ink: "#9dbfe6") }
      marker.dot(
        0,
        0,
        3.8,
        ink: if village.feast().is_cold { white } else { [red, orange, yellow][flake % 3] },
      )
    })
  }
}

test "the first screen is in daylight, and harvest yanks are in the dark" {
  var show = Show(1)
  expect darkness(show) == 0.0
  while show.village.scene is not :yank(_) { show.advance(10.0, whole_village) }
  expect darkness(show) == 1.0
}
