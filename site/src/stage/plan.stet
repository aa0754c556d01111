// Where everything stands. The houses make a ring round the square.
import math { pi, tau }
import ../point { Point, mix }
import ../rules/people { Villager }

pub const width = 1200.0
pub const height = 760.0
pub const square = Point(600, 468)
pub const ring_width = 350.0
pub const ring_height = 218.0

// The middle of the foot of each house's front wall.
pub table house(who: Villager) -> Point {
  :hattie => Point(190, 250)
  :bram   => Point(420, 178)
  :odile  => Point(780, 178)
  :mungo  => Point(1010, 250)
  :wren   => Point(1074, 480)
  :gran   => Point(985, 708)
  :alder  => Point(215, 708)
  :pip    => Point(128, 480)
}

pub fn door(who: Villager) -> Point { house(who).moved(22, 4) }

pub table doorstep(who: Villager) -> Point {
  :hattie => Point(295, 322)
  :bram   => Point(503, 272)
  :odile  => Point(697, 272)
  :mungo  => Point(905, 322)
  :wren   => Point(985, 560)
  :gran   => Point(865, 700)
  :alder  => Point(335, 700)
  :pip    => Point(222, 545)
}

// The left end of the patch where each villager's hens scratch.
pub table hen_run(who: Villager) -> Point {
  :hattie => Point(60, 318)
  :bram   => Point(505, 178)
  :odile  => Point(812, 248)
  :mungo  => Point(1060, 322)
  :wren   => Point(1062, 552)
  :gran   => Point(1078, 742)
  :alder  => Point(36, 738)
  :pip    => Point(60, 560)
}

// The middle of the foot of each villager's pile of sacks.
pub table oat_store(who: Villager) -> Point {
  :hattie => Point(272, 212)
  :bram   => Point(506, 140)
  :odile  => Point(696, 160)
  :mungo  => Point(928, 212)
  :wren   => Point(1156, 428)
  :gran   => Point(1076, 648)
  :alder  => Point(124, 648)
  :pip    => Point(212, 452)
}

// 1 where the square is to the right, and -1 where it's to the left.
pub fn inward(point: Point) -> F64 {
  if point.x < square.x { 1.0 } else { -1.0 }
}

// A reach of 1 is on the lane that runs round the square.
pub fn on_ring(angle: F64, reach: F64 = 1.0) -> Point {
  square.moved(angle.cos() * ring_width * reach, angle.sin() * ring_height * reach)
}

pub fn bearing(point: Point) -> F64 {
  ((point.y - square.y) / ring_height).atan2((point.x - square.x) / ring_width)
}

pub fn reach_of(point: Point) -> F64 {
  ((point.y - square.y) / ring_height).hypot((point.x - square.x) / ring_width)
}

// Part of the way from one point to another, going the short way round the square.
pub fn round_the_square(from: Point, to: Point, part: F64) -> Point {
  turn = (bearing(to) - bearing(from) + pi).floor_mod(tau) - pi
  on_ring(bearing(from) + turn * part, reach: mix(reach_of(from), reach_of(to), part))
}

test "a walk ends at its door, and never crosses the triangle" (from: Villager, to: Villager) {
  expect round_the_square(doorstep(from), doorstep(to), 1.0).distance_to(doorstep(to)) < 0.001
  expect round_the_square(doorstep(from), doorstep(to), 0.5).distance_to(square) > 200.0
}
