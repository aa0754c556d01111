// What everybody owns, where it can be seen: eggs, oats, hens, Pip's jar and the strings.
import math { pi }
import ./animals
import ./coinage
import ./houses { color_of, name_on_roof }
import ./inks { brown, tan, yellow }
import ./marker { Corner, Marker, scatter }
import ../point { Point }
import ../rules/buttons { ButtonId }
import ../rules/favors { Favor, Favors }
import ../rules/homes { Homes }
import ../rules/people { Villager }
import ../stage/cast { Actor, whereabouts }
import ../stage/plan
import ../words/button_box { look_of }

pub fn yard(marker: Marker, homes: Homes, who: Villager, clock: F64) {
  claim before basket(_, eggs) { eggs == homes.basket(who) }
  claim before jar(_, buttons) { buttons == homes.goods.buttons.ids_at(:pocket(who)) }
  claim sack_pile(sacks: homes.oats.count(who)) called

  marker.at(plan.oat_store(who), () => sack_pile(marker, homes.oats.count(who)))
  house = plan.house(who)
  marker.at(house.moved(plan.inward(house) * -88.0, -4), () => {
    if who == :pip {
      jar(marker, homes.goods.buttons.ids_at(:pocket(who)))
    } else {
      basket(marker, homes.basket(who))
    }
  })

  for perch, hen in homes.hens.filter(hen => hen.keeper == who) {
    wander = clock * 0.4 + F64(perch * 2 + Int(who))
    spot = plan.hen_run(who).moved(
      F64(perch % 3) * 40.0 + wander.sin() * 10.0,
      F64(perch / 3) * 14.0 + F64(perch % 2) * 8.0,
    )
    peck = max((wander * 7.0).sin() - 0.6, 0.0) * 1.6
    marker.at(
      spot,
      size: 0.85,
      turn: peck,
      facing: 1.0.copysign(wander.cos()),
      () => animals.hen(marker, hen.plumage),
    )
  }
}

// The name on somebody's roof, and the counts under their house.
pub fn labels(marker: Marker, homes: Homes, who: Villager) {
  claim name_on_roof(who: who) called and tally called
  claim before tally(_, buttons, eggs) {
    buttons == homes.pocket(who) and eggs == homes.basket(who)
  }

  house = plan.house(who)
  marker.at(house, () => name_on_roof(marker, who))
  marker.at(house.moved(0, 21), () => tally(marker, homes.pocket(who), homes.basket(who)))
}

fn tally(marker: Marker, buttons: Int, eggs: Int) {
  claim Marker.write(text: "{buttons}") called and Marker.write(text: "{eggs}") called

  marker.at(Point(-44, 0), size: 0.75, () => coinage.emblem(marker, :button))
  marker.write("{buttons}", -19, 0, 19, has_halo: true)
  marker.at(Point(14, 0), size: 0.75, () => coinage.egg(marker))
  marker.write("{eggs}", 37, 0, 19, has_halo: true)
}

pub fn basket(marker: Marker, eggs: Int) {
  claim coinage.egg.calls.size == max(eggs, 0)

  for egg in reverse 0..eggs {
    (row, column) = (F64(egg / 4), F64(egg % 4))
    spot = Point(column * 13.0 - 21.0 + F64(egg / 4 % 2) * 4.0, -23.0 - row * 12.0)
    marker.at(spot, size: 0.7, turn: scatter(egg, 8) - 0.5, () => coinage.egg(marker))
  }

  marker.polygon([(-29, -19), (29, -19), (21, 2), (-21, 2)], tan)
  marker.line(
    [(-20, -14), (-12, -3), (-4, -14), (4, -3), (12, -14), (18, -4)],
    ink: brown,
    width: 2.5,
  )
}

fn sack_pile(marker: Marker, sacks: Int) {
  claim sack.calls.size == max(sacks, 0)

  for at in reverse 0..sacks {
    (row, column) = (at / 3, [0.0, -1.0, 1.0][at % 3])
    marker.at(Point(column * 22.0 + F64(row % 2) * 7.0, F64(row) * -19.0), () => sack(marker))
  }
}

fn sack(marker: Marker) {
  marker.polygon([(-8, -35), (8, -35), (0, -22)], yellow, width: 2.5)
  marker.blob([(-4, -28), (4, -28), (15, -12), (13, 2), (-13, 2), (-15, -12)], yellow, width: 3)
  marker.line([(-5, -27), (5, -27)], ink: brown, width: 4)
  marker.line([(-4, -16), (0, -10), (0, -4), (0, -10), (4, -16)], ink: brown, width: 2.5)
}

// The jar holds thirty buttons, and any more heap up over its rim.
fn jar(marker: Marker, buttons: [ButtonId]) {
  marker.polygon([(-22, -66), (22, -66), (27, -54), (27, 2), (-27, 2), (-27, -54)], "#e2f6ff")
  for at, id in buttons {
    spot = Point(F64(at % 4) * 12.0 - 20.0 + scatter(at, 9) * 4.0, -7.0 - F64(at / 4) * 8.0)
    marker.at(spot, size: 0.55, () => coinage.button(marker, look_of(id)))
  }
}

// Slack strings lie round the edge of the square, each in its debtor's color.
pub fn slack_strings(marker: Marker, favors: [Favor], actors: [Actor]) {
  claim wool.calls.size == favors.size

  for at, favor in favors {
    (from, to) = ends_of(favor, actors)
    path = List.filled_by(15, step => slack_point(from, to, F64(step) / 14.0, at))
    wool(marker, path.map(point => (point.x, point.y)), favor.debtor)
    marker.at(path[2], size: 0.65, () => coinage.bow(marker, color_of(favor.debtor)))
  }
}

fn slack_point(from: Point, to: Point, part: F64, index: Int) -> Point {
  slack = (part * pi).sin()
  on_lane = plan.round_the_square(from, to, part)
  kink = (part * 19.0 + F64(index) * 2.0).sin() * 7.0
  on_lane.toward(plan.square, slack * (0.04 + F64(index % 6) * 0.035))
    .moved(0, slack * (kink + 30.0) - 30.0)
}

pub fn taut_strings(marker: Marker, favors: [Favor], actors: [Actor]) {
  claim wool.calls.size == favors.size

  for at, favor in favors {
    (from, to) = ends_of(favor, actors)
    wool(marker, [(from.x, from.y - 22.0), (to.x, to.y - 30.0 - F64(at) * 5.0)], favor.debtor)
  }
}

fn ends_of(favor: Favor, actors: [Actor]) -> (Point, Point) {
  (whereabouts(actors, favor.debtor), whereabouts(actors, favor.holder))
}

fn wool(marker: Marker, path: [Corner], debtor: Villager) {
  marker.curve(path, width: 5.5)
  marker.curve(path, ink: color_of(debtor), width: 3.2)
}

test "a string starts and ends at somebody's waist" (debtor: Villager, holder: Villager) {
  (from, to) = (plan.doorstep(debtor), plan.doorstep(holder))
  expect slack_point(from, to, 0.0, 3).distance_to(from.moved(0, -30)) < 0.001
  expect slack_point(from, to, 1.0, 3).distance_to(to.moved(0, -30)) < 0.001
}

test "a string runs from its debtor to its holder, or to the door of one who's in bed" {
  var favors = Favors()
  favors.pay(:bram, :wren)
  bram = Actor { who: :bram, at: Point(500, 300) }
  expect ends_of(favors.strings[0], [bram]) == (bram.at, plan.door(:wren))
}
