// The pictures in a comic strip.
import browser
import ./bubbles { speech }
import ./coinage { emblem }
import ./folk { Outfit, person }
import ./houses { house, name_on_roof }
import ./inks { paper, red }
import ./marker { Marker }
import ./props
import ./scenery { scribble, tints }
import ./square
import ../point { Point }
import ../rules/calendar { Day, feast_on }
import ../rules/deals { Deal }
import ../rules/money { Lot, Pair, Price }
import ../rules/people { Villager }
import ../stage/cast { Actor, Mood, reaction }
import ../stage/jaws
import ../words/banter { Banter }
import ../words/gossip
import ../words/strip { Drawing }

// A panel is square, and this many units across.
const side = 300.0
const ground = 282.0

pub fn paint(marker: Marker, drawing: Drawing, day: Day) {
  claim before jaws.tips(gape) { drawing == :gap(gape) }
  claim before square.placard(_, pair, price, is_fresh, _) {
    drawing is :rate(moved, was, now)
      and pair == moved
      and if is_fresh { price == now } else { price == was }
  }

  claim before passing(_, lot, direction) {
    drawing is :haggle(deal, _) and lot == if direction > 0.0 { deal.given() } else { deal.got() }
  }

  claim before person(_, actor, _, _) { is_in_the_story(actor.who, actor.facing, drawing) }
  claim before props.draw(_, happening, _) { drawing == :incident(happening) }

  marker.at(Point(0, 0), size: F64(marker.pen.canvas.width) / side, () => {
    marker.box(-9, -9, side + 9.0, side + 9.0, paper, width: 0)
    draw(marker, drawing, if drawing is :incident(happening) { happening.day } else { day })
  })
}

// In a haggle, the visitor stands on the left and faces right.
spec fn is_in_the_story(who: Villager, facing: F64, drawing: Drawing) -> Bool {
  match drawing {
    :incident(happening) | :wish(happening) => who == happening.who
    :haggle(deal, _) => who == if facing > 0.0 { deal.visitor } else { deal.host }
    :gap(_) => who == :pip
    :custom | :rate(_, _, _) => true
  }
}

fn draw(marker: Marker, drawing: Drawing, day: Day) {
  claim if drawing is :incident(told) { props.draw(happening: told) called }

  colors = tints(feast_on(day).season)
  scribble(marker, side, 0, 210, colors.sky)
  scribble(marker, side, 232, side, colors.ground)
  outfit = Outfit { has_scarf: feast_on(day).is_cold }
  match drawing {
    :custom => {
      close_up(marker, Actor { who: :gran, at: Point(150, ground) }, outfit)
      speech(marker, "It's what my own gran paid.", Point(150, 115), side)
    }
    :incident(happening) => {
      feet = Point(80, ground)
      close_up(
        marker,
        Actor { who: happening.who, at: feet, mood: reaction(happening.incident) },
        outfit,
      )
      marker.at(feet, size: 1.5, () => props.draw(marker, happening, 0.1))
      speech(marker, gossip.lines(happening.incident).0, Point(90, 96), side)
    }
    :wish(happening) => {
      marker.at(Point(62, 240), size: 0.85, () => {
        house(marker, happening.who, feast_on(day).season == :winter)
        name_on_roof(marker, happening.who)
      })

      close_up(marker, Actor { who: happening.who, at: Point(185, ground), gait: :walking }, outfit)
      speech(marker, gossip.lines(happening.incident).1, Point(190, 106), side, widest: 230)
    }
    :haggle(deal, chalked) => haggle(marker, deal, chalked, outfit)
    :gap(gape) => {
      marker.at(Point(-160, -74), size: 0.6, () => square.bare_triangle(marker, gape))
      close_up(marker, Actor { who: :pip, at: Point(62, ground), mood: :sly }, outfit)
      speech(marker, "That doesn't add up!", Point(66, 110), side)
    }
    :rate(pair, before, after) => change(marker, pair, before, after)
  }
}

fn close_up(marker: Marker, actor: Actor, outfit: Outfit, size: F64 = 1.5) {
  marker.at(
    actor.at,
    size: size,
    () => person(marker, Actor { ..actor, at: Point(0, 0) }, outfit, 0.1),
  )
}

fn haggle(marker: Marker, deal: Deal, chalked: Price?, outfit: Outfit) {
  mood: Mood = if deal.reason is :need(_) { :worried } else { :calm }
  close_up(marker, Actor { who: deal.visitor, at: Point(50, ground), mood }, outfit, size: 1.2)
  close_up(
    marker,
    Actor { who: deal.host, at: Point(250, ground), facing: -1, mood: :sly },
    outfit,
    size: 1.2,
  )
  marker.at(Point(150, 186), () => passing(marker, deal.given(), 1.0))
  marker.at(Point(150, 246), () => passing(marker, deal.got(), -1.0))
  Banter { offer, answer } = banter.over(deal, chalked)
  speech(marker, offer, Point(36, 82), side)
  speech(marker, answer, Point(240, 150), side, widest: 135)
}

fn passing(marker: Marker, lot: Lot, direction: F64) {
  marker.write("{lot.count}", -20, 0, 32, has_halo: true)
  marker.at(Point(20, 0), size: 1.3, () => emblem(marker, lot.good))
  marker.at(Point(0, 27), facing: direction, () => arrow(marker, 40))
}

fn arrow(marker: Marker, reach: F64) {
  marker.line([(-reach, 0), (reach, 0)], ink: red, width: 5)
  marker.line([(reach - 11.0, -8), (reach, 0), (reach - 11.0, 8)], ink: red, width: 5)
}

fn change(marker: Marker, pair: Pair, before: Price?, after: Price) {
  marker.at(Point(130, 62), size: 1.15, turn: -0.08, () => {
    square.placard(marker, pair, before, false)
    marker.line([(-62, 4), (58, -22)], ink: red, width: 3)
  })

  marker.at(Point(145, 135), turn: 1.4, () => arrow(marker, 20))
  marker.at(
    Point(152, 224),
    size: 1.65,
    turn: 0.04,
    () => square.placard(marker, pair, after, true),
  )
}
