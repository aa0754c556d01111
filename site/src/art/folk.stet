// The villagers. Each is drawn about their feet, facing right, and stands about 100 units tall.
import ./houses { color_of }
import ./inks { black, blue, brown, orange, peach, pink, red, sky, white, yellow }
import ./marker { Marker }
import ../point { Point }
import ../rules/buttons { ButtonId }
import ../rules/people { Villager }
import ../stage/cast { Actor, Mood }
import ../stage/plan
import ../words/button_box { look_of }

// `winnings` is everything that Pip has ever made, which shows in what she wears.
pub data Outfit { coat_buttons: List<ButtonId> = [], has_scarf: Bool = false, winnings: Int = 0 }

const winnings_for_sunglasses = 20
const winnings_for_crown = 45

pub fn person(marker: Marker, actor: Actor, outfit: Outfit, clock: F64) {
  beat = clock * 13.0 + F64(Int(actor.who)) * 1.7
  (stride, bounce, lean) = match actor.gait {
    :standing => (0.0, 0.0, (beat / 9.0).sin() * 0.03)
    :walking => (beat.sin() * 12.0, beat.cos().abs() * 5.0, 0.14)
    :dancing => (beat.sin() * 10.0, (beat / 2.0).sin().abs() * 12.0, (beat / 2.0).cos() * 0.2)
    :hauling => (-8.0, 0.0, (beat / 2.0).sin() * 0.12 - 0.3)
    :dragged => (beat.sin() * 8.0, 22.0, -1.35)
  }

  size = if actor.who == :pip { 0.8 } else { 1.0 }
  marker.at(actor.at.moved(0, -bounce), size: size, turn: lean, facing: actor.facing, () => {
    marker.line([(-7, -18), (-7.0 + stride, 0), (stride, 0)], width: 4.5)
    marker.line([(7, -18), (7.0 - stride, 0), (14.0 - stride, 0)], width: 4.5)
    arms(marker, actor)
    coat(marker, actor, outfit)
    marker.at(Point(0, -72), () => head(marker, actor, outfit))
  })
}

// The hungry hold one out in front of them, and leave it on the step when they go to bed.
pub fn empty_bowl(marker: Marker, who: Villager, actors: [Actor]) {
  spot = match actors.first_where(actor => actor.who == who) {
    some(actor) => actor.at.moved(actor.facing * 36.0, -30)
    none => plan.door(who)
  }

  marker.at(spot, () => {
    marker.polygon([(-24, -19), (24, -19), (19, -6), (9, 0), (-9, 0), (-19, -6)], blue)
    marker.oval(0, -20, 24, 9, sky)
    marker.curve([(-13, -13), (0, -24), (13, -13)], ink: blue, width: 2.5)
  })
}

fn arms(marker: Marker, actor: Actor) {
  (elbow, hand) = match actor.mood {
    :glad | :shocked => ((26.0, -52.0), (31.0, -66.0))
    :worried => ((28.0, -46.0), (21.0, -60.0))
    :sly => ((29.0, -40.0), (19.0, -30.0))
    :hungry => ((27.0, -40.0), (22.0, -34.0))
    :calm => ((22.0, -38.0), (26.0, -27.0))
  }

  for side in [-1.0, 1.0] {
    marker.line(
      [(side * 11.0, -48), (side * elbow.0, elbow.1), (side * hand.0, hand.1)],
      width: 4.5,
    )
  }
}

fn coat(marker: Marker, actor: Actor, outfit: Outfit) {
  is_nightshirt = actor.gait == :dragged
  marker.polygon(
    [(-12, -57), (12, -57), (21, -16), (-21, -16)],
    if is_nightshirt { white } else { color_of(actor.who) },
    width: 4,
  )
  if is_nightshirt { return }
  for at, id in outfit.coat_buttons {
    (x, y) = (if at % 2 == 0 { -4.0 } else { 6.0 }, -23.0 - F64(at / 2) * 6.5)
    marker.dot(x, y, 4)
    marker.dot(x, y, 2.7, ink: look_of(id).dye.ink)
  }

  if outfit.has_scarf {
    marker.line([(12, -55), (-12, -55), (-27, -42)], ink: yellow, width: 7)
  }
}

table skin(who: Villager) -> Str {
  :odile or :alder => "#c98f5e"
  :wren or :bram   => "#f0b884"
  else             => peach
}

fn head(marker: Marker, actor: Actor, outfit: Outfit) {
  hair(marker, actor.who)
  marker.oval(0, 0, 18, 17, skin(actor.who), width: 3.5)
  face(marker, actor.mood)
  if actor.gait == :dragged {
    marker.polygon([(-17, -9), (17, -11), (-6, -44)], white)
    marker.oval(-7, -46, 5, 5, color_of(actor.who))
    return
  }

  headgear(marker, actor.who)
  if outfit.winnings >= winnings_for_sunglasses {
    marker.line([(-16, -5), (17, -5)], width: 3)
    for x in [-4.0, 10.0] { marker.dot(x, -2, 6) }
  }

  if outfit.winnings >= winnings_for_crown {
    marker.polygon(
      [(-12, -16), (-15, -35), (-6, -26), (0, -38), (6, -26), (15, -35), (12, -16)],
      yellow,
      width: 3,
    )
  }
}

fn face(marker: Marker, mood: Mood) {
  for x in [-3.0, 9.0] {
    marker.dot(x, -2, if mood == :shocked { 3.0 } else { 2.2 })
    if mood == :sly { marker.line([(x - 4.0, -5), (x + 3.0, -4)], width: 2.5) }
    if mood == :hungry { marker.line([(x, 3), (x, 7)], ink: blue, width: 3) }
  }

  match mood {
    :calm => marker.curve([(-2, 7), (3, 11), (8, 7)], width: 2.5)
    :glad => marker.blob([(-5, 4), (11, 4), (7, 13), (-1, 13)], red, width: 2)
    :worried | :hungry => marker.curve([(-2, 10), (3, 5), (8, 10)], width: 2.5)
    :shocked => marker.dot(3, 9, 4.5)
    :sly => marker.curve([(-2, 9), (6, 11), (11, 5)], width: 2.5)
  }
}

// What shows from behind the head.
fn hair(marker: Marker, who: Villager) {
  match who {
    :odile => marker.oval(-1, -8, 24, 21, black)
    :wren => marker.blob([(-20, -22), (20, -22), (27, 22), (-29, 22)], brown, width: 3)
    :gran => marker.oval(-3, -23, 9, 8, white)
    :pip => for side in [-1.0, 1.0] {
      marker.blob([(side * 12.0, -8), (side * 32.0, -26), (side * 42.0, -4)], orange, width: 3)
    }
    else => {}
  }
}

fn headgear(marker: Marker, who: Villager) {
  match who {
    :hattie => marker.polygon([(-27, 4), (-16, -15), (0, -23), (18, -10), (-8, -9)], red, width: 3)
    :bram => marker.blob(
      [(-15, -10), (-12, -22), (-26, -36), (0, -46), (26, -36), (12, -22), (15, -10)],
      white,
    )
    :odile => marker.oval(-14, -18, 6, 6, pink, width: 2)
    :mungo => marker.polygon(
      [(-30, -9), (-13, -15), (-9, -28), (9, -28), (13, -15), (30, -9)],
      yellow,
      width: 3,
    )
    :wren => marker.blob([(-24, -8), (-14, -27), (24, -21), (17, -10)], red, width: 3)
    :gran => {
      marker.blob([(-21, -3), (-12, -21), (12, -21), (20, -7), (0, -13)], white, width: 2.5)
      for x in [-3.5, 9.5] { marker.ring(x, -2, 6, 6, width: 2) }
    }
    :alder => {
      marker.box(-12, -40, 12, -14, black)
      marker.line([(-11, -19), (11, -19)], ink: red, width: 4)
      marker.line([(-21, -13), (21, -13)], width: 5)
    }
    :pip => marker.blob([(-21, -3), (-12, -22), (12, -22), (21, -5), (2, -13)], orange, width: 2.5)
  }
}
