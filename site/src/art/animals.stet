// The village's animals. Each is drawn about its feet, facing right.
import ./inks { black, blue, brown, orange, pink, red, white, yellow }
import ./marker { Marker }
import ../rules/homes { Plumage }

pub fn hen(marker: Marker, plumage: Plumage) {
  if plumage == :chick { return chick(marker) }
  for x in [-4.0, 4.0] { marker.line([(x, -8), (x, 0), (x + 4.0, 0)], width: 2.5) }
  marker.blob([(6, -34), (6, -45), (12, -39), (17, -45), (19, -33)], red, width: 2)
  marker.polygon([(18, -32), (27, -28), (18, -25)], yellow, width: 2)
  marker.blob(
    [(-26, -38), (-8, -22), (3, -22), (4, -38), (21, -38), (19, -8), (0, -4), (-19, -8)],
    if plumage == :lent { "#ffb62e" } else { white },
    width: 3,
  )
  marker.curve([(-9, -17), (-2, -8), (7, -17)], width: 2)
  marker.dot(13, -30, 1.8)
}

pub fn chick(marker: Marker) {
  for x in [-3.0, 3.0] { marker.line([(x, -5), (x, 0)], width: 2) }
  marker.polygon([(7, -16), (15, -13), (7, -10)], orange, width: 1.5)
  marker.oval(0, -12, 9, 9, yellow, width: 2.5)
  marker.dot(3, -14, 1.6)
}

pub fn fox(marker: Marker) {
  for x in [-16.0, 12.0] { marker.line([(x - 9.0, 0), (x, -16), (x + 9.0, 0)]) }
  marker.blob([(-18, -24), (-40, -48), (-66, -40), (-42, -16)], orange)
  marker.oval(0, -22, 26, 12, orange)
  marker.polygon(
    [(14, -30), (15, -54), (24, -43), (31, -54), (34, -40), (50, -30), (28, -22)],
    orange,
    width: 3,
  )
  marker.dot(31, -35, 2)
  marker.dot(50, -30, 3)
}

pub fn goat(marker: Marker) {
  for x in [-20.0, -11.0, 9.0, 18.0] { marker.line([(x, -22), (x, 0)]) }
  marker.line([(-25, -36), (-33, -46)])
  marker.oval(0, -30, 27, 15, white)
  marker.curve([(24, -58), (18, -76), (6, -68)], ink: brown, width: 5)
  marker.blob([(14, -62), (34, -62), (52, -42), (18, -36)], white)
  marker.dot(30, -52, 2)
  marker.line([(42, -42), (44, -22), (54, -20)], ink: red, width: 9)
}

pub fn magpie(marker: Marker, flap: F64) {
  marker.polygon([(-12, -2), (-44, 2), (-40, -10)], blue, width: 3)
  marker.oval(0, -4, 18, 9, white)
  marker.polygon([(-10, -8), (-8, -8.0 - flap * 30.0), (10, -8)], black)
  marker.polygon([(24, -14), (36, -9), (24, -6)], yellow, width: 2)
  marker.dot(18, -10, 9)
  marker.dot(20, -12, 2, ink: white)
}

pub fn snail(marker: Marker) {
  for x in [20.0, 30.0] {
    marker.line([(24, -16), (x, -32)], width: 2.5)
    marker.dot(x, -33, 3)
  }

  marker.blob([(-36, 2), (0, -12), (18, -10), (24, -26), (34, 2)], yellow, width: 3)
  marker.oval(-2, -20, 18, 17, pink)
  marker.curve([(-2, -20), (5, -24), (-4, -32), (-13, -20), (-2, -9), (12, -14)], width: 2.5)
}
