// Doodles of the three kinds of money. Each is about 24 units across, and centered on the origin.
import math { tau }
import ./inks { black, cream, magenta }
import ./marker { Marker }
import ../point { Point }
import ../rules/money { Good }
import ../words/button_box { Look }

pub fn emblem(marker: Marker, good: Good) {
  match good {
    :button => button(marker, Look { dye: :blue, shape: :circle, holes: 4 })
    :egg => egg(marker)
    :favor => bow(marker, magenta)
  }
}

pub fn button(marker: Marker, look: Look) {
  ink = look.dye.ink
  match look.shape {
    :circle => marker.oval(0, 0, 11, 11, ink, width: 2.5)
    :square => marker.box(-9.5, -9.5, 9.5, 9.5, ink, width: 2.5)
    :heart => marker.blob(
      [(0, -6), (0, -6), (6, -14), (16, -4), (0, 13), (0, 13), (-16, -4), (-6, -14)],
      ink,
      width: 2.5,
    )
    :star => {
      points = List.filled_by(
        12,
        at => Point(0, 0).stepped(F64(at) * tau / 12.0, if at % 2 == 0 { 16.0 } else { 7.5 }),
      )
      marker.blob(points.map(point => (point.x, point.y)), ink, width: 2.5)
    }
  }

  for hole in 0..look.holes {
    spot = Point(0, 0).stepped((F64(hole) / F64(look.holes) + 0.125) * tau, 4)
    marker.dot(spot.x, spot.y, 1.6)
  }
}

pub fn egg(marker: Marker, shell: Str = cream) {
  marker.blob([(-4, -13), (4, -13), (12, 5), (5, 12), (-5, 12), (-12, 5)], shell, width: 2.5)
}

// The knot that a favor is tied with.
pub fn bow(marker: Marker, wool: Str) {
  for (ink, width) in [(black[..], 6.0), (wool, 3.0)] {
    marker.curve(
      [(-8, 12), (0, 0), (12, -14), (16, 2), (0, 0), (-16, 2), (-12, -14), (0, 0), (8, 12)],
      ink: ink,
      width: width,
    )
  }
}
