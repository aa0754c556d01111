// Marks the button that's being followed, and the last few places that it has been.
import ./coinage
import ./inks { magenta, paper }
import ./marker { Marker }
import ../point { Point }
import ../rules/buttons { Button, ButtonId, Hop }
import ../stage/cast { Actor, whereabouts }
import ../stage/plan
import ../words/button_box { look_of }

const hops_drawn = 3

pub fn footprints(marker: Marker, trail: [Hop]) {
  journeys = trail.filter(hop => hop.from.owner() != hop.to.owner())
  for age, hop in journeys.last_items(hops_drawn).reversed() {
    (from, to) = (plan.doorstep(hop.from.owner()), plan.doorstep(hop.to.owner()))
    steps = (from.distance_to(to) / 16.0).to_int_clamped(1, 60)
    marker.faintly(1.0 - F64(age) * 0.35, () => {
      for step in 0..=steps {
        spot = plan.round_the_square(from, to, F64(step) / F64(steps))
        marker.dot(spot.x, spot.y + 6.0 + F64(age) * 8.0, 3.5, ink: magenta)
      }
    })
  }
}

// A magnifying glass, whose handle points at whoever has the button.
pub fn magnifier(marker: Marker, id: ButtonId, button: Button, actors: [Actor]) {
  feet = whereabouts(actors, button.place.owner())
  behind = -(actors.first_where(actor => actor.at == feet)?.facing else 1.0)
  marker.at(feet, facing: behind, () => {
    marker.line([(14, -34), (36, -58)], ink: magenta, width: 7)
    marker.dot(52, -76, 27, ink: magenta)
    marker.dot(52, -76, 22, ink: paper)
    marker.at(Point(52, -76), size: 1.3, () => coinage.button(marker, look_of(id)))
  })
}
