// Who is drawn at a point of the village, or near it.
import browser
import ./folk
import ./frame
import ./marker { Marker }
import ../point { Point }
import ../rules/people { Villager }
import ../stage/cast
import ../stage/show { Show }

// A point this close to somebody's ink is on them, which takes in the gap between their legs.
const reach = 8
const scrap_side = 2 * reach + 1

// A near miss is less than this far from somebody's middle, which is this high above their feet.
const widest_miss = 50.0
const middle_height = 45.0

// People lean, bounce, lie down and wear all sorts of hats, so each is drawn again on a scrap of
// paper, and found by their ink. Of two whose ink is just as close, as where they overlap, it's the
// one in front.
pub fn person_at(show: Show, spot: Point) -> Villager? {
  marker = try scrap()
  var found: Villager? = none, closest = F64(reach)
  for actor in cast.actors(show) {
    marker.pen.clear_rect(0, 0, scrap_side, scrap_side)
    marker.at(
      Point(F64(reach) - spot.x, F64(reach) - spot.y),
      () => folk.person(marker, actor, frame.outfit(show.village, actor.who), show.clock),
    )
    if distance_to_ink(marker) is some(distance) and distance <= closest {
      found = actor.who
      closest = distance
    }
  }

  found
}

// Of two who are both near enough, it's the one in front.
pub fn person_near(show: Show, spot: Point) -> Villager? {
  cast.actors(show)
    .last_where(actor => actor.at.moved(0, -middle_height).distance_to(spot) < widest_miss)?.who
}

fn scrap() -> Marker? {
  canvas = document.create_element("canvas")
  canvas.width = scrap_side
  canvas.height = scrap_side

  // This keeps it off the GPU, which is slow to read from.
  _ = canvas.get_context("2d", will_read_frequently: true)
  Marker.for_canvas(canvas)
}

// From the middle of the scrap. A pixel's fourth byte is its opacity.
fn distance_to_ink(marker: Marker) -> F64? {
  pixels = marker.pen.get_image_data(0, 0, scrap_side, scrap_side).data.list()
  var distances = List<F64>()
  for at in 0..scrap_side * scrap_side {
    if pixels[at * 4 + 3] < 128 { continue }
    distances.push(F64(at % scrap_side - reach).hypot(F64(at / scrap_side - reach)))
  }

  distances.min()
}
