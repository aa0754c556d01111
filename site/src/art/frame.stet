// One frame of the village: everything that moves, from the back to the front.
import ./marker { Marker }
import ./square
import ../stage/show { Show }

pub fn draw(steady: Marker, show: Show) {
  marker = Marker { ..steady, tremor: (show.clock * 4.0).floor().floor_mod(3.0) }
  village = show.village
  just_swapped = if village.scene is :swap(number) {
    village.board.swaps[number].deal.pair
  } else {
    none
  }

  square.triangle(marker, village.board, just_swapped, show.clock)
}
