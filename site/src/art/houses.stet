// The eight houses. Each is drawn about the middle of the foot of its front wall.
import ./inks {
  blue, brown, cream, green, orange, peach, pink, purple, red, sky, teal, white, yellow,
}
import ./marker { Corner, Marker }
import ../rules/people { Villager }

// Everyone's roof matches their coat.
pub table color_of(who: Villager) -> Str {
  :hattie => orange
  :bram   => sky
  :odile  => purple
  :mungo  => green
  :wren   => teal
  :gran   => pink
  :alder  => blue
  :pip    => red
}

fn roof(who: Villager) -> List<Corner> {
  match who {
    :hattie | :gran => [(-64, -60), (-40, -108), (40, -108), (64, -60)]
    :bram | :mungo => [(-62, -60), (-46, -98), (0, -120), (46, -98), (62, -60)]
    :odile | :alder => [(-66, -60), (-30, -100), (0, -138), (30, -100), (66, -60)]
    :wren | :pip => [(-68, -60), (-30, -100), (8, -124), (38, -96), (64, -60)]
  }
}

pub fn house(marker: Marker, who: Villager, has_snow: Bool) {
  marker.box(28, -122, 44, -80, brown, width: 4)
  marker.polygon(
    [(-50, 0), (-53, -62), (53, -62), (50, 0)],
    if Int(who) % 2 == 0 { cream } else { peach },
    width: 5,
  )
  corners = roof(who)
  marker.polygon(corners, color_of(who), width: 5)
  if has_snow {
    marker.line(corners[1..corners.size - 1], width: 19)
    marker.line(corners[1..corners.size - 1], ink: white, width: 13)
  }

  marker.polygon([(8, 0), (8, -38), (22, -48), (36, -38), (36, 0)], brown, width: 4)
  marker.dot(29, -20, 2.5, ink: yellow)
  window_pane(marker, sky)
}

pub fn name_on_roof(marker: Marker, who: Villager) {
  marker.write(who.title, 0, -79, 23, has_halo: true)
}

pub fn window_pane(marker: Marker, glass: Str) {
  marker.box(-38, -47, -10, -20, glass)
  marker.line([(-24, -47), (-24, -20)], width: 2.5)
  marker.line([(-38, -34), (-10, -34)], width: 2.5)
}
