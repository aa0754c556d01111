// One frame of the village: everything that moves, from the back to the front.
import ./business
import ./folk { Outfit }
import ./marker { Marker }
import ./square
import ./tracker
import ./weather
import ./yards
import ../rules/buttons { ButtonId }
import ../rules/people { Villager }
import ../rules/pip
import ../rules/village { Village }
import ../stage/cast
import ../stage/show { Show }

pub fn draw(steady: Marker, show: Show, followed: ButtonId?, is_large_print: Bool) {
  claim square.triangle called and business.draw called and yards.slack_strings called
  claim before square.triangle(_, board, _, _, _) { board == show.village.board }
  claim before yards.slack_strings(_, favors, _) {
    favors == show.village.homes.goods.favors.strings
  }

  claim if show.village.scene is :yank(pulled) { yards.taut_strings(favors: pulled) called }

  // Everyone wears their own buttons, and the glass is over the one that's being followed.
  claim before folk.person(_, actor, worn, _) {
    worn.coat_buttons == show.village.homes.goods.buttons.ids_at(:coat(actor.who))
  }

  claim if followed is some(chosen) {
    tracker.magnifier(id: chosen, button: show.village.homes.goods.buttons.all[chosen]) called
  }

  // The hungry have an empty bowl, and nobody else has.
  claim every hungry in show.village.homes.winter.hungry { folk.empty_bowl(who: hungry) called }
  claim before folk.empty_bowl(_, holder, _) { show.village.homes.winter.hungry.has(holder) }

  // Every name and count is written, and only after whatever is falling has been drawn.
  claim every owner in Villager.all { yards.labels(who: owner) called }
  claim before weather.falling_things(_, _) { yards.labels never called }

  marker = Marker { ..steady, tremor: (show.clock * 4.0).floor().floor_mod(3.0) }
  village = show.village
  actors = cast.actors(show)
  buttons = village.homes.goods.buttons.all
  just_swapped = if village.scene is :swap(_) { village.deal_on_stage()?.pair } else { none }

  weather.sky(marker, show)
  if followed is some(id) { tracker.footprints(marker, buttons[id].trail) }
  yards.slack_strings(marker, village.homes.goods.favors.strings, actors)
  for who in Villager.all { yards.yard(marker, village.homes, who, show.clock) }
  weather.falling_things(marker, show)
  for who in Villager.all { yards.labels(marker, village.homes, who) }
  weather.night(marker, show)

  // Whatever is drawn after the night stays bright.
  square.triangle(marker, village.board, just_swapped, show.clock, is_large_print)
  if village.scene is :yank(favors) { yards.taut_strings(marker, favors, actors) }
  for actor in actors {
    folk.person(marker, actor, outfit(village, actor.who), show.clock)
    if actor.gait == :dancing and village.feast() == :lanterns { weather.lantern(marker, actor) }
  }

  for who in village.homes.winter.hungry { folk.empty_bowl(marker, who, actors) }
  if followed is some(id) { tracker.magnifier(marker, id, buttons[id], actors) }
  business.draw(marker, show, actors)
}

pub fn outfit(village: Village, who: Villager) -> Outfit {
  claim result.coat_buttons == village.homes.goods.buttons.ids_at(:coat(who))

  Outfit {
    coat_buttons: village.homes.goods.buttons.ids_at(:coat(who)),
    has_scarf: village.feast().is_cold,
    winnings: if who == :pip { pip.profit(village.board) } else { 0 },
  }
}
