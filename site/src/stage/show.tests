import random
import ../rules/money { Pair }
import ../rules/samples { random_meddle }
import ../rules/village { first_seed }
import ../words/amounts
import ../words/narrator { caption }

const just_the_sky = Sight { left: 0, top: 0, right: 1200, bottom: 100 }

// Each scene is left to finish before the next is asked for.
fn step(edit show: Show, times: Int = 1) {
  for _ in 0..times {
    show.ask_for_scene()
    while not show.is_at_rest() { show.advance(0.5, whole_village) }
  }
}

fn after_presses(presses: Int) -> Village {
  var show = Show(first_seed)
  step(edit show, times: presses)
  show.village
}

fn figures(village: Village) -> List<Text> {
  Pair.all.filter_map(pair => village.board.rate(pair)).map(price => amounts.figure(price))
}

test "the first village's first day takes 34 presses, and shows which deal shut the triangle" {
  expect figures(after_presses(6)) == ["2", "3", "6"]
  expect after_presses(6).board.rates()?.gape() == 0
  expect caption(after_presses(10)).starts_with("Pip squints")
  expect [21, 22, 27, 28].map(presses => figures(after_presses(presses))[2]) == ["8", "7", "7", "6"]
  expect caption(after_presses(29)).starts_with("Snap!")
  expect caption(after_presses(34)) == "Hatching Day. The hens lay 14 eggs."
}

test "a scene that's asked for begins at once, runs its length, and stays up until you run on" {
  var show = Show(first_seed)
  show.advance(1.0, whole_village)
  show.ask_for_scene()
  show.advance(0.01, whole_village)
  expect show.village.scene is :haggle(_) and show.progress() == 0.0
  show.advance(1.1, whole_village)
  expect show.progress() == 0.5 and not show.is_at_rest()
  for _ in 0..3 { show.advance(600.0, whole_village) }
  expect show.village.scene is :haggle(_) and show.progress() == 1.0 and show.is_at_rest()
  show.run_on()
  show.advance(0.01, whole_village)
  expect show.village.scene == :swap(0)
}

test "presses wait for a haggle that can't be seen, and then all count, a frame for each" {
  var show = Show(first_seed)
  for _ in 0..5 { show.ask_for_scene() }
  for _ in 0..10 { show.advance(1.0, just_the_sky) }
  expect show.village.scene == after_presses(1).scene and not show.is_at_rest()
  if each(false, true) { show.run_on() }
  for presses in [2, 3, 4, 5, 5] {
    show.advance(0.01, whole_village)
    expect show.village.scene == after_presses(presses).scene
  }
}

test "a swap that has been made doesn't hold up a press when you look away" {
  var show = Show(first_seed)
  step(edit show, times: 6)
  expect show.deal_outside(just_the_sky) is not none
  show.ask_for_scene()
  show.advance(0.01, just_the_sky)
  expect caption(show.village).starts_with("It thaws!")
}

test "a hen that's lent between presses saves Alder's supper" {
  var show = Show(first_seed)
  while show.village.homes.day < 14 or not caption(show.village).starts_with("Alder finds nobody") {
    show.advance(10.0, whole_village)
  }

  expect show.village.homes.day == 14 and show.meddle(:lend_hen, :gran) is not none
  step(edit show)
  expect caption(show.village) == "You lend Gran a hen, who lays 5 eggs on the spot."
  step(edit show, times: 2)
  expect caption(show.village).starts_with("Gran gives Hattie 3 eggs for 6 buttons.")
  step(edit show, times: 7)
  expect caption(show.village) == "The village eats 7 eggs for supper. Nobody goes to bed hungry."
}

test "however you press, play, meddle and look away, the story is the one that you'd have watched" {
  seed = each(0..6)
  var stepped = Show(seed), watched = Show(seed), rng = random.new(seed)
  var presses_left = 0, is_playing = true
  while stepped.village.homes.day < 16 {
    match rng.below(20) {
      0..=3 => for _ in 0..=rng.below(4) {
        stepped.ask_for_scene()
        presses_left += 1
        is_playing = false
      }
      4 => {
        stepped.run_on()
        is_playing = true
      }
      5 => {
        (deed, who) = random_meddle(edit rng)
        expect stepped.meddle(deed, who) == watched.meddle(deed, who)
      }
      else => {}
    }

    is_looking = rng.chance(0.8)
    is_held_up = not is_looking and stepped.village.scene is :haggle(_)
    stepped.advance(rng.float() * 3.0, if is_looking { whole_village } else { just_the_sky })
    if presses_left > 0 and not is_held_up {
      presses_left -= 1
      watched.advance(10.0, whole_village)
    } else if is_playing and stepped.village.scene != watched.village.scene {
      watched.advance(10.0, whole_village)
    }

    expect stepped.village.scene == watched.village.scene
    expect caption(stepped.village) == caption(watched.village)
  }

  expect stepped.village.board == watched.village.board
  expect stepped.village.homes == watched.village.homes
}
