// The village as a story that's told one scene at a time. The page shows whatever the scene is.
import random { Rng }
import ./board { Board }
import ./calendar { Feast, feast_on }
import ./cupboards
import ./deals { Deal, Trip }
import ./favors { Favor }
import ./fortune { Meddle, befall, chances, headline, interfere }
import ./happenings { Happening, Incident }
import ./haggle { find_deal }
import ./homes { Homes, Supper }
import ./money { Pair, customary }
import ./people { Villager, grown_ups }
import ./pip
import ./winter { Winter }

// Everyone's first visit is to this village, whose first day is a good one for Pip.
pub const first_seed = 4

pub type Scene =
  | dawn(laid: Int, sewn: Int, sacks_sown: Int)
  | news(Happening)
  | haggle(Deal)
  | swap(number: Int)
  | no_takers(Happening)
  | pip_notices
  | pip_rests(profit: Int)
  | party
  | supper(Supper)
  | yank(List<Favor>)
  | winter_ends

// Something that's due to be played. Some cues turn out to have nothing to show.
type Cue =
  | dawn
  | incident(Incident)
  | chance
  | news(Happening)
  | errand(Happening)
  | supper_errand(Happening)
  | haggle(Deal)
  | pip(Look)
  | party
  | supper
  | yank
  | winter_ends

// The times at which Pip looks at the triangle. She runs once a day, unless you meddle.
type Look =
  // After each of the market's errands, until she has had the day's run, and after any meddling.
  // She goes only if a lap would make two buttons.
  | glance
  // At the end of the market, unless she has run already. She goes for any gap at all.
  | last_of_the_day
  // While she's out, before each lap that she means to run.
  | before_lap(Trip)

pub type Village {
  pub readonly homes: Homes,
  pub readonly board: Board,
  pub readonly scene: Scene,
  agenda: List<Cue>,
  rng: Rng,

  // The last few chance incidents, which would be dull to see again so soon.
  lately: List<Incident> = [],

  // This is none while she's at home.
  pips_run: pip.Run? = none,

  // Those who have found no egg for tonight's supper, since any meddling was last told.
  turned_away: List<Villager> = [],
}

// The board starts blank, so the first morning opens with one swap of each pair.
pub fn Village.new(seed: Int) -> Village {
  claim result.board.swaps.is_empty()

  var homes = Homes()
  scene = Scene.dawn(laid: homes.gather_eggs(), sewn: 0, sacks_sown: 0)
  openers: List<Cue> = [
    opener(:bram, :hattie, :favor_in_eggs, is_buying: false),
    opener(:wren, :mungo, :egg_in_buttons),
    opener(:alder, :gran, :favor_in_buttons),
  ]

  Village { homes, board: Board(), scene, agenda: openers + plan_day(:thaw), rng: random.new(seed) }
}

fn opener(visitor: Villager, host: Villager, pair: Pair, is_buying: Bool = true) -> Cue {
  :haggle(Deal { visitor, host, pair, price: customary(pair), is_buying, reason: :custom })
}

fn plan_day(feast: Feast) -> List<Cue> {
  news = Cue.incident(headline(feast))
  market: List<Cue> = [:incident(:spoiled), :chance, :pip(:last_of_the_day)]
  match feast {
    :wedding => [news] + market + [:party, :supper, :dawn]
    :harvest => [news] + market + [:supper, :yank, :dawn]
    :lanterns => market + [:party, news, :supper, :winter_ends, :dawn]
    :hatching | :deep_snow => [news, :chance] + market + [:supper, :dawn]
    else => [news] + market + [:supper, :dawn]
  }
}

pub fn Village.feast(self) -> Feast { feast_on(@homes.day) }

// One for each year, from the first. A winter is finished from its closing scene on.
pub fn Village.finished_winters(self) -> List<Winter> {
  if @scene == :winter_ends { @homes.past_winters + [@homes.winter] } else { @homes.past_winters }
}

// The deal that's being haggled over, or has just been made.
pub fn Village.deal_on_stage(self) -> Deal? {
  match @scene {
    :haggle(deal) => deal
    :swap(number) => @board.swaps[number].deal
    else => none
  }
}

// The three deals of the lap that Pip is running: those she has made, and those still to come.
pub fn Village.deals_of_lap(self, trip: Trip) -> List<Deal> {
  var deals = @board.swaps[trip.first_swap()..].map(swap => swap.deal)
  if @scene is :haggle(deal) { deals.push(deal) }
  for cue in @agenda {
    if cue is :haggle(deal) { deals.push(deal) }
  }

  deals
}

// The hen or the snip takes effect at once. Its story waits only for the errand or the lap that's
// under way, or for the morning.
pub fn Village.meddle(edit self, meddle: Meddle, who: Villager) -> ignorable Happening? {
  // You can't set a rate. You can only give somebody a reason to swap.
  claim identical(@board, old @board)
  claim if result is none { identical(self, old self) }

  happening = try interfere(edit @homes, meddle, who)
  turn = @agenda.find_where(cue => can_wait(cue)) else @agenda.size
  @agenda.replace_range(turn, turn, [:news(happening), :errand(happening), :pip(:glance)])
  happening
}

fn can_wait(cue: Cue) -> Bool { cue is :incident(_) | :chance | :pip(_) | :party | :supper }

// The meddling whose story hasn't been told yet.
pub fn Village.untold(self) -> List<Happening> {
  @agenda.filter_map(cue => if cue is :news(happening) { some(happening) } else { none })
}

// Moves on to the next scene.
pub fn Village.step(edit self) {
  // A swap is never made off stage. The board gains one just when the new scene is that swap.
  claim @board.swaps.starts_with(old @board.swaps)
  claim if @scene is :swap(number) {
    number == old @board.swaps.size and @board.swaps.size == number + 1
  } else {
    @board.swaps.size == old @board.swaps.size
  }

  // Haggling always ends in that very deal, and there's no swap without it.
  claim (@scene is :swap(_)) == (old @scene is :haggle(_))
  claim if @scene is :swap(_) { @deal_on_stage() == old @deal_on_stage() }

  // Nobody goes to bed hungry with a sack by their house, or with an egg left over next door.
  claim if @scene is :supper(supper) {
    every who in supper.hungry {
      @homes.oats.count(who) == 0 and every other in grown_ups { @homes.basket(other) == 0 }
    }
  }

  // Sacks come only from a yank, one for each favor.
  claim @homes.oats.brought_in
    == old @homes.oats.brought_in + (if @scene is :yank(favors) { favors.size } else { 0 })

  if @scene is :haggle(deal) {
    @scene = @shake_hands(deal)
    return
  }

  loop {
    invariant identical(@board, old @board)

    cue = @agenda.remove(0)
    if @play(cue) is some(scene) {
      @scene = scene
      return
    }
  }
}

fn Village.play(edit self, cue: Cue) -> Scene? {
  match cue {
    :dawn => @wake()
    :incident(incident) => @suffer(incident)
    :chance => @take_a_chance()
    :news(happening) => @tell_of_meddling(happening)
    :errand(happening) => @run_errand(happening)
    :supper_errand(happening) => @look_for_supper(happening)
    :haggle(deal) => Scene.haggle(deal)
    :pip(look) => @let_pip_look(look)
    :party => Scene.party
    :supper => @call_to_supper()
    :yank => @yank()
    :winter_ends => Scene.winter_ends
  }
}

fn Village.wake(edit self) -> Scene {
  snips = @untold().filter(happening => happening.incident is :snipped | :shivering)
  sewn = @homes.pass_night(unaware: snips.map(snip => snip.who))
  @agenda.append(plan_day(@feast()))
  sacks_sown = if @feast() == :thaw { @homes.end_winter() } else { 0 }
  :dawn(@homes.gather_eggs(), sewn, sacks_sown)
}

fn Village.suffer(edit self, incident: Incident) -> Scene? {
  happening = try befall(incident, edit @homes, edit @rng)
  if @has_pip_yet_to_run() { @agenda.insert(0, :pip(:glance)) }
  @agenda.insert(0, :errand(happening))
  :news(happening)
}

fn Village.take_a_chance(edit self) -> Scene? {
  claim result is none or result is some(:news(_))

  var incidents = chances(@feast()).filter(incident => not @lately.has(incident))
  @rng.shuffle(edit incidents)
  for incident in incidents {
    scene = @suffer(incident) else continue
    @lately.insert(0, incident)
    @lately.truncate(4)
    return scene
  }

  none
}

fn Village.run_errand(edit self, happening: Happening) -> Scene {
  deal = find_deal(happening, @board, @homes.goods, edit @rng) else return :no_takers(happening)
  :haggle(deal)
}

// Meddling changes things, so whoever found no egg for supper gets to try again.
fn Village.tell_of_meddling(edit self, happening: Happening) -> Scene {
  @turned_away.clear()
  :news(happening)
}

// In the cold, supper waits while those with nothing to eat go out, one at a time.
fn Village.call_to_supper(edit self) -> Scene {
  if @next_to_go_out() is some(who) {
    happening = Happening { day: @homes.day, who, incident: :bare_cupboard }
    @agenda.replace_range(0, 0, [:supper_errand(happening), :supper])
    return :news(happening)
  }

  @turned_away.clear()
  :supper(@homes.eat_supper())
}

// Having been turned away never keeps somebody at home while there's an egg to be had.
fn Village.next_to_go_out(self) -> Villager? {
  if not @feast().is_cold { return none }
  is_egg_spare = cupboards.seller(@homes) is not none
  cupboards.queue(@homes).first_where(who => is_egg_spare or not @turned_away.has(who))
}

fn Village.look_for_supper(edit self, happening: Happening) -> Scene? {
  // You may have lent them a hen while they stood at the cupboard.
  if not @homes.has_no_food(happening.who) { return none }
  if cupboards.find_egg(happening, @board, @homes) is some(deal) { return :haggle(deal) }
  @turned_away.push(happening.who)
  :no_takers(happening)
}

fn Village.shake_hands(edit self, deal: Deal) -> Scene {
  // allow(slow-guard): The board checks each deal once more, at the moment that it's made.
  @board.settle(edit @homes.goods, deal, @homes.day)
  :swap(@board.swaps.size - 1)
}

// Her last look stays on the agenda until it's taken, or she goes out sooner.
fn Village.has_pip_yet_to_run(self) -> Bool { @agenda.has(:pip(:last_of_the_day)) }

// Whether she won't look at the board again before morning, unless you meddle.
pub fn Village.is_pip_done(self) -> Bool {
  @agenda.first_where(cue => cue is :pip(_) | :dawn) is some(:dawn)
}

fn Village.let_pip_look(edit self, look: Look) -> Scene? {
  match look {
    :glance => if pip.is_tempted(@board) { @send_pip_early() } else { none }
    :last_of_the_day => @send_pip()

    // Should somebody else have traded since her last lap, she has to read the board again.
    :before_lap(trip) => if @board.swaps.size == trip.first_swap() {
      @start_lap(trip)
    } else {
      @send_pip()
    }
  }
}

// This takes the place of the day's run, and of any lap that she had in mind when you meddled.
fn Village.send_pip_early(edit self) -> Scene? {
  @agenda.retain(cue => cue is not :pip(:last_of_the_day | :before_lap(_)))
  @send_pip()
}

// She reads the board, and goes round if the triangle is open. If she's out, it's the same run.
fn Village.send_pip(edit self) -> Scene? {
  first_lap = pip.notice_gap(@board) else return @bring_pip_home()
  if @pips_run is none { @pips_run = pip.Run(@board) }
  @agenda.insert(0, :pip(:before_lap(first_lap)))
  :pip_notices
}

fn Village.start_lap(edit self, trip: Trip) -> Scene? {
  deals = pip.plan_lap(trip, @board, @homes.goods, edit @rng) else return @bring_pip_home()
  next = Cue.pip(:before_lap(Trip { ..trip, lap: trip.lap + 1 }))
  met = (@pips_run else panic("she's out on a run")).hosts(@board)
  knocks = deals.map(deal => Cue.haggle(Deal { ..deal, is_return_visit: met.has(deal.host) }))
  @agenda.replace_range(0, 0, knocks + [next])
  none
}

// If she's out, she stops and counts her takings.
fn Village.bring_pip_home(edit self) -> Scene? {
  run = try @pips_run.take()
  :pip_rests(run.takings(@board))
}

// On harvest night, each holder in turn pulls in all their strings, and gets a sack for each.
fn Village.yank(edit self) -> Scene? {
  holder = (try @homes.goods.favors.strings.first()).holder
  @agenda.insert(0, :yank)
  :yank(@homes.oats.bring_in(edit @homes.goods.favors, holder))
}
