// The squeak of the felt-tip, each time that a rate is written up. It's off until it's asked for.
import browser
import ./rules/board { Board }
import ./theater

pub var is_on = false

// A browser allows sound only after a click, so this is made when the squeaks are first turned on.
var audio: AudioContext? = none

live swaps_made = theater.show.village.board.swaps.size

pub fn toggle() {
  @is_on = not @is_on
  if @audio is none and window.supports("AudioContext") { @audio = AudioContext() }
}

task squeak_at_each_swap {
  run while @is_on
  restart on @swaps_made

  context = @audio else return
  for stroke in 0..2 {
    squeak(context, F64(stroke) * 0.11, slide(theater.show.village.board))
  }
}

// The pitch slides the way that the latest swap's rate went.
fn slide(board: Board) -> F64 {
  deal = board.swaps.last()?.deal else return 1.0
  before = board.rate_after(deal.pair, board.swaps.size - 1) else return 1.0
  deal.price.each() / before.each()
}

fn squeak(context: AudioContext, delay: F64, rise: F64) {
  start = context.current_time + delay
  tone = OscillatorNode(context, type: :triangle)
  tone.frequency.set_value_at_time(1300, start)
  tone.frequency.exponential_ramp_to_value_at_time(1900, start + 0.03)
  tone.frequency.exponential_ramp_to_value_at_time(1700.0 * rise, start + 0.09)
  volume = GainNode(context)
  volume.gain.set_value_at_time(0.07, start)
  volume.gain.exponential_ramp_to_value_at_time(0.002, start + 0.1)
  tone.connect(volume)
  volume.connect(context.destination)
  tone.start(start)
  tone.stop(start + 0.1)
}
