// The comic strip of why a rate moved, above a chart of its other moves.
import browser
import widgets/dialog
import ../art/easel { keep_painted }
import ../art/panels
import ../art/square { ink_of }
import ../point { Point }
import ../rules/money { Pair }
import ../theater
import ../words/amounts
import ../words/strip

const moves_in_a_chart = 30

pub view Comic(pair: Pair) {
  var steps_back = 0
  live moves = theater.show.village.board.moves(pair)
  live chosen = @moves.size - 1 - @steps_back

  <dialog.Dialog class="comic" aria-label="Why the rate moved" on.close={theater.close_overlay()}>
    <button class="close" on.click={theater.close_overlay()}>"Close"</button>
    if @moves.get(@chosen) is some(swap) {
      <Strip key={swap} swap={swap}/>
      <footer>
        <button disabled={@chosen == 0} on.click={@steps_back += 1}>"Earlier"</button>
        <Chart
          pair={pair}
          moves={@moves}
          chosen={@chosen}
          on.pick={@steps_back = @moves.size - 1 - value}
        />
        <button disabled={@steps_back == 0} on.click={@steps_back -= 1}>"Later"</button>
      </footer>
      <p class="hint">"Each dot is a move, with a strip of its own. The red ones are Pip's."</p>
    } else {
      <h2>"No story yet"</h2>
      <p>"Nobody has swapped {pair.coin.name}s and {pair.ware.name}s, so there's no rate."</p>
    }
  </dialog.Dialog>
}

view Strip(swap: Int) {
  live day = theater.show.village.board.swaps[swap].day

  <h2>{strip.title(theater.show.village.board, swap)}</h2>
  <p class="date">{amounts.date(@day)}</p>
  <div class="strip">
    for at, panel in strip.panels(theater.show.village.board, swap) key at {
      <figure style.animation-delay="{at * 140}ms">
        <canvas
          width="660"
          height="660"
          aria-hidden="true"
          on.mount={
            await keep_painted(element, marker => panels.paint(marker, panel.drawing, @day))
          }
        ></canvas>
        <figcaption>{panel.caption}</figcaption>
      </figure>
    }
  </div>
}

// A dot for each move near the chosen one. Pip's are red.
view Chart(pair: Pair, moves: [Int], chosen: Int, on.pick: Int) {
  live first = max(min(chosen - moves_in_a_chart / 2, moves.size - moves_in_a_chart), 0)
  live deals = moves[@first..].first_items(moves_in_a_chart)
    .map(swap => theater.show.village.board.swaps[swap].deal)
  live dots = plot(@deals.map(deal => deal.price.each()))

  <svg
    class="chart"
    viewBox="0 0 900 110"
    role="img"
    aria-label="Move {chosen + 1} of {moves.size}"
  >
    for at in 1..@dots.size {
      <line
        x1={@dots[at - 1].x}
        y1={@dots[at - 1].y}
        x2={@dots[at].x}
        y2={@dots[at].y}
        stroke={ink_of(pair)}
      />
    }
    for at, dot in @dots key at {
      // The keyboard has Earlier and Later, so the dots needn't be controls.
      <g
        role="presentation"
        class.chosen={@first + at == chosen}
        class.pips={@deals[at].visitor == :pip}
        on.click={on.pick(@first + at)}
      >
        <circle cx={dot.x} cy={dot.y} r={if @first + at == chosen { 12 } else { 8 }}/>
        <text x={dot.x} y={dot.y - 17.0}>{amounts.figure(@deals[at].price)}</text>
      </g>
    }
  </svg>
}

fn plot(rates: [F64]) -> List<Point> {
  (some(low), some(high)) = (rates.min(), rates.max()) else return []
  spacing = min(860.0 / F64(rates.size), 90.0)
  List.filled_by(rates.size, at => {
    height = if high == low { 0.5 } else { (rates[at] - low) / (high - low) }
    Point(450.0 + (F64(at) - F64(rates.size - 1) / 2.0) * spacing, 94.0 - height * 60.0)
  })
}

expect plot([6.0, 8.0, 7.0]) == [Point(360, 94), Point(450, 34), Point(540, 64)]
expect plot([3.0]) == [Point(450, 64)]
