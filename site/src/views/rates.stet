// The three rates in words, and what a round trip would come to.
import ../art/square { ink_of }
import ../rules/money { Pair }
import ../theater
import ../words/amounts
import ../words/narrator

pub view Rates() {
  <section class="sheet rates" aria-label="Rates">
    for pair in Pair.all {
      <button
        class="plain why"
        style.border-color={ink_of(pair)}
        on.click={theater.open_overlay(:comic(pair))}
      >
        <span class="rate">{amounts.rate(pair, theater.show.village.board.rate(pair))}</span>
        <small>"Why?"</small>
      </button>
    }
    <p class="verdict" class.open={theater.show.village.board.is_open()}>
      {narrator.verdict(theater.show.village)}
    </p>
  </section>
}
