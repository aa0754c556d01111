// The three rates in words, and what a round trip would come to.
import ../rules/money { Pair }
import ../theater
import ../words/amounts

pub view Rates() {
  <section class="sheet rates" aria-label="Rates">
    for pair in Pair.all {
      <p class="rate">{amounts.rate(pair, theater.show.village.board.rate(pair))}</p>
    }
    <p class="verdict">{amounts.verdict(theater.show.village.board.rates())}</p>
  </section>
}
