// One villager's belongings, and the ways to meddle with them.
import icons { Icon }
import widgets/toasts
import ./keepsake { ButtonRow }
import ../rules/fortune { Meddle, can_meddle }
import ../rules/people { Villager }
import ../rules/pip
import ../theater
import ../words/amounts { amount, sacks, suppers }
import ../words/gossip
import ../words/ties

pub view Neighbor() {
  live who = theater.neighbor

  <section class="sheet neighbor" aria-label="Neighbors">
    <div class="names" role="group" aria-label="Call on">
      for villager in Villager.all {
        <button aria-pressed={villager == @who} on.click={theater.call_on(villager)}>
          {villager.title}
        </button>
      }
    </div>
    <h2>"{@who.title}, {@who.trade}"</h2>
    if @who == :pip {
      <p class="winnings">
        "Has made {amount(pip.profit(theater.show.village.board), :button)} out of the triangle. She's too quick to meddle with."
      </p>
    } else {
      <Meddling/>
    }
    <p class="belongings">
      "Has {amount(theater.show.village.homes.basket(@who), :egg)}. "
      {ties.strings_of(theater.show.village.homes.goods.favors, @who)}
    </p>
    <p class="larder">
      "Has {sacks(theater.show.village.homes.oats.count(@who))}."
      if theater.show.village.feast().is_cold {
        " Has missed {suppers(theater.show.village.homes.winter.missed_by(@who))} this winter."
      }
    </p>
    <ButtonRow label="Pocket" place={:pocket(@who)}/>
    <ButtonRow label="Coat" place={:coat(@who)}/>
  </section>
}

view Meddling() {
  live spare_hens = theater.show.village.homes.spare_hens()

  <div class="meddling">
    <button disabled={not is_possible(:lend_hen)} on.click={meddle(:lend_hen)}>
      <Icon name={icons.bird}/>"Lend a hen"
    </button>
    <button disabled={not is_possible(:snip_coat)} on.click={meddle(:snip_coat)}>
      <Icon name={icons.scissors}/>"Snip the coat"
    </button>
  </div>
  <p class="hint">"You have {@spare_hens.with_noun("hen", "hens")}. A loan lasts two nights."</p>
}

fn is_possible(deed: Meddle) -> Bool {
  can_meddle(theater.show.village.homes, deed, theater.neighbor)
}

fn meddle(deed: Meddle) {
  if theater.meddle(deed) is some(happening) { toasts.show(gossip.news(happening), duration: 3s) }
}
