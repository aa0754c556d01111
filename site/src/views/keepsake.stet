// Single buttons: a row of them to pick from, and the trail of the one that's being followed.
import browser
import ../art/coinage
import ../art/easel { keep_painted }
import ../art/marker { Marker }
import ../point { Point }
import ../rules/buttons { ButtonId, Place }
import ../theater
import ../words/amounts
import ../words/button_box { look_of, name_of }
import ../words/travels

pub view ButtonRow(label: Str, place: Place) {
  live ids = theater.show.village.homes.goods.buttons.ids_at(place)

  <div class="button-row" role="group" aria-label={label}>
    <span class="row-label">"{label}: {@ids.size}"</span>
    for id in @ids {
      <button
        class="plain"
        aria-label="Follow the {name_of(id)}"
        aria-pressed={theater.followed == id}
        on.click={theater.follow(id)}
      >
        <Likeness id={id}/>
      </button>
    }
  </div>
}

view Likeness(id: ButtonId) {
  <canvas
    width="96"
    height="96"
    aria-hidden="true"
    on.mount={await keep_painted(element, marker => paint(marker, id))}
  ></canvas>
}

fn paint(marker: Marker, id: ButtonId) {
  marker.at(Point(47, 47), size: 3.1, () => coinage.button(marker, look_of(id)))
}

pub view Keepsake() {
  <section class="sheet keepsake" aria-label="Your button" tabindex="-1">
    if theater.followed is some(id) {
      <Trail key={id} id={id}/>
    } else {
      <p>"Click any button above, and follow it from pocket to pocket."</p>
      <button on.click={theater.follow_a_lively_one()}>"Pick one for me"</button>
    }
  </section>
}

view Trail(id: ButtonId) {
  live followed = theater.show.village.homes.goods.buttons.all[id]

  <header>
    <Likeness id={id}/>
    <div>
      <h2>{travels.whereabouts(@followed.place)}</h2>
      <p class="hint">"The {name_of(id)}"</p>
    </div>
    <button aria-label="Stop following" on.click={theater.follow(none)}>"Stop"</button>
  </header>
  if @followed.trail.is_empty() { <p>"It hasn't been anywhere yet."</p> }
  <ol class="trail" reversed>
    for at, hop in @followed.trail.reversed() key at {
      <li>
        <span>{travels.tale(hop, theater.show.village.board)}</span>" "
        <small>{amounts.date(hop.day)}</small>
      </li>
    }
  </ol>
}
