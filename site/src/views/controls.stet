// The year's eight days, and the buttons that run the show.
import browser
import icons { Icon }
import widgets/dialog
import ../rules/calendar { Feast, feast_on, year_of }
import ../squeaks
import ../theater { Pace }

pub view Calendar() {
  live today = theater.show.village.homes.day

  task keep_today_in_view {
    restart on @today

    await scroll_to_today()
  }

  <nav class="calendar" aria-label="The year">
    <strong>"Year {year_of(@today)}"</strong>
    for feast in Feast.all {
      is_today = feast == feast_on(@today)
      <button
        class="plain day in-{feast.season.name}"
        class.awaited={theater.hurrying_to is some(day) and feast_on(day) == feast}
        aria-current={if is_today { "date" }}
        data-tip={if is_today { "Today" } else { "Hurry to this day" }}
        on.click={theater.hurry_to(feast)}
      >
        {feast.title}
      </button>
    }
  </nav>
}

// This centers today in its row. Asking the browser to show it would scroll the page as well.
fn scroll_to_today() {
  await next_draw()
  row = document.element("nav.calendar")
  day = document.element("button.day[aria-current]")
  (outer, inner) = (row.get_bounding_client_rect(), day.get_bounding_client_rect())
  row.scroll_left += inner.left - outer.left - (outer.width - inner.width) / 2.0
}

pub view Pacing() {
  <div class="pacing" role="group" aria-label="Pace">
    <button
      aria-label={if theater.is_paused { "Play" } else { "Pause" }}
      class.waiting={theater.is_paused}
      on.click={theater.toggle_pause()}
    >
      <Icon name={if theater.is_paused { icons.play } else { icons.pause }}/>
    </button>
    <button class="next" on.click={theater.next_scene()}>"Next"</button>
    for pace in Pace.all {
      <button aria-pressed={pace == theater.pace} on.click={theater.set_pace(pace)}>
        {pace.label}
      </button>
    }
  </div>
}

pub view Extras() {
  <div class="extras">
    <button on.click={theater.open_overlay(:books)}>"The books"</button>
    <button aria-pressed={squeaks.is_on} on.click={squeaks.toggle()}>"Squeaks"</button>
    <button on.click={await offer_new_village()}>"New village"</button>
  </div>
}

fn offer_new_village() {
  theater.open_overlay(:question)
  is_sure = await dialog.confirm(
    "Start a new village?",
    detail: "This one's story will be lost.",
    accept: "Start again",
    decline: "Stay here",
  )
  theater.close_overlay()
  if not is_sure { return }
  theater.start_again()

  // This is a dawn too, even if the old village was still on its first day.
  await scroll_to_today()
}
