// The notice that a deal is waiting to be seen, its Show me, and where all the toasts go.
import browser
import extra/zoomable { Zoom }
import widgets/toasts
import ./screen { Screen }
import ../stage/cast
import ../stage/plan
import ../theater

live unseen_deal = theater.show.deal_outside(try screen.framing.in_view)
live is_pinched_too_far = screen.framing.is_pinched_too_far

// A village that stopped without a word would look broken. This goes inside the picture's border.
pub view WaitingDeal(edit zoom: Zoom) {
  task point_out_unseen_deal {
    run while @unseen_deal is not none and not theater.is_paused and theater.overlay is none
    restart on @unseen_deal, @is_pinched_too_far

    deal = @unseen_deal else return
    advice = if @is_pinched_too_far { " Pinch out to see them both." } else { "" }
    words = "{deal.visitor.title} and {deal.host.title} are waiting for you to look.{advice}"
    while await toasts.show_with_button(words, "Show me", duration: 0s) {
      @zoom = Zoom.new()
      pan_to_deal()

      // This task is stopped as soon as a frame finds the deal in view.
      for _ in 0..2 { _ = await Window.next_frame() }
    }
  }

  // Show me pans to this. It's where the two will be once the zoom is undone.
  if @unseen_deal is some(deal) {
    middle = cast.meeting(deal).middle()
    <div
      class="waiting-deal"
      style.left="{middle.x / plan.width * 100.0}%"
      style.top="{middle.y / plan.height * 100.0}%"
    ></div>
  }
}

// Each way, this shows the whole village if there's room, and otherwise centers the deal.
fn pan_to_deal() {
  (across, down) = screen.measure().room_for_picture()
  document.element("div#picture").scroll_into_view(block: :nearest, inline: :nearest)
  document.element("div.waiting-deal").scroll_into_view(
    block: if down < 1.0 { :center } else { :nearest },
    inline: if across < 1.0 { :center } else { :nearest },
  )
}

var showing = steady_screen()

task follow_the_screen {
  screen.viewport().on_resize(_ => @showing = steady_screen())
  screen.viewport().on_scroll(_ => @showing = steady_screen())
  await until false
}

// At the page's edge, Chromium adds or drops a fraction of a pixel whenever the toasts move, so
// following that would never end.
fn steady_screen() -> Screen {
  exact = screen.measure()
  Screen { ..exact, left: exact.left.floor(), top: exact.top.floor() }
}

// style.css keeps the toasts in a corner of what's showing, however the page is pinched.
pub view Toasts() {
  <toasts.ToastList
    style.--screen-top="{@showing.top}px"
    style.--screen-right="{@showing.right()}px"
    style.--screen-bottom="{@showing.bottom()}px"
    style.--pinch="{@showing.scale}"
  />
}
