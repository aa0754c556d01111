// The toasts. style.css keeps them in a corner of what's showing, however the page is pinched.
import browser
import widgets/toasts
import ./screen { Screen }

var showing = steady_screen()

task follow_the_screen {
  screen.viewport().on_resize(_ => @showing = steady_screen())
  screen.viewport().on_scroll(_ => @showing = steady_screen())
  await until false
}

// At the page's edge, Chromium adds or drops a fraction of a pixel whenever the toasts move, so
// following that would never end.
fn steady_screen() -> Screen {
  exact = screen.measure()
  Screen { ..exact, left: exact.left.floor(), top: exact.top.floor() }
}

pub view Notices() {
  <toasts.ToastList
    style.--screen-top="{@showing.top}px"
    style.--screen-right="{@showing.right()}px"
    style.--screen-bottom="{@showing.bottom()}px"
    style.--pinch="{@showing.scale}"
  />
}
