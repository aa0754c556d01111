// The toasts. style.css keeps them in a corner of what's showing, however the page is pinched.
import browser
import widgets/toasts

// The edges of the part of the window that's showing, and how much it's magnified.
data Screen { top: F64, right: F64, bottom: F64, scale: F64 }

var screen = measure()

task follow_the_screen {
  viewport = window.visual_viewport else return
  viewport.on_resize(_ => @screen = measure())
  viewport.on_scroll(_ => @screen = measure())
  await until false
}

fn measure() -> Screen {
  viewport = window.visual_viewport else panic("a page that's open has a viewport")

  // At the page's edge, Chromium adds or drops a fraction of a pixel whenever the toasts move, so
  // following that would never end.
  (left, top) = (viewport.offset_left.floor(), viewport.offset_top.floor())
  Screen { top, right: left + viewport.width, bottom: top + viewport.height, scale: viewport.scale }
}

pub view Notices() {
  <toasts.ToastList
    style.--screen-top="{@screen.top}px"
    style.--screen-right="{@screen.right}px"
    style.--screen-bottom="{@screen.bottom}px"
    style.--pinch="{@screen.scale}"
  />
}
