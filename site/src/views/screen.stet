// What the visitor can see: which part of the window is showing, and how much of the picture.
import browser
import ../stage/plan
import ../stage/sight { Sight }

// In a picture that's fewer pixels across than this, the cards' usual print is too small to read.
const narrowest_for_small_print = 700.0

// Two people face to face need a sixth of the picture's width, and a sixth of its height.
const deals_across_picture = 6.0

// The part of the window that's showing, and how much it's magnified. It's smaller than the window
// if the whole page has been pinched.
pub data Screen { left: F64, top: F64, width: F64, height: F64, scale: F64 }

// How the picture sits on the screen. `in_view` is none if none of the village can be seen.
pub data Framing {
  in_view: Sight? = none,
  is_pinched_too_far: Bool = false,
  is_large_print: Bool = false,
}

// As it was in the latest frame.
pub var framing = Framing {}

pub fn viewport() -> VisualViewport {
  window.visual_viewport else panic("a page that's open has a viewport")
}

pub fn measure() -> Screen {
  showing = viewport()
  Screen {
    left: showing.offset_left,
    top: showing.offset_top,
    width: showing.width,
    height: showing.height,
    scale: showing.scale,
  }
}

pub fn Screen.right(self) -> F64 { @left + @width }

pub fn Screen.bottom(self) -> F64 { @top + @height }

// Measures the village's canvas for a new frame, and keeps the answer in `framing`.
pub fn look_at(canvas: HTMLCanvasElement) -> Framing {
  (across, down) = measure().room_for_picture()
  seen = Framing {
    in_view: part_on_screen(canvas),
    is_pinched_too_far: min(across, down) < 1.0 / deals_across_picture,
    is_large_print: canvas.get_bounding_client_rect().width < narrowest_for_small_print,
  }

  @framing = seen
  seen
}

// How much of the picture's width the screen has room for, and how much of its height.
pub fn Screen.room_for_picture(self) -> (F64, F64) {
  picture = document.element("div#picture")
  (@width / F64(picture.client_width), @height / F64(picture.client_height))
}

// The canvas is clipped by the picture's border, and then by the screen.
pub fn part_on_screen(canvas: HTMLCanvasElement) -> Sight? {
  screen = measure()
  picture = canvas.closest(".picture") else panic("the canvas is inside the picture")
  (box, paper) = (picture.get_bounding_client_rect(), canvas.get_bounding_client_rect())
  (left, top) = (max(box.left, screen.left), max(box.top, screen.top))
  (right, bottom) = (min(box.right, screen.right()), min(box.bottom, screen.bottom()))
  if left >= right or top >= bottom { return none }
  scale = plan.width / paper.width
  Sight {
    left: (left - paper.left) * scale,
    top: (top - paper.top) * scale,
    right: (right - paper.left) * scale,
    bottom: (bottom - paper.top) * scale,
  }
}
