// The part of the plan that's on the screen, once the picture has been zoomed and scrolled.
import ./plan
import ../point { Point }

pub data Sight { left: F64, top: F64, right: F64, bottom: F64 }

pub const whole_village = Sight { left: 0, top: 0, right: plan.width, bottom: plan.height }

pub fn Sight.takes_in(self, spot: Point) -> Bool {
  @left <= spot.x <= @right and @top <= spot.y <= @bottom
}
