// Which part of the map the window shows.
import shading { Camera2d, Vec2, vec2 }
import extra/gestures { Placement }
import ../city/plan

// The title and the tools cover this many pixels at the top and the bottom of the window.
const top_margin = 44.0
const bottom_margin = 104.0

var window = (1280, 800)

task follow_window {
  loop {
    @window = Window.size()
    await Window.wait_for(["resize"])
  }
}

live width = F64(max(@window.0, 1))
live height = F64(max(@window.1, 1))

// The whole city is shown, unless the window is so narrow that its books would be specks.
fn fit(width: F64, height: F64) -> Placement {
  clear_height = max(height - top_margin - bottom_margin, height * 0.6)
  by_height = clear_height / F64(plan.extent.y)
  scale = min(max(width / F64(plan.extent.x), by_height * 0.75), by_height)
  Placement {
    x: width / 2.0 - F64(plan.middle.x) * scale,
    y: top_margin + clear_height / 2.0 - F64(plan.middle.y) * scale,
    scale,
  }
}

pub live placement = fit(@width, @height)

// The place on the map that's under a point of the window.
pub fn place_under(x: F64, y: F64) -> Vec2 {
  (across, down) = @placement.point_under(x, y)
  vec2(F32(across), F32(down))
}

pub fn current() -> Camera2d {
  top_left = place_under(0.0, 0.0)
  Camera2d { top_left, size: place_under(@width, @height) - top_left }
}
