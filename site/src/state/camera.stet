// Which part of the map the window shows.
import shading { Camera2d, Vec2, vec2 }
import extra/gestures { Motion, Placement }
import ../city/plan

// The title and the tools cover this many pixels at the top and the bottom of the window.
const top_margin = 44.0
const bottom_margin = 104.0

const closest_scale = 8.0

// With Shift, an arrow moves the map by this many pixels, which is little enough to aim at a spine.
const fine_step = 4.0

var window = (1280, 800)

task follow_window {
  loop {
    @window = Window.size()
    await Window.wait_for(["resize"])
  }
}

live width = F64(max(@window.0, 1))
live height = F64(max(@window.1, 1))

// Fits the city into the window, but to no less than `least_share` of the height that's clear.
fn fit(width: F64, height: F64, least_share: F64) -> Placement {
  clear_height = max(height - top_margin - bottom_margin, height * 0.6)
  by_height = clear_height / F64(plan.extent.y)
  scale = min(max(width / F64(plan.extent.x), by_height * least_share), by_height)
  Placement {
    x: width / 2.0 - F64(plan.middle.x) * scale,
    y: top_margin + clear_height / 2.0 - F64(plan.middle.y) * scale,
    scale,
  }
}

// The page opens on the whole city, unless the window is so narrow that its books would be specks.
live opening = fit(@width, @height, 0.75)
live whole = fit(@width, @height, 0.0)

// Until the visitor pans or zooms, the map follows the window's size.
type Framing = opening | whole | chosen(Placement)

var framing = Framing.opening

pub live placement = match @framing {
  :opening => @opening
  :whole => @whole
  :chosen(chosen) => chosen
}

pub live can_zoom_in = @placement.scale < closest_scale
pub live can_zoom_out = @framing is :chosen(_) or @placement.scale > @whole.scale

pub fn follow(motion: Motion) {
  var moved = copy @placement
  moved.follow(motion, min_scale: @whole.scale * 0.8, max_scale: closest_scale)

  // The middle of the window has to stay over the city, so that it can't be lost.
  (x, y) = moved.point_under(@width / 2.0, @height / 2.0)
  middle = vec2(F32(x), F32(y))
  excess = middle - middle.max(plan.middle - plan.extent / 2).min(plan.middle + plan.extent / 2)
  moved.x += F64(excess.x) * moved.scale
  moved.y += F64(excess.y) * moved.scale
  @framing = :chosen(moved)
}

// Zooms about the middle of the window. Zooming out as far as the whole city centers it.
pub fn zoom(factor: F64) {
  if factor < 1.0 and @placement.scale * factor <= @whole.scale {
    @framing = :whole
  } else {
    follow(Motion { x: @width / 2.0, y: @height / 2.0, scale: factor })
  }
}

pub fn press_key(event: KeyEvent) {
  motion = gestures.key(event, @width, @height) else return
  event.prevent_default()
  if motion.scale != 1.0 { return zoom(motion.scale) }
  share = if event.shift { fine_step / max(motion.dx.abs(), motion.dy.abs()) } else { 1.0 }
  follow(Motion { ..motion, dx: motion.dx * share, dy: motion.dy * share })
}

// The place on the map that's under a point of the window.
pub fn place_under(x: F64, y: F64) -> Vec2 {
  (across, down) = @placement.point_under(x, y)
  vec2(F32(across), F32(down))
}

pub fn middle_of_window() -> (F64, F64) { (@width / 2.0, @height / 2.0) }

pub fn current() -> Camera2d {
  top_left = place_under(0.0, 0.0)
  Camera2d { top_left, size: place_under(@width, @height) - top_left }
}

pub fn in_window(at: Vec2) -> (F64, F64) {
  (@placement.x + F64(at.x) * @placement.scale, @placement.y + F64(at.y) * @placement.scale)
}

pub fn is_on_right(at: Vec2) -> Bool { in_window(at).0 > @width / 2.0 }
