// What every shader needs to know about the picture, and the shapes that they cut out of quads.
import shading { Camera2d, Vec2, saturate, vec2 }

// `pixel` is the width of a pixel on the map, and `seconds` is the time for ripples and pulses.
pub data Lens { camera: Camera2d, pixel: F32, seconds: F32 }

// How much of a pixel a shape covers, given how far outside the shape the pixel's center is.
pub fn Lens.cover(self, outside: F32) -> F32 { saturate(0.5 - outside / @pixel) }

// The same for a line of this width, given how far away its middle is.
pub fn Lens.line(self, distance: F32, width: F32) -> F32 {
  @cover(distance.abs() - max(width, @pixel) / 2) * min(width / @pixel, 1)
}

// A place as it's seen from `origin`, with x running along `heading`.
pub fn local(at: Vec2, origin: Vec2, heading: Vec2) -> Vec2 {
  vec2((at - origin).dot(heading), (at - origin).dot(heading.perpendicular()))
}

// How far a place is outside a rounded box that's centered on the origin.
pub fn outside_box(at: Vec2, half_size: Vec2, rounding: F32) -> F32 {
  beyond = at.abs() - half_size + rounding
  beyond.max(Vec2.zero()).length() + min(max(beyond.x, beyond.y), 0) - rounding
}

pub fn distance_to_segment(at: Vec2, from: Vec2, to: Vec2) -> F32 {
  along = saturate((at - from).dot(to - from) / max((to - from).length_squared(), 0.0001))
  (at - from.mix(to, along)).length()
}
