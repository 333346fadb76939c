// What stands in each circus, under the books: bare shelves, a lantern, and a rim that
// shows the tastes of the streets around.
import gpu
import graphics { RenderPass }
import shading { Quad, Rgb, Rgba, Vec2, exp, sin, smoothstep }
import ../city/plan { Circus, circus }
import ../layout/fan { full_opening, tier_edges }
import ../rules/catalog { Subject }
import ../rules/network { Branch }
import ../town/town { Town }
import ./colors
import ./lens { Lens }

// `overflow` runs from 0, for a branch that has room, to 1.
data Garden { circus: Circus, overflow: F32 }

// One subject's part of a rim, between two angles that are measured clockwise from straight up.
data Arc { circus: Circus, from: F32, to: F32, color: Rgb }

pub fn draw(edit pass: RenderPass, town: Town, lens: Lens) {
  gardens = Branch.all.map(branch => Garden {
    circus: circus(branch),
    overflow: smoothstep(
      0.02,
      0.2,
      -F32(town.library.collection.room_at(branch)) / F32(branch.room),
    ),
  })

  pass.draw_quads(
    gpu.Buffer.of(gardens),
    :alpha,
    garden => Quad.square(garden.circus.center, garden.circus.radius),
    (pixel, garden) => garden.color_at(pixel.position_2d(), lens),
  )
  pass.draw_quads(
    gpu.Buffer.of(Branch.all.flat_map(branch => rim(branch, town.tastes[Int(branch)]))),
    :alpha,
    arc => Quad.square(arc.circus.center, arc.circus.radius),
    (pixel, arc) => arc.color_at(pixel.position_2d(), lens),
  )
}

fn bearing(offset: Vec2) -> F32 { offset.x.atan2(0.0001 - offset.y) }

fn Garden.color_at(self, at: Vec2, lens: Lens) -> Rgba {
  offset = at - @circus.center
  (distance, radius) = (offset.length(), @circus.radius)
  pulse = 0.8 + sin(lens.seconds * 3) * 0.2
  alarm = @overflow * pulse * exp((distance - radius + 6) * 0.4)
  lawn = colors.lawn + colors.lamplight * (exp(-distance * 0.075) * 0.45) + colors.alarm * alarm

  // The bare shelves show how far the fan opens when the branch is just full.
  in_fan = lens.cover((bearing(offset).abs() - full_opening / 2) * distance)
  var boards: F32 = 0
  for tier in 0..3 {
    boards += lens.line(distance - tier_edges[tier] * radius + 1, 1.6)
  }

  shelved = lawn.mix(colors.wood, boards * in_fan)
  color = shelved.mix(
    lantern_color(offset / (radius * 0.14), lens.pixel / (radius * 0.14)),
    lens.cover(distance - radius * 0.14),
  )
  color.with_alpha(lens.cover(distance - radius + 6))
}

// The reading room has a glass dome with ribs, and is lit from within. It has a radius of 1.
fn lantern_color(offset: Vec2, pixel: F32) -> Rgb {
  distance = offset.length()
  from_rib = sin(bearing(offset) * 6).abs() * distance / 6
  frame = min(from_rib, min((distance - 0.3).abs(), (distance - 0.96).abs() - 0.04))
  glass = colors.lamplight * (1.15 - distance * distance * 0.85)
  glass.mix(
    colors.wood,
    smoothstep(0.02 + pixel * 0.6, 0.02 - pixel * 0.6, frame) * smoothstep(0.2, 0.3, distance),
  )
}

// A fan that's just like its streets has wedges that line up with these arcs.
fn rim(branch: Branch, tastes: [Int]) -> List<Arc> {
  var arcs = List<Arc>(), from = -full_opening / 2
  for subject in Subject.all {
    to = from + full_opening * F32(tastes[Int(subject)]) / F32(tastes.sum())
    if to > from {
      arcs.push(Arc { circus: circus(branch), from, to, color: colors.of_subject(subject) })
    }

    from = to
  }

  arcs
}

fn Arc.color_at(self, at: Vec2, lens: Lens) -> Rgba? {
  offset = at - @circus.center
  on_rim = lens.line(offset.length() - @circus.radius + 11, 2.4)
  if on_rim == 0 { return none }
  beyond_ends = max(@from - bearing(offset), bearing(offset) - @to) * @circus.radius + 0.8
  @color.with_alpha(on_rim * lens.cover(beyond_ends) * 0.8)
}
