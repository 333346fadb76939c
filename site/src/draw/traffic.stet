// The carts, the vans with their trailers, and the readers in the streets.
import gpu
import graphics { RenderPass }
import shading { Quad, Rgb, Rgba, Vec2, smoothstep, vec2 }
import ../city/route { Stance }
import ../layout/layout { Layout }
import ../layout/rack { cart_stance, carts_per_branch, rack_size }
import ../rules/network { Branch, Van }
import ./colors
import ./lens { Lens, local, outside_box }

data Vehicle { stance: Stance, paint: Rgb }

// Everything that carries books, and so is drawn under them.
pub fn draw_carriers(edit pass: RenderPass, layout: Layout, lens: Lens) {
  trailers = Van.all.flat_map(van => {
    layout.convoys[Int(van)].trailers.map(stance => Vehicle { stance, paint: colors.of_van(van) })
  })

  draw_walkers(edit pass, layout.walkers, lens)
  draw_racks(edit pass, Branch.all.flat_map(carts_at) + trailers, lens)
}

fn carts_at(branch: Branch) -> List<Vehicle> {
  List.filled_by(carts_per_branch, k => Vehicle {
    stance: cart_stance(branch, k),
    paint: colors.wood,
  })
}

fn draw_walkers(edit pass: RenderPass, walkers: [Stance], lens: Lens) {
  pass.draw_quads(
    gpu.Buffer.of(walkers),
    :alpha,
    walker => Quad.square(walker.at, 2 + lens.pixel),
    (pixel, walker) => {
      distance = (pixel.position_2d() - walker.at).length()
      colors.cream.with_alpha(lens.cover(distance - 1.5) * 0.6)
    },
  )
}

// A cart or a trailer is a dark tray with a painted rim.
fn draw_racks(edit pass: RenderPass, racks: [Vehicle], lens: Lens) {
  pass.draw_quads(
    gpu.Buffer.of(racks),
    :alpha,
    rack => Quad.square(rack.stance.at, rack_size.x * 0.6),
    (pixel, rack) => {
      outside = outside_box(rack.spot(pixel.position_2d()), rack_size / 2, 2)
      rack.paint.mix(colors.lawn * 0.6, lens.cover(outside + 1)).with_alpha(lens.cover(outside))
    },
  )
}

// These are drawn over the books, so that a van that turns back isn't hidden by its own load.
pub fn draw_cabs(edit pass: RenderPass, layout: Layout, lens: Lens) {
  cabs = gpu.Buffer.of(Van.all.map(van => Vehicle {
    stance: layout.convoys[Int(van)].cab,
    paint: colors.of_van(van),
  }))

  pass.draw_quads(
    cabs,
    :add,
    cab => Quad.square(cab.stance.at + cab.stance.heading * 40, 44),
    (pixel, cab) => headlights(cab.spot(pixel.position_2d())),
  )
  pass.draw_quads(
    cabs,
    :alpha,
    cab => Quad.square(cab.stance.at, 16),
    (pixel, cab) => cab_color(cab.spot(pixel.position_2d()), cab.paint, lens),
  )
}

fn Vehicle.spot(self, at: Vec2) -> Vec2 { local(at, @stance.at, @stance.heading) }

fn headlights(spot: Vec2) -> Rgba {
  ahead = spot.x - 10
  in_beam = smoothstep(ahead * 0.34 + 7, ahead * 0.1 + 2, spot.y.abs()) * smoothstep(0, 2, ahead)
  colors.lamplight.with_alpha(in_beam * smoothstep(66, -20, ahead).powi(2) * 0.55)
}

fn cab_color(spot: Vec2, paint: Rgb, lens: Lens) -> Rgba {
  body = outside_box(spot, vec2(11.5, 6.6), 3)
  windshield = outside_box(spot - vec2(5.4 - spot.y * spot.y * 0.04, 0), vec2(1.7, 5.2), 1)
  roof = outside_box(spot + vec2(3.6, 0), vec2(6.2, 4.8), 1.5)
  shell = (paint * 0.68).mix(paint, lens.cover(roof)).mix(colors.water, lens.cover(windshield))
  colors.lawn.mix(shell, lens.cover(body)).with_alpha(lens.cover(body - 1))
}
