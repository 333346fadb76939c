// The vans with their trailers, and the readers in the streets.
import gpu
import graphics { RenderPass }
import shading { Quad, Rgb, Rgba, Vec2, smoothstep, vec2 }
import ../city/route { Stance }
import ../layout/layout { Layout }
import ../layout/rack { rack_size }
import ../rules/network { Van }
import ./colors
import ./gardens { rack_color }
import ./lens { Lens, local, outside_box }

data Vehicle { stance: Stance, paint: Rgb }

pub fn draw(edit pass: RenderPass, layout: Layout, lens: Lens) {
  pass.draw_quads(
    gpu.Buffer.of(layout.walkers),
    :alpha,
    walker => Quad.square(walker.at, 2 + lens.pixel),
    (pixel, walker) => colors.cream.with_alpha(
      lens.cover((pixel.position_2d() - walker.at).length() - 1.5) * 0.6
    ),
  )

  var cabs = List<Vehicle>(), trailers = List<Vehicle>()
  for number, convoy in layout.convoys {
    paint = colors.of_van(Van.all[number])
    cabs.push(Vehicle { stance: convoy.cab, paint })
    for stance in convoy.trailers { trailers.push(Vehicle { stance, paint }) }
  }

  pass.draw_quads(
    gpu.Buffer.of(trailers),
    :alpha,
    trailer => Quad.square(trailer.stance.at, rack_size.x * 0.6),
    (pixel, trailer) => rack_color(trailer.spot(pixel.position_2d()), trailer.paint, lens),
  )
  pass.draw_quads(
    gpu.Buffer.of(cabs),
    :add,
    cab => Quad.square(cab.stance.at + cab.stance.heading * 40, 44),
    (pixel, cab) => headlights(cab.spot(pixel.position_2d())),
  )
  pass.draw_quads(
    gpu.Buffer.of(cabs),
    :alpha,
    cab => Quad.square(cab.stance.at, 16),
    (pixel, cab) => cab_color(cab.spot(pixel.position_2d()), cab.paint, lens),
  )
}

fn Vehicle.spot(self, at: Vec2) -> Vec2 { local(at, @stance.at, @stance.heading) }

fn headlights(spot: Vec2) -> Rgba {
  ahead = spot.x - 10
  in_beam = smoothstep(ahead * 0.34 + 7, ahead * 0.1 + 2, spot.y.abs()) * smoothstep(0, 2, ahead)
  colors.lamplight.with_alpha(in_beam * smoothstep(66, -20, ahead).powi(2) * 0.55)
}

fn cab_color(spot: Vec2, paint: Rgb, lens: Lens) -> Rgba {
  body = outside_box(spot, vec2(11.5, 6.6), 3)
  windshield = outside_box(spot - vec2(5.4 - spot.y * spot.y * 0.04, 0), vec2(1.7, 5.2), 1)
  roof = outside_box(spot + vec2(3.6, 0), vec2(6.2, 4.8), 1.5)
  shell = (paint * 0.68).mix(paint, lens.cover(roof)).mix(colors.water, lens.cover(windshield))
  colors.lawn.mix(shell, lens.cover(body)).with_alpha(lens.cover(body - 1))
}
