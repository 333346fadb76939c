// The land, the river, the streets and the trees, none of which ever change.
import gpu
import graphics { RenderPass }
import shading { Quad, Rgb, Rgba, Vec2, black, noise, smoothstep, vec2 }
import ../city/lots { Tree }
import ../city/plan
import ../town/town { Town }
import ./colors
import ./lens { Lens, distance_to_segment }

data Road { from: Vec2, to: Vec2, half_width: F32 }

pub type Ground { roads: gpu.Buffer<Road>, trees: gpu.Buffer<Tree> }

pub fn Ground.new(town: Town) -> Ground {
  roads = town.map.streets.map(street => Road {
    from: town.map.places[street.from],
    to: town.map.places[street.to],
    half_width: if street.kind == :lane { 3.2 } else { 5 },
  })

  Ground { roads: gpu.Buffer.of(roads), trees: gpu.Buffer.of(town.trees) }
}

pub fn Ground.draw(self, edit pass: RenderPass, lens: Lens) {
  pass.fill(pixel => land_and_water(pixel.position_2d(), lens))
  pass.draw_quads(
    @roads,
    :alpha,
    road => Quad.stroke(road.from, road.to, road.half_width + lens.pixel),
    (pixel, road) => road.color_at(pixel.position_2d(), lens),
  )
  pass.draw_quads(
    @trees,
    :alpha,
    tree => Quad.square(tree.at, tree.radius * 1.5),
    (pixel, tree) => tree_color(tree, pixel.position_2d(), lens),
  )
}

// The city fades into the dark at its edge, so the map has no border.
pub fn haze(at: Vec2) -> F32 { smoothstep(0.78, 1.25, plan.remoteness(at)) }

fn land_and_water(at: Vec2, lens: Lens) -> Rgb {
  land = colors.land.mix(colors.fields, haze(at))
  shore = plan.distance_to_river(at)
  if shore > 4 { return land }

  // The ripples are drawn out along the current, and catch the lamps near the banks.
  flow = vec2(at.x * 0.03 - lens.seconds * 0.25, (at.y - plan.river_bend(at.x)) * 0.33)
  ripples = noise(flow) * noise(flow * vec2(1.7, 1.3) + vec2(lens.seconds * 0.15, 9))
  glints = smoothstep(0.45, 0.8, ripples) * (0.03 + smoothstep(-16, 0, shore) * 0.1)
  water = colors.water * (0.75 + ripples * 0.9) + colors.lamplight * glints * (1 - haze(at))
  bank = land.mix(colors.road * 1.5, lens.cover(shore - 1.5) * (1 - haze(at)))
  bank.mix(water * (1 - haze(at) * 0.35), lens.cover(shore))
}

fn Road.color_at(self, at: Vec2, lens: Lens) -> Rgba {
  color = colors.road.mix(colors.fields, haze(at))
  color.with_alpha(lens.cover(distance_to_segment(at, @from, @to) - @half_width))
}

fn tree_color(tree: Tree, at: Vec2, lens: Lens) -> Rgba {
  offset = (at - tree.at) / tree.radius
  tufts = noise(offset * 2.2 + tree.at)
  crown = lens.cover((offset.length() - 0.8 - tufts * 0.3) * tree.radius)
  shadow = smoothstep(1.2, 0.6, (offset - 0.25).length()) * 0.4
  light = 0.55 + tufts * 0.35 - (offset.x + offset.y) * 0.28
  leaves = (colors.leaves * light).mix(colors.fields, haze(tree.at) * 0.7)
  black.mix(leaves, crown).with_alpha(max(crown, shadow))
}
