// Each roof has the color of its household's taste, and a lamp is lit wherever a book is being
// read.
import gpu
import graphics { RenderPass }
import shading { Quad, Rgb, Rgba, Vec2, black, exp, random, smoothstep, vec2 }
import ../town/household { Household }
import ../town/town { Town }
import ./colors
import ./focus { Focus }
import ./lens { Lens, local, outside_box }

// `front` points at the street, and `lamp` is 1 if it's lit.
data Roof { at: Vec2, front: Vec2, half_size: Vec2, color: Rgb, lamp: F32 }

// How strongly a roof shows its color. They're usually muted, to leave the stage to the books.
fn emphasis(household: Household, focus: Focus) -> F32 {
  match focus {
    :tastes(_) => 2.8
    :subject(subject) => if subject == household.taste { 3 } else { 0.2 }
    :commutes(_) => if household.commute is not none { 4 } else { 0.3 }
    :branch(branch) => if branch == household.house.local { 2.8 } else { 0.3 }
    :round(_, _) => 0.5
    else => 1
  }
}

fn roof_of(household: Household, focus: Focus) -> Roof {
  (house, seed) = (household.house, 4 * household.reader)
  tint = (0.09 + random(seed) * 0.13) * emphasis(household, focus)
  Roof {
    at: house.at,
    front: (house.doorstep - house.at) / 12.5,
    half_size: vec2(4.2 + random(seed + 1) * 1.6, 4.6 + random(seed + 2) * 1.1),
    color: colors.slate.mix(colors.of_subject(household.taste), tint),
    lamp: if household.doing is :at_home and not household.bag.is_empty() { 1 } else { 0 },
  }
}

pub fn draw(edit pass: RenderPass, town: Town, focus: Focus, lens: Lens) {
  roofs = gpu.Buffer.of(town.households.map(household => roof_of(household, focus)))
  pass.draw_quads(
    roofs,
    :alpha,
    roof => Quad { center: roof.at, across: roof.front * 9, down: roof.front.perpendicular() * 9 },
    (pixel, roof) => roof.color_at(pixel.position_2d(), lens),
  )
  pass.draw_quads(
    roofs,
    :add,
    roof => Quad.square(roof.window(), 16 * roof.lamp),
    (pixel, roof) => {
      distance = (pixel.position_2d() - roof.window()).length()
      spill = exp(-distance * 0.3) * smoothstep(16, 8, distance) * 0.5
      colors.lamplight.with_alpha(lens.cover(distance - 1.3) * 0.8 + spill)
    },
  )
}

fn Roof.window(self) -> Vec2 { @at + @front * (@half_size.x - 0.6) }

// A roof is hipped, and each of its four slopes is lit by how far it faces the west.
fn Roof.color_at(self, at: Vec2, lens: Lens) -> Rgba {
  spot = local(at, @at, @front)
  inset = @half_size - spot.abs()
  on_gable = lens.cover(inset.y * 1.6 - inset.x)
  slope = (@front * (lens.cover(-spot.x) * 2 - 1)).mix(
    @front.perpendicular() * shading.sign(spot.y),
    on_gable,
  )
  lit = @color * (0.8 - slope.dot(vec2(0.26, 0.3)))

  roof = lens.cover(outside_box(spot, @half_size, 0.5))
  shadow = smoothstep(1.5, -1, outside_box(local(at - 1.4, @at, @front), @half_size, 1)) * 0.5
  black.mix(lit, roof).with_alpha(max(roof, shadow))
}
