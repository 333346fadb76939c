// Each van's round is a line along the streets, with pulses that show which way it goes.
import gpu
import graphics { RenderPass }
import shading { Quad, Rgb, Rgba, Vec2, fract }
import ../city/streets { Streets, gate_of }
import ../layout/traffic { lane_of }
import ../rules/network { Branch, Van }
import ../town/town { Town }
import ./colors
import ./lens { Lens, distance_to_segment }

const stitch_length: F32 = 7

// A short straight piece of a line, which starts `along` units from a stop.
data Stitch { from: Vec2, to: Vec2, along: F32 }

pub type RoundLine { van: Van, stops: List<Branch>, stitches: gpu.Buffer<Stitch> }

pub fn RoundLine.new(town: Town, van: Van) -> RoundLine {
  stops = town.library.fleet.duty(van).round
  var stitches = List<Stitch>()
  for k, stop in stops {
    stitches.append(stitch_leg(town.map, stop, stops[(k + 1) % stops.size], lane_of(van)))
  }

  RoundLine { van, stops, stitches: gpu.Buffer.of(stitches) }
}

fn stitch_leg(map: Streets, from: Branch, to: Branch, lane: F32) -> List<Stitch> {
  route = map.route(gate_of(from), to)
  List.filled_by((route.length / stitch_length).ceil().to_int_clamped(0, 9999), k => {
    along = F32(k) * stitch_length
    end = min(along + stitch_length, route.length)
    Stitch { from: route.stance(along, lane).at, to: route.stance(end, lane).at, along }
  })
}

// The line is only stitched again when its round has been redrawn.
pub fn RoundLine.follow(edit self, town: Town) {
  if @stops != town.library.fleet.duty(@van).round { self = RoundLine(town, @van) }
}

pub fn RoundLine.draw(self, edit pass: RenderPass, lens: Lens, is_bold: Bool) {
  width: F32 = if is_bold { 3.6 } else { 1.9 }
  paint = colors.of_van(@van) * (if is_bold { 1 } else { 0.5 })
  pass.draw_quads(
    @stitches,
    :alpha,
    stitch => Quad.stroke(stitch.from, stitch.to, width / 2 + lens.pixel),
    (pixel, stitch) => stitch.color_at(pixel.position_2d(), paint, width, lens),
  )
}

fn Stitch.color_at(self, at: Vec2, paint: Rgb, width: F32, lens: Lens) -> Rgba {
  along = @along + (at - @from).dot((@to - @from).normalize_or_zero())
  pulse = fract(along / 70 - lens.seconds * 0.5).powi(3)
  (paint * (0.45 + pulse * 0.55)).with_alpha(lens.line(distance_to_segment(at, @from, @to), width))
}
