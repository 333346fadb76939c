// A ring marks the brush, or something that has been picked out.
import gpu
import graphics { RenderPass }
import shading { Quad, Rgb, Vec2, smoothstep }
import ../city/plan { circus }
import ../rules/network { Branch }
import ./lens { Lens }

pub data Ring { center: Vec2, radius: F32, color: Rgb }

pub fn around(branch: Branch, color: Rgb) -> Ring {
  Ring { center: circus(branch).center, radius: circus(branch).radius - 5, color }
}

pub fn draw(edit pass: RenderPass, rings: [Ring], lens: Lens) {
  pass.draw_quads(
    gpu.Buffer.of(rings),
    :alpha,
    ring => Quad.square(ring.center, ring.radius + 6 + lens.pixel * 2),
    (pixel, ring) => {
      outside = (pixel.position_2d() - ring.center).length() - ring.radius
      line = lens.line(outside, max(1.2, lens.pixel * 1.8))
      shadow = smoothstep(5, 1, outside.abs()) * 0.6
      (ring.color * line).with_alpha(max(line, shadow))
    },
  )
}
