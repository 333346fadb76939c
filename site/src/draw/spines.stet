// The books. Each one has a single spine in the picture, which glides to wherever the book belongs.
import gpu
import graphics { RenderPass }
import shading { Quad, Rgb, Rgba, Vec2, black, exp, random, smoothstep, white }
import ../layout/pose { Pose }
import ../rules/catalog { Book, Title, subject_of, title_of }
import ./colors
import ./lens { Lens, local }

// `style` is a random number that's the same for every copy of a title.
data Spine { pose: Pose, color: Rgb, style: F32 }

pub type Spines { spines: List<Spine> }

pub fn Spines.new(poses: [Pose]) -> Spines {
  spines = List.filled_by(poses.size, book => Spine {
    pose: poses[book],
    color: binding(title_of(book)),
    style: random(title_of(book) + 2000),
  })

  Spines { spines }
}

// Each title is bound in a lighter or a darker shade of its subject's color.
fn binding(title: Title) -> Rgb {
  color = colors.of_subject(subject_of(title))
  shade = random(title + 1000)
  if shade < 0.75 { color * (0.5 + shade * 0.7) } else { color.mix(white, (shade - 0.75) * 0.7) }
}

pub fn Spines.glide(edit self, goals: [Pose], seconds: F32) {
  share = 1 - exp(-seconds * 5)
  for book, edit spine in @spines { spine.pose = spine.pose.mix(goals[book], share) }
}

pub fn Spines.draw(self, edit pass: RenderPass, lens: Lens) {
  pass.draw_quads(
    gpu.Buffer.of(@spines),
    :alpha,
    spine => spine.quad(lens),
    (pixel, spine) => spine.color_at(pixel.position_2d(), lens),
  )
}

fn Spine.quad(self, lens: Lens) -> Quad {
  Quad {
    center: @pose.at,
    across: @pose.up * (@pose.length / 2 + lens.pixel),
    down: @pose.up.perpendicular() * (@pose.width * (1 + @pose.flare) / 2 + lens.pixel),
  }
}

// A spine is rounded, and has gilt bands at its head and foot with a label between them.
fn Spine.color_at(self, at: Vec2, lens: Lens) -> Rgba {
  spot = local(at, @pose.at, @pose.up)
  half_length = max(@pose.length / 2, 0.001)
  half_width = max(@pose.width / 2 * (1 + @pose.flare * spot.x / half_length), 0.001)
  (along, across) = (spot.x / half_length, min((spot.y / half_width).abs(), 1))

  cloth = @color * ((1.12 - across * across * 0.5) * (0.86 + along * 0.16))
  bands = lens.line((along.abs() - 0.72 - @style * 0.12) * half_length, 0.55)
  label = lens.line((along - 0.3 + @style * 0.2) * half_length, half_length * (0.2 + @style * 0.25))
    * lens.line(spot.y, half_width * 1.3)
  paper = if shading.fract(@style * 7) < 0.5 { cloth * 0.35 } else { cloth.mix(colors.cream, 0.45) }
  color = cloth.mix(paper, label).mix(colors.lamplight, bands * 0.7)
  color.with_alpha(lens.line(spot.y, half_width * 2) * lens.line(spot.x, half_length * 2))
}
