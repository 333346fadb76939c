// The books. Each one has a single spine in the picture, which glides to wherever the book belongs.
import gpu
import graphics { RenderPass }
import shading { Quad, Rgb, Rgba, Vec2, exp, random, smoothstep, white }
import ../layout/pose { Pose }
import ../rules/catalog { Book, Title, subject_of, title_of }
import ../rules/collection { Place }
import ./colors
import ./focus { Focus }
import ./lens { Lens, local }

// `style` is a random number that's the same for every copy of a title.
data Spine { pose: Pose, color: Rgb, style: F32, light: F32 = 1 }

// `seconds_here` is how long each book has been at its place in `places`.
pub type Spines { spines: List<Spine>, places: List<Place>, seconds_here: List<F32> }

pub fn Spines.new(poses: [Pose], places: [Place]) -> Spines {
  spines = List.filled_by(poses.size, book => Spine {
    pose: poses[book],
    color: binding(title_of(book)),
    style: random(title_of(book) + 2000),
  })

  Spines { spines, places, seconds_here: List.filled(poses.size, 9) }
}

// Each title is bound in a lighter or a darker shade of its subject's color.
fn binding(title: Title) -> Rgb {
  color = colors.of_subject(subject_of(title))
  shade = random(title + 1000)
  if shade < 0.75 { color * (0.5 + shade * 0.7) } else { color.mix(white, (shade - 0.75) * 0.7) }
}

// A book that's carried has to keep up with its van or its reader, so once it has had time to get
// there, it holds on tight. Books set off at slightly different times, so a load moves as a stream.
pub fn Spines.glide(edit self, goals: [Pose], places: [Place], seconds: F32) {
  easing = 1 - exp(-seconds * 5)
  for book, place in places {
    if place != @places[book] {
      (@places[book], @seconds_here[book]) = (place, -0.5 * random(book))
    }

    @seconds_here[book] += seconds
    if @seconds_here[book] < 0 { continue }

    grip = if place is :van(_) | :reader(_) { smoothstep(0.3, 1, @seconds_here[book]) } else { 0 }
    @spines[book].pose = @spines[book].pose.mix(goals[book], max(easing, grip))
  }
}

pub fn Spines.place_of(self, book: Book) -> Vec2 { @spines[book].pose.at }

pub fn Spines.poses(self) -> List<Pose> { @spines.map(spine => spine.pose) }

pub fn Spines.draw(self, edit pass: RenderPass, focus: Focus, lens: Lens) {
  shown =
    List.filled_by(@spines.size, book => Spine { ..@spines[book], light: focus.light_on(book) })
  pass.draw_quads(
    gpu.Buffer.of(shown),
    :alpha,
    spine => spine.quad(lens),
    (pixel, spine) => spine.color_at(pixel.position_2d(), lens),
  )
}

fn Spine.quad(self, lens: Lens) -> Quad {
  Quad {
    center: @pose.at,
    across: @pose.up * (@pose.length / 2 + lens.pixel),
    down: @pose.up.perpendicular() * (@pose.width * (1 + @pose.flare) / 2 + lens.pixel),
  }
}

// A spine is rounded, and has gilt bands at its head and foot with a label between them.
fn Spine.color_at(self, at: Vec2, lens: Lens) -> Rgba {
  spot = local(at, @pose.at, @pose.up)
  half_length = max(@pose.length / 2, 0.001)
  half_width = max(@pose.width / 2 * (1 + @pose.flare * spot.x / half_length), 0.001)
  (along, across) = (spot.x / half_length, min((spot.y / half_width).abs(), 1))

  cloth = @color * ((1.12 - across * across * 0.5) * (0.86 + along * 0.16))
  bands = lens.line((along.abs() - 0.72 - @style * 0.12) * half_length, 0.55)
  label = lens.line((along - 0.3 + @style * 0.2) * half_length, half_length * (0.2 + @style * 0.25))
    * lens.line(spot.y, half_width * 1.3)
  paper = if shading.fract(@style * 7) < 0.5 { cloth * 0.35 } else { cloth.mix(colors.cream, 0.45) }
  color = cloth.mix(paper, label).mix(colors.lamplight, bands * 0.7)
  colors.slate.mix(color, @light)
    .with_alpha(lens.line(spot.y, half_width * 2) * lens.line(spot.x, half_length * 2))
}
