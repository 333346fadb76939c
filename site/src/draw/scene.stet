// The whole picture, drawn from the ground up.
import browser
import graphics { Frame, RenderPass }
import shading { Camera2d }
import ../layout/layout { Layout }
import ../rules/catalog { copies_of, subject_of, title_of }
import ../rules/network { Van }
import ../town/town { Town }
import ./colors
import ./focus { Focus }
import ./gardens
import ./ground { Ground }
import ./houses
import ./lens { Lens }
import ./rings { Ring }
import ./rounds { RoundLine }
import ./spines { Spines }
import ./threads { Thread }
import ./traffic

// A Scene has only what's needed for drawing, so it can be made again if the GPU is lost.
pub type Scene {
  ground: Ground,
  rounds: List<RoundLine>,
  layout: Layout,
  pub readonly spines: Spines,
  seconds: F64 = 0.0,
}

pub fn Scene.new(town: Town) -> Scene {
  layout = Layout(town, 0)
  spines = Spines(layout.books, town.library.collection.places)
  rounds = Van.all.map(van => RoundLine(town, van))
  Scene { ground: Ground(town), rounds, layout, spines }
}

pub fn Scene.advance(edit self, town: Town, part_tick: F64, seconds: F64) {
  @seconds += seconds
  for edit line in @rounds { line.follow(town) }
  @layout = Layout(town, F32(part_tick))
  @spines.glide(@layout.books, town.library.collection.places, F32(seconds))
}

pub fn Scene.draw(self, canvas: HTMLCanvasElement, town: Town, camera: Camera2d, focus: Focus) {
  frame = Frame(canvas)
  lens = Lens { camera, pixel: camera.size.y / F32(frame.height), seconds: F32(@seconds % 3600.0) }
  frame.render_to_screen(colors.fields, (edit pass) => {
    pass.camera = camera
    @ground.draw(edit pass, lens)
    houses.draw(edit pass, town, focus, lens)
    gardens.draw(edit pass, town, lens)
    @draw_rounds(edit pass, focus, lens)
    threads.draw(edit pass, @threads(town, focus), lens)
    traffic.draw_carriers(edit pass, @layout, lens)
    @spines.draw(edit pass, focus, lens)
    traffic.draw_cabs(edit pass, @layout, lens)
    rings.draw(edit pass, @rings(town, focus), lens)
  })
}

// The chosen round is drawn again, boldly, over the others.
fn Scene.draw_rounds(self, edit pass: RenderPass, focus: Focus, lens: Lens) {
  for line in @rounds { line.draw(edit pass, lens, is_bold: false) }
  if focus is :round(van, _) { @rounds[Int(van)].draw(edit pass, lens, is_bold: true) }
}

fn Scene.threads(self, town: Town, focus: Focus) -> List<Thread> {
  journeys = threads.of_requests(town, focus, book => @spines.place_of(book))
    + threads.of_transfers(town, focus, book => @spines.place_of(book))
  match focus {
    :book(book) => journeys + threads.of_travels(town, book)
    :round(van, some((stop, pointer))) => [threads.of_pen(van, stop, pointer)]
    :commutes(_) => threads.of_commutes(town)
    else => journeys
  }
}

fn Scene.rings(self, town: Town, focus: Focus) -> List<Ring> {
  match focus {
    :branch(branch) => [rings.around(branch, colors.cream)]
    :book(followed) => copies_of(title_of(followed)).map(book => Ring {
      center: @spines.place_of(book),
      radius: if book == followed { 22 } else { 15 },
      color: if book == followed {
        colors.cream
      } else {
        colors.of_subject(subject_of(title_of(book)))
      },
    })
    :round(van, pen) => {
      stops = if pen is some((stop, _)) { [stop] } else { town.library.fleet.duty(van).round }
      stops.map(stop => rings.around(stop, colors.of_van(van)))
    }
    :tastes(some(brush)) | :commutes(some(brush)) => {
      [Ring { center: brush.center, radius: brush.radius, color: colors.cream }]
    }
    else => []
  }
}
