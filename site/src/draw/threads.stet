// A thread is a curve of light through the air, with a bead or dashes that run from one end to the
// other.
import gpu
import graphics { RenderPass }
import shading { Rgb, Rgba, Vec2, fract, random, smoothstep, vec2 }
import ../city/plan { circus }
import ../layout/rack { cart_number, cart_stance }
import ../rules/catalog { Book, subject_of, title_of }
import ../rules/network { Branch, Van }
import ../town/town { Town }
import ./colors
import ./focus { Focus }
import ./lens { Lens }

const segments = 24

// The length on the map of a dash and the gap after it.
const dash_pitch: F32 = 16

// `bow` is how far it bends to its left, as a share of its length.
pub data Thread {
  from: Vec2,
  to: Vec2,
  color: Rgb,
  bow: F32,
  width: F32 = 1,
  phase: F32 = 0,
  is_dashed: Bool = false,
}

// Each request pulls on its copy, wherever that has got to.
pub fn of_requests(town: Town, focus: Focus, place_of: fn(Book) -> Vec2) -> List<Thread> {
  town.library.errands.map(errand => Thread {
    from: place_of(errand.book),
    to: cart_stance(errand.request.pickup, cart_number(:held(errand.request.reader))).at,
    color: color_of(errand.book, errand.request.pickup, focus),
    bow: 0.08 + random(errand.book) * 0.16,
    phase: random(-errand.book),
  })
}

// A transfer's thread is dashed, and ends at the returns cart that it will join.
pub fn of_transfers(town: Town, focus: Focus, place_of: fn(Book) -> Vec2) -> List<Thread> {
  town.library.collection.transfers.map((book, to) => Thread {
    from: place_of(book),
    to: cart_stance(to, cart_number(:returns)).at,
    color: color_of(book, to, focus),
    bow: -0.08 - random(book) * 0.16,
    width: 1.6,
    phase: random(-book),
    is_dashed: true,
  })
}

fn color_of(book: Book, bound_for: Branch, focus: Focus) -> Rgb {
  strength: F32 = match focus {
    :everything => 0.3
    :subject(subject) if subject == subject_of(title_of(book)) => 1
    :branch(branch) if branch == bound_for => 1
    :book(followed) if title_of(followed) == title_of(book) => 3
    else => 0.03
  }

  colors.of_subject(subject_of(title_of(book))) * strength
}

// One commuter in three is enough to show the flow.
pub fn of_commutes(town: Town) -> List<Thread> {
  town.households.filter_map(household => {
    if household.reader % 3 != 0 { return none }
    Thread {
      from: household.house.at,
      to: circus(try household.commute).desk(),
      color: colors.lamplight * 0.22,
      bow: 0.14,
      phase: random(household.reader),
    }
  })
}

// The way that a book has come, from each branch that shelved it to the next.
pub fn of_travels(town: Town, book: Book) -> List<Thread> {
  stops = town.chronicle.travels[book].map(branch => circus(branch).center)
  List.filled_by(stops.size - 1, k => Thread {
    from: stops[k],
    to: stops[k + 1],
    color: colors.cream * (0.9 * F32(k + 1) / F32(stops.size)),
    bow: 0.2,
    width: 2,
  })
}

// The line from the latest stop of a round that's being drawn to the pointer.
pub fn of_pen(van: Van, stop: Branch, pointer: Vec2) -> Thread {
  Thread {
    from: circus(stop).gate(),
    to: pointer,
    color: colors.of_van(van) * 2,
    bow: 0.05,
    width: 2.5,
  }
}

pub fn draw(edit pass: RenderPass, threads: [Thread], lens: Lens) {
  buffer = gpu.Buffer.of(threads)
  pass.draw(
    :triangle_strip,
    2 * (segments + 1),
    threads.size,
    :add,
    (corner, k) => {
      (along, side) = (F32(corner / 2) / F32(segments), F32(corner % 2) * 2 - 1)
      (at, across) = buffer.items()[k].edge(along, side, lens)
      (lens.camera.project(at), vec2(along, across))
    },
    (_, spot, k) => buffer.items()[k].color_at(spot.x, spot.y, lens),
  )
}

// A place on one edge of the strip that the thread is drawn on, and how far it is from the middle.
fn Thread.edge(self, along: F32, side: F32, lens: Lens) -> (Vec2, F32) {
  sideways = (@from - @to).perpendicular() * (4 * @bow)
  middle = @from.mix(@to, along) + sideways * (along * (1 - along))
  normal = (@to - @from + sideways * (1 - 2 * along)).normalize_or_zero().perpendicular()
  across = side * (@width * 1.5 + lens.pixel)
  (middle + normal * across, across)
}

fn Thread.color_at(self, along: F32, across: F32, lens: Lens) -> Rgba {
  if @is_dashed {
    // The dashes are counted from the far end, which stays still while the book moves.
    cycle = fract((1 - along) * (@to - @from).length() / dash_pitch + lens.seconds + @phase)
    return @color.with_alpha(
      lens.line(across, @width) * lens.line((cycle - 0.5) * dash_pitch, dash_pitch / 2)
    )
  }

  behind_bead = fract(lens.seconds * 0.22 + @phase - along)
  bead = smoothstep(0.14, 0, behind_bead).powi(2) * smoothstep(0, 0.006, behind_bead)
  (@color * (0.3 + bead * 2.4)).with_alpha(lens.line(across, @width * (0.8 + bead)))
}
