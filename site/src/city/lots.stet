// Houses line the streets wherever there's room, and trees fill what's left.
import shading { Vec2, noise, random, vec2 }
import ../rules/network { Branch }
import ./plan { circus }
import ./streets { Junction, Street, Streets }

// A house's people step into the street at `doorstep`, and walk on to `junction`. `local` is the
// branch that's the shortest walk from there.
pub data House { at: Vec2, doorstep: Vec2, junction: Junction, local: Branch }

pub data Tree { at: Vec2, radius: F32 }

pub data Lots { houses: List<House>, trees: List<Tree> }

const frontage: F32 = 13
const setback: F32 = 12.5

pub fn Lots.new(map: Streets) -> Lots {
  var ground = Ground { is_taken: List.filled(ground_columns * ground_rows, false) }
  for street in map.streets { ground.pave(map.places[street.from], map.places[street.to]) }

  var houses = List<House>()
  for street in map.streets { build_along(street, map, edit ground, edit houses) }
  Lots { houses, trees: plant_trees(edit ground) }
}

fn build_along(street: Street, map: Streets, edit ground: Ground, edit houses: List<House>) {
  (from, to) = (map.places[street.from], map.places[street.to])
  along = (to - from).normalize_or_zero()
  plots = max(((to - from).length() / frontage).to_int_clamped(0, 99), 2)
  for plot in 0..plots {
    share = (F32(plot) + 0.5) / F32(plots)
    doorstep = from.mix(to, share)
    junction = if share < 0.5 { street.from } else { street.to }
    for side in [setback, -setback] {
      at = doorstep + along.perpendicular() * side
      if is_built_up(at) and ground.occupy(at, 5.8) {
        houses.push(House { at, doorstep, junction, local: local_branch(map, junction) })
      }
    }
  }
}

fn local_branch(map: Streets, from: Junction) -> Branch {
  Branch.all.min_by(branch => map.distance(from, branch)) else panic("there are no branches")
}

fn is_open_land(at: Vec2) -> Bool {
  plan.distance_to_river(at) > 9 and Branch.all.all(branch => circus(branch).distance_to(at) > 8)
}

// The city has a few parks, and thins out toward its edge.
fn is_built_up(at: Vec2) -> Bool {
  is_park = noise(at * 0.009 + vec2(3, 7)) > 0.8
  is_open_land(at) and not is_park and plan.remoteness(at) < 0.84 + noise(at * 0.21) * 0.24
}

fn plant_trees(edit ground: Ground) -> List<Tree> {
  var trees = List<Tree>()
  for k in 0..14_000 {
    at = plan.middle + (vec2(random(3 * k), random(3 * k + 1)) - 0.5) * vec2(2300, 1500)
    radius = 4.5 + random(3 * k + 2) * 5
    is_wooded = plan.remoteness(at) < 0.8 + noise(at * 0.008).powi(2) * 0.6
    if is_wooded and is_open_land(at) and ground.occupy(at, radius * 0.75) {
      trees.push(Tree { at, radius })
    }
  }

  trees
}

// ## Keeping things apart

const cell_width: F32 = 2.5
const ground_columns = 960
const ground_rows = 640

// Which small squares of the map have something on them.
type Ground { is_taken: List<Bool> }

fn Ground.pave(edit self, from: Vec2, to: Vec2) {
  steps = ((to - from).length() / 4).to_int_clamped(1, 99)
  for step in 0..=steps {
    for cell in cells_under(from.mix(to, F32(step) / F32(steps)), 4.5) { @is_taken[cell] = true }
  }
}

// Takes a round plot, unless some of it is taken already.
fn Ground.occupy(edit self, center: Vec2, radius: F32) -> Bool {
  cells = cells_under(center, radius)
  if cells.any(cell => @is_taken[cell]) { return false }
  for cell in cells { @is_taken[cell] = true }
  true
}

fn cells_under(center: Vec2, radius: F32) -> List<Int> {
  middle = (center - plan.middle) / cell_width + vec2(F32(ground_columns), F32(ground_rows)) / 2
  reach = radius / cell_width
  var cells = List<Int>()
  for row in (middle.y - reach).to_int_clamped()..=(middle.y + reach).to_int_clamped() {
    for column in (middle.x - reach).to_int_clamped()..=(middle.x + reach).to_int_clamped() {
      if (vec2(F32(column), F32(row)) + 0.5 - middle).length() < reach {
        cells.push(row * ground_columns + column)
      }
    }
  }

  cells
}
