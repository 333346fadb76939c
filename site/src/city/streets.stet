// The street map: a grid that's bent to follow the river, with a circus cut out for each branch.
import math { tau }
import shading { Vec2, direction, exp, random, sin, vec2 }
import ../rules/network { Branch }
import ./plan { circus }
import ./route { Route }

const block: F32 = 56
const columns = 37
const rows = 22
const first_row_south = 11
const bridge_columns = [4, 9, 14, 22, 26, 32]
const junctions_per_circus = 24

// A junction is known by its position in `Streets.places`.
pub type Junction = Size

pub type StreetKind = lane | ring | bridge
pub data Street { from: Junction, to: Junction, kind: StreetKind }

// At a junction, this says which way a branch is, and how far.
data Signpost { next: Junction, distance: F32 }

// `signposts` has a list for each branch, with an entry for each junction that leads there.
pub type Streets {
  pub readonly places: List<Vec2> = [],
  pub readonly streets: List<Street> = [],
  signposts: List<List<Signpost?>> = [],
}

pub fn Streets.new() -> Streets {
  var map = Streets {}
  for branch in Branch.all { map.add_ring(branch) }
  map.add_grid()
  map.signposts = Branch.all.map(branch => map.signposts_to(gate_of(branch)))

  // A few scraps of street at the edge of town don't join up with the rest.
  map.streets = map.streets.filter(street => map.signposts[0][street.from] is not none)
  map
}

// The rings are laid first, and each starts at its gate.
pub fn gate_of(branch: Branch) -> Junction { Int(branch) * junctions_per_circus }

fn Streets.add_ring(edit self, branch: Branch) {
  (gate, ring) = (gate_of(branch), circus(branch))
  for k in 0..junctions_per_circus {
    angle = tau * (0.25 + F32(k) / F32(junctions_per_circus))
    @places.push(ring.center + direction(angle) * ring.radius)
    @streets.push(Street { from: gate + k, to: gate + (k + 1) % junctions_per_circus, kind: :ring })
  }
}

fn Streets.add_grid(edit self) {
  first = @places.size
  for row in 0..rows {
    for column in 0..columns {
      here = @places.size
      @places.push(grid_place(column, row))
      if column > 0 and random(here) > 0.07 { @join(here - 1, here, :lane) }
      if row == first_row_south {
        if bridge_columns.has(column) { @join(here - columns, here, :bridge) }
      } else if here - columns >= first and random(-here) > 0.2 {
        @join(here - columns, here, :lane)
      }
    }
  }
}

fn grid_place(column: Int, row: Int) -> Vec2 {
  bank = if row < first_row_south { -plan.river_half_width - 9 } else { plan.river_half_width + 9 }
  rows_inland = F32(row - first_row_south + (if row < first_row_south { 1 } else { 0 }))
  straight = plan.middle.x + F32(column - columns / 2) * block
  x = straight + sin(rows_inland * 0.42 + straight * 0.004) * rows_inland * 5
  bend = plan.river_bend(x) * exp(rows_inland.abs() * -0.12) + sin(x * 0.008) * rows_inland * 2.4
  vec2(x, plan.river_level + bank + rows_inland * block + bend)
}

// A street that would run into a circus ends at its ring road instead.
fn Streets.join(edit self, from: Junction, to: Junction, kind: StreetKind) {
  if plan.remoteness(@places[from].mix(@places[to], 0.5)) > 1 { return }
  match (@circus_over(from), @circus_over(to)) {
    (none, none) => @streets.push(Street { from, to, kind })
    (none, some(branch)) => @join_ring(from, @places[to], branch, kind)
    (some(branch), none) => @join_ring(to, @places[from], branch, kind)
    (some(_), some(_)) => {}
  }
}

fn Streets.circus_over(self, junction: Junction) -> Branch? {
  Branch.all.first_where(branch => circus(branch).distance_to(@places[junction]) < 20)
}

fn Streets.join_ring(edit self, from: Junction, toward: Vec2, branch: Branch, kind: StreetKind) {
  aim = @places[from].mix(toward, 0.6)
  ring = List.filled_by(junctions_per_circus, k => gate_of(branch) + k)
  to = ring.min_by(junction => (@places[junction] - aim).length()) else panic("a ring is empty")
  @streets.push(Street { from, to, kind })
}

// Spreads outward from the goal, and revisits a junction whenever a shorter way to it turns up.
fn Streets.signposts_to(self, goal: Junction) -> List<Signpost?> {
  neighbors = @neighbors()
  var signposts: List<Signpost?> = List.filled(@places.size, none)
  var frontier = Deque<(Junction, F32)>()
  signposts[goal] = Signpost { next: goal, distance: 0 }
  frontier.push_back((goal, 0))
  while frontier.pop_front() is some((here, so_far)) {
    for there in neighbors[here] {
      distance = so_far + (@places[there] - @places[here]).length()
      if signposts[there] is some(known) and known.distance <= distance { continue }
      signposts[there] = Signpost { next: here, distance }
      frontier.push_back((there, distance))
    }
  }

  signposts
}

fn Streets.neighbors(self) -> List<List<Junction>> {
  var neighbors: List<List<Junction>> = List.filled(@places.size, [])
  for street in @streets {
    neighbors[street.from].push(street.to)
    neighbors[street.to].push(street.from)
  }

  neighbors
}

fn Streets.signpost(self, at: Junction, branch: Branch) -> Signpost {
  @signposts[Int(branch)][at] else panic("junction {at} isn't on a street")
}

// The length of the shortest way from a junction to a branch's gate.
pub fn Streets.distance(self, from: Junction, to: Branch) -> F32 { @signpost(from, to).distance }

pub fn Streets.route(self, from: Junction, to: Branch) -> Route {
  var here = from, corners: List<Vec2> = [@places[from]]
  while here != gate_of(to) {
    here = @signpost(here, to).next
    corners.push(@places[here])
  }

  Route(corners)
}
