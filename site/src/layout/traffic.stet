// Where the vans and the people on foot are, at any moment between two ticks.
import shading { saturate, smoothstep, vec2 }
import ../city/plan { circus }
import ../city/route { Stance }
import ../city/streets { gate_of }
import ../rules/network { Branch, Van }
import ../service/fleet { loading_ticks }
import ../town/household { Household, walking_speed }
import ../town/town { Town }
import ./rack { rack_size }

pub const books_per_trailer = 12

// A van tows as many trailers as its load needs.
pub data Convoy { cab: Stance, trailers: List<Stance> }

// Each van has its own side of the road, so that rounds that share a street can both be seen.
pub fn lane_of(van: Van) -> F32 { 1.1 + F32(Int(van)) * 1.3 }

pub fn convoy(town: Town, van: Van, part_tick: F32) -> Convoy {
  duty = town.library.fleet.duty(van)
  hop = duty.hop
  if duty.is_parked() {
    return Convoy { cab: parking_space(van, hop.to), trailers: [] }
  }

  behind = town.map.route(gate_of(duty.came_from), hop.from)
  ahead = town.map.route(gate_of(hop.from), hop.to)
  driven = F32(town.now() - hop.leaves - loading_ticks) + part_tick
  progress = saturate(driven / F32(hop.arrives - hop.leaves - loading_ticks))

  // It stops just short of the gate, so that it faces the way it came even if it's to turn back.
  distance = behind.length - 1 + ahead.length * (progress + smoothstep(0, 1, progress)) / 2

  // The trailers follow the way that the van came, even while it's on its next hop.
  road = behind.then(ahead)
  trailers = List.filled_by(
    town.library.collection.load_of(van).ceil_div(books_per_trailer),
    k => road.stance(distance - 28 - F32(k) * (rack_size.x + 2), lane_of(van)),
  )

  Convoy { cab: road.stance(distance, lane_of(van)), trailers }
}

// Parked vans wait inside the gate, on either side of the path.
const parking_spaces = [vec2(-46, -22), vec2(-19, -15), vec2(19, -15), vec2(46, -22)]

fn parking_space(van: Van, branch: Branch) -> Stance {
  Stance { at: circus(branch).gate() + parking_spaces[Int(van)], heading: vec2(1, 0) }
}

// This is none for a household that's at home.
pub fn walker(town: Town, household: Household, part_tick: F32) -> Stance? {
  match household.doing {
    :at_home => none
    :going(walk, _) | :coming_home(walk) => {
      distance = (F32(town.now() - walk.began) + part_tick) * walking_speed
      walk.route.stance(distance, 1 + shading.random(household.reader) * 2)
    }
  }
}
