// The lie of the land. Places are Vec2s, with y running down, and a house is about 12 units wide.
import shading { Vec2, noise, sin, vec2 }
import ../rules/network { Branch }

// The part of the map that has all of the branches in it.
pub const middle = vec2(900, 510)
pub const extent = vec2(1680, 900)

// Each branch stands in a circus, which is a round garden with a road around it.
pub data Circus { center: Vec2, radius: F32 }

pub table circus(branch: Branch) -> Circus {
  :highgate    => Circus { center: vec2(250, 300), radius: 132 }
  :observatory => Circus { center: vec2(630, 205), radius: 128 }
  :central     => Circus { center: vec2(1075, 245), radius: 162 }
  :larkfield   => Circus { center: vec2(1535, 300), radius: 132 }
  :wharf       => Circus { center: vec2(390, 800), radius: 130 }
  :old_market  => Circus { center: vec2(905, 725), radius: 142 }
  :foundry     => Circus { center: vec2(1400, 790), radius: 130 }
}

// Vans stop at the bottom of the circus.
pub fn Circus.gate(self) -> Vec2 { @center + vec2(0, @radius) }

// Readers come in by the gate, and are served here.
pub fn Circus.desk(self) -> Vec2 { @center + vec2(0, @radius * 0.76) }

// How far a place is outside the circus. It's negative inside.
pub fn Circus.distance_to(self, at: Vec2) -> F32 { (at - @center).length() - @radius }

pub fn branch_under(at: Vec2) -> Branch? {
  Branch.all.first_where(branch => circus(branch).distance_to(at) < 0)
}

pub const river_level: F32 = 530
pub const river_half_width: F32 = 27

// How far the middle of the river is below `river_level`.
pub fn river_bend(x: F32) -> F32 { sin(x * 0.0045 + 0.6) * 52 + sin(x * 0.011 + 1) * 11 }

// How far a place is from the water's edge. It's negative in the water.
pub fn distance_to_river(at: Vec2) -> F32 {
  (at.y - river_level - river_bend(at.x)).abs() - river_half_width
}

// This is 0 in the middle of the city, and 1 at its ragged edge.
pub fn remoteness(at: Vec2) -> F32 {
  offset = (at - middle) / vec2(960, 570)
  (offset.x.powi(4) + offset.y.powi(4)).sqrt().sqrt() + (noise(at * 0.006) - 0.5) * 0.16
}
