// How strokes and taps on the map turn into a round.
import shading { Vec2 }
import ../city/plan { circus }
import ../rules/network { Branch }

// The branches that one stroke has passed through, in order.
pub type Sketch { pub readonly stops: List<Branch> = [] }

pub fn Sketch.new() -> Sketch { Sketch {} }

// A stroke has to go well into a garden, so that one that only brushes past doesn't add a stop.
pub fn Sketch.touch(edit self, at: Vec2) {
  branch = plan.branch_under(at) else return
  if circus(branch).distance_to(at) < -20 and not @stops.has(branch) { @stops.push(branch) }
}

// A tap takes a branch off a round, or else adds it at the end.
pub fn toggle_stop(round: [Branch], branch: Branch) -> List<Branch> {
  if round.has(branch) { round.filter(stop => stop != branch) } else { round + [branch] }
}
