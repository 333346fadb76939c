// The one town that the page shows, and its clock.
import ../rules/catalog { Subject, Title }
import ../rules/goals { Goal }
import ../rules/network { Branch, Van }
import ../town/opening
import ../town/town { Brush }

const ticks_per_second = 10.0

pub table Pace | label: Str              | times: F64 {
  paused       | "Pause"                 | 0.0
  steady       | "Play"                  | 1.0
  brisk        | "Four times as fast"    | 4.0
  racing       | "Sixteen times as fast" | 16.0
}

pub var pace = Pace.steady
pub var town = opening.town()

// How much of the next tick has gone by. Things are drawn part of the way along by this much.
pub var part_tick = 0.0

pub fn pass_time(seconds: F64) {
  @part_tick += seconds * ticks_per_second * @pace.times
  while @part_tick >= 1.0 {
    @town.tick()
    @part_tick -= 1.0
  }
}

pub fn set_pace(pace: Pace) { @pace = pace }

// One change that a tool makes to the town.
pub type Mark = round(Van, List<Branch>) | taste(Brush, Subject) | commute(Brush, Branch?)

pub fn make(mark: Mark) {
  match mark {
    :round(van, stops) => @town.set_round(van, stops)
    :taste(brush, subject) => @town.paint_taste(brush, subject)
    :commute(brush, to) => @town.paint_commute(brush, to)
  }
}

// Returns false if the branch's goals would add up to more than its room.
pub fn set_goal(branch: Branch, subject: Subject, goal: Goal) -> Bool {
  @town.set_goal(branch, subject, goal)
}

pub fn set_first_to_go(branch: Branch, subject: Subject?) { @town.set_first_to_go(branch, subject) }

// Returns false if every household near the branch has a request already.
pub fn request(title: Title, pickup: Branch) -> Bool { @town.request(title, pickup) }
