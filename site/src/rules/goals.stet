// How many different titles of each subject each branch is to stock.
import ./catalog { Subject, subject_count, titles_per_subject }
import ./network { Branch, branch_count }

// A goal of 0 is no goal.
pub type Goal = Int where 0 <= it <= titles_per_subject

pub type Goals { by_branch: List<List<Goal>> }
  claim @by_branch.size == branch_count
    and every goals in @by_branch { goals.size == subject_count }
  claim every branch: Branch { @by_branch[Int(branch)].sum() <= branch.room }

pub fn Goals.new() -> Goals {
  claim every branch: Branch {
    every subject: Subject { result.at(branch, subject) == 0 }
  }

  Goals { by_branch: List.filled(branch_count, List.filled(subject_count, 0)) }
}

pub proof fn fit_in_room(goals: Goals, branch: Branch) {
  claim Subject.all.sum(subject => goals.at(branch, subject)) <= branch.room
}

pub fn Goals.at(self, branch: Branch, subject: Subject) -> Goal {
  @by_branch[Int(branch)][Int(subject)]
}

// Whether a branch's goals would add up to no more than its room, with this in place of one of
// them.
pub spec fn would_fit(goals: Goals, branch: Branch, subject: Subject, goal: Goal) -> Bool {
  Subject.all.sum(other => if other == subject { goal } else { goals.at(branch, other) })
    <= branch.room
}

// Returns false if the branch's goals would add up to more than its room.
pub fn Goals.set(edit self, branch: Branch, subject: Subject, goal: Goal) -> Bool {
  spec was = old self

  claim result == would_fit(was, branch, subject, goal)
  claim if result { @at(branch, subject) == goal } else { identical(self, was) }
  claim every place: Branch {
    every other: Subject {
      (place, other) == (branch, subject) or @at(place, other) == was.at(place, other)
    }
  }

  if @by_branch[Int(branch)].sum() - @at(branch, subject) + goal > branch.room { return false }
  @by_branch[Int(branch)][Int(subject)] = goal
  true
}
