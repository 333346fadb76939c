// When the vans will be where, and so how soon a book can get from one branch to another.
import ./network { Branch, Tick, Van, branch_count }

// One van's drive from a branch to the next.
pub data Hop { van: Van, from: Branch, to: Branch, leaves: Tick, arrives: Tick }
  where leaves < arrives

pub type Timetable { pub readonly hops: List<Hop> }
  claim every later in 0..@hops.size {
    every earlier in 0..later { @hops[earlier].leaves <= @hops[later].leaves }
  }

pub fn Timetable.new(hops: [Hop]) -> Timetable {
  claim is_permutation(result.hops, hops)

  Timetable { hops: hops.sorted_by(hop => hop.leaves) }
}

// When a book can be at each branch. It's none for a branch that no van will take it to.
pub type Arrivals { times: [Tick?; branch_count] }

pub fn Arrivals.at(self, branch: Branch) -> Tick? { @times[Int(branch)] }

pub fn Arrivals.is_there_by(self, branch: Branch, time: Tick) -> Bool {
  @at(branch) is some(arrival) and arrival <= time
}

// The soonest arrivals for a book that's ready to leave `start`, and may change vans as often as it
// likes. One pass is enough, since a hop can only lead on to hops that leave later.
pub fn Timetable.arrivals(self, start: Branch, ready: Tick) -> Arrivals {
  claim result.is_there_by(start, ready)
  claim every hop in @hops { takes_into_account(result, hop) }
  claim every branch: Branch { is_earned(result, branch, @hops, start, ready) }

  var soonest = Arrivals { times: [none; branch_count] }
  soonest.times[Int(start)] = ready
  for hop in @hops {
    if soonest.is_there_by(hop.from, hop.leaves) and not soonest.is_there_by(hop.to, hop.arrives) {
      soonest.times[Int(hop.to)] = hop.arrives
    }
  }

  soonest
}

spec fn takes_into_account(arrivals: Arrivals, hop: Hop) -> Bool {
  if arrivals.is_there_by(hop.from, hop.leaves) { arrivals.is_there_by(hop.to, hop.arrives) }
}

// No arrival is wishful: the book starts there, or comes by a hop that it's in time to catch.
spec fn is_earned(
  arrivals: Arrivals,
  branch: Branch,
  hops: [Hop],
  start: Branch,
  ready: Tick,
) -> Bool {
  if arrivals.at(branch) is some(time) {
    (branch == start and time == ready) or any hop in hops {
      hop.to == branch and hop.arrives == time and arrivals.is_there_by(hop.from, hop.leaves)
    }
  }
}

// Whether a book could ride these hops one after another.
spec fn connects(journey: [Hop], start: Branch, ready: Tick) -> Bool {
  every step in 0..journey.size {
    if step == 0 {
      journey[0].from == start and ready <= journey[0].leaves
    } else {
      journey[step].from == journey[step - 1].to
        and journey[step - 1].arrives <= journey[step].leaves
    }
  }
}

pub proof fn no_journey_is_sooner(
  timetable: Timetable,
  start: Branch,
  ready: Tick,
  journey: [Hop],
) {
  require connects(journey, start, ready) and every hop in journey { timetable.hops.has(hop) }
  claim if journey.last() is some(last) {
    timetable.arrivals(start, ready).is_there_by(last.to, last.arrives)
  }

  if journey.size > 1 {
    no_journey_is_sooner(timetable, start, ready, journey[..journey.size - 1])
  }
}
