// The vans, and the rounds that they drive.
import ../city/streets { Streets, gate_of }
import ../rules/allotment { Forecast }
import ../rules/network { Branch, Tick, Van }
import ../rules/timetable { Hop, Timetable }

// A hop begins with the van standing at the gate, while books are carried on and off.
pub const loading_ticks = 16
const distance_per_tick: F32 = 11

// A van calls at the stops of its round in order, and then starts again. One that has nowhere to
// go makes hops from a branch to itself.
pub data Duty { round: List<Branch> = [], hop: Hop, came_from: Branch }

pub fn Duty.is_parked(self) -> Bool { @hop.from == @hop.to }

// A van that finds itself off its round heads for the first stop.
fn Duty.stop_after(self, branch: Branch) -> Branch {
  position = @round.find(branch) else return @round.first() else branch
  @round[(position + 1) % @round.size]
}

pub type Fleet { duties: List<Duty>, hop_ticks: List<List<Tick>> }
  claim @duties.size == Van.all.size and every van: Van { @duties[Int(van)].hop.van == van }

// Every van starts out parked at Central.
pub fn Fleet.new(streets: Streets) -> Fleet {
  Fleet {
    duties: Van.all.map(van => Duty {
      hop: Hop { van, from: :central, to: :central, leaves: 0, arrives: 1 },
      came_from: :central,
    }),
    hop_ticks: Branch.all.map(from => Branch.all.map(to => hop_ticks(streets, from, to))),
  }
}

fn hop_ticks(streets: Streets, from: Branch, to: Branch) -> Tick {
  loading_ticks + (streets.distance(gate_of(from), to) / distance_per_tick).to_int_clamped()
}

pub fn Fleet.duty(self, van: Van) -> read Duty { @duties[Int(van)] }

// Where a van is taking books on and off on this tick, if anywhere.
pub spec fn calling_at(fleet: Fleet, van: Van, now: Tick) -> Branch? {
  hop = fleet.duty(van).hop
  if hop.leaves == now { hop.from } else { none }
}

// No van turns aside or jumps. Each stays on its hop, or has just ended it and goes on from there.
pub spec fn vans_drive_on(was: Fleet, fleet: Fleet, now: Tick) -> Bool {
  every van: Van {
    (last, hop) = (was.duty(van).hop, fleet.duty(van).hop)
    hop == last or (last.arrives == now and hop.leaves == now and hop.from == last.to)
  }
}

// The van finishes the hop that it's on first. A branch that's named twice is called at once.
pub fn Fleet.set_round(edit self, van: Van, stops: [Branch]) {
  var round = List<Branch>()
  for stop in stops {
    if not round.has(stop) { round.push(stop) }
  }

  @duties[Int(van)].round = round
}

// Whether a van brings books to this branch from any other.
pub fn Fleet.serves(self, branch: Branch) -> Bool {
  @duties.any(duty => duty.round.size > 1 and duty.round.has(branch))
}

// Starts the next hop of each van that arrives on this tick, and returns those hops.
pub fn Fleet.make_calls(edit self, now: Tick) -> List<Hop> {
  claim every hop in result { calling_at(self, hop.van, now) == hop.from }
  claim vans_drive_on(old self, self, now)

  var calls = List<Hop>()
  for van in Van.all {
    if @duty(van).hop.arrives != now { continue }
    hop = @hop_after(@duty(van).hop)
    edit duty = @duties[Int(van)]
    (duty.came_from, duty.hop) = (duty.hop.from, hop)
    calls.push(hop)
  }

  calls
}

fn Fleet.hop_after(self, last: Hop) -> Hop {
  to = @duty(last.van).stop_after(last.to)
  arrives = last.arrives + @hop_ticks[Int(last.to)][Int(to)]
  Hop { van: last.van, from: last.to, to, leaves: last.arrives, arrives }
}

// Every hop that's under way, or that will begin by `until` if the rounds stay as they are.
pub fn Fleet.timetable(self, until: Tick) -> Timetable {
  var hops = List<Hop>()
  for duty in @duties {
    var hop = duty.hop
    while hop.leaves <= until {
      if hop.from != hop.to { hops.push(hop) }
      hop = @hop_after(hop)
    }
  }

  Timetable(hops)
}

pub fn Fleet.forecast(self, timetable: Timetable, now: Tick) -> Forecast {
  Forecast(timetable, now, @duties.map(duty => duty.hop))
}
