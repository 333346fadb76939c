// The hops that a van really makes, leaving out the ones where it's parked.
fn drive(edit fleet: Fleet, from: Tick, until: Tick) -> List<Hop> {
  var hops = List<Hop>()
  for now in from..=until {
    hops.extend(fleet.make_calls(now).filter(hop => hop.from != hop.to))
  }

  hops
}

test "a van drives to its first stop, and then goes round and round" {
  var fleet = Fleet(Streets())
  fleet.set_round(:borges, [:wharf, :highgate, :wharf, :foundry])
  stops = drive(edit fleet, 1, 1000).map(hop => hop.to)
  expect stops[..5] == [:wharf, :highgate, :foundry, :wharf, :highgate]
  expect Branch.all.filter(branch => fleet.serves(branch)) == [:highgate, :wharf, :foundry]
}

test "a van whose round is rubbed out finishes its hop, and parks" {
  var fleet = Fleet(Streets())
  fleet.set_round(:austen, [:central, :wharf])
  _ = drive(edit fleet, 1, 30)
  fleet.set_round(:austen, [])
  expect drive(edit fleet, 31, 1000).is_empty()
  expect fleet.duty(:austen).is_parked() and fleet.duty(:austen).hop.to == :wharf
}

test "a round with one stop serves nobody" {
  var fleet = Fleet(Streets())
  fleet.set_round(:austen, [:wharf])
  expect drive(edit fleet, 1, 1000).map(hop => hop.to) == [:wharf]
  expect not fleet.serves(:wharf)
}

test "the vans keep to the timetable" (first: List<Branch>, second: List<Branch>) {
  var fleet = Fleet(Streets())
  fleet.set_round(:austen, first)
  fleet.set_round(:dumas, second)
  promised = fleet.timetable(600).hops
  expect drive(edit fleet, 1, 600) == promised
}

test "the vans keep to a new timetable, whenever their rounds are redrawn" (
  redrawings: [(Van, List<Branch>, u8); 6],
) {
  var fleet = Fleet(Streets()), now = 0
  for (van, stops, ticks) in redrawings {
    _ = drive(edit fleet, now + 1, now + ticks)
    now += ticks
    fleet.set_round(van, stops)

    var later = copy fleet
    under_way = Van.all.map(each_van => fleet.duty(each_van).hop).filter(hop => hop.from != hop.to)
    driven = under_way.sorted_by(hop => hop.leaves) + drive(edit later, now + 1, now + 1200)
    expect fleet.timetable(now + 1200).hops == driven
  }
}
