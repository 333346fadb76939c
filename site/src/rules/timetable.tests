fn hop(from: Branch, leaves: Tick, to: Branch, arrives: Tick) -> Hop {
  Hop { van: :austen, from, to, leaves, arrives }
}

test "changing vans can beat the direct one" {
  timetable = Timetable([
    hop(:central, 20, :wharf, 30),
    hop(:highgate, 0, :wharf, 90),
    hop(:highgate, 10, :central, 20),
  ])
  expect timetable.arrivals(:highgate, 0).at(:wharf) == 30
}

test "a connection that's missed by a tick is no use" {
  timetable = Timetable([hop(:highgate, 10, :central, 21), hop(:central, 20, :wharf, 30)])
  expect timetable.arrivals(:highgate, 0).at(:central) == 21
  expect timetable.arrivals(:highgate, 0).at(:wharf) is none
  expect timetable.arrivals(:highgate, 11).at(:central) is none
}

test "with no vans, a book is only where it starts" {
  arrivals = Timetable([]).arrivals(:wharf, 5)
  expect Branch.all.filter(branch => arrivals.at(branch) is not none) == [:wharf]
}
