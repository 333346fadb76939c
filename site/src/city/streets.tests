test "there's a way between any two gates, and it's as long as the signpost says" {
  map = Streets()
  for from in Branch.all {
    for to in Branch.all {
      route = map.route(gate_of(from), to)
      expect (route.at(0) - circus(from).gate()).length() < 0.01
      expect (route.at(route.length) - circus(to).gate()).length() < 0.01
      expect (route.length - map.distance(gate_of(from), to)).abs() < 0.1
    }
  }
}

test "only bridges cross the river, and no street crosses a garden" {
  map = Streets()
  for street in map.streets {
    middle = map.places[street.from].mix(map.places[street.to], 0.5)
    expect (plan.distance_to_river(middle) < 0) == (street.kind == :bridge)
    expect Branch.all.all(branch => circus(branch).distance_to(middle) > -2)
  }

  expect map.streets.count(street => street.kind == :bridge) == bridge_columns.size
}
