test "every branch has a few hundred houses, and none stands in the river or in a garden" {
  houses = Lots(Streets()).houses
  for branch in Branch.all {
    expect 200 < houses.count(house => house.local == branch) < 900
  }

  for house in houses {
    expect plan.distance_to_river(house.at) > 6 and plan.branch_under(house.at) is none
  }
}

test "houses don't stand on each other" {
  houses = Lots(Streets()).houses
  for k, house in houses {
    expect houses[..k].all(other => (other.at - house.at).length() > 9)
  }
}
