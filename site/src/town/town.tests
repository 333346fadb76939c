import ../rules/network { ticks_per_day }

fn town_with_one_round() -> Town {
  var town = Town(1)
  town.library.fleet.set_round(:austen, Branch.all)
  town
}

test "every branch starts with an even mix of subjects" {
  town = Town(1)
  for branch in Branch.all {
    stock = town.library.collection.stock_at(branch)
    counts = Subject.all.map(subject => stock.count(book => subject_of(title_of(book)) == subject))
    expect counts.min() == counts.max() and counts[0] > 30
  }
}

test "the books in readers' bags are just the ones that the collection says they have" {
  var town = town_with_one_round()
  for _ in 0..10 {
    town.run(ticks_per_day)
    places = town.library.collection.places
    for household in town.households {
      expect household.bag.all(book => places[book] == :reader(household.reader))
    }

    on_loan = places.count(place => place is :reader(_))
    expect on_loan > 100 and on_loan == town.households.sum(household => household.bag.size)
  }
}

test "every loan comes back, and every hold is collected" {
  var town = town_with_one_round()
  town.run(5 * ticks_per_day)
  out = copy town.library.collection.places
  var waiting = catalog.books().filter(book => out[book] is :reader(_) | :cart(_, :held(_)))
  expect waiting.any(book => out[book] is :cart(_, _))

  for _ in 0..50 {
    town.run(ticks_per_day / 10)
    waiting.retain(book => town.library.collection.places[book] == out[book])
  }

  expect waiting == []
}

test "with no vans and no commutes, every book goes home" {
  var town = Town(1)
  town.run(5 * ticks_per_day)
  for branch in Branch.all {
    expect town.library.collection.stock_at(branch).all(book => town.homes[book] == branch)
  }
}
