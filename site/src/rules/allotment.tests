import ./collection { Request }

// One van goes from Highgate to Central and on to the Wharf, and another from the Foundry to the
// Wharf. Nothing calls at Larkfield.
fn forecast() -> Forecast {
  timetable = Timetable([
    Hop { van: :austen, from: :highgate, to: :central, leaves: 0, arrives: 10 },
    Hop { van: :austen, from: :central, to: :wharf, leaves: 10, arrives: 20 },
    Hop { van: :borges, from: :foundry, to: :wharf, leaves: 50, arrives: 55 },
  ])

  Forecast {
    from_branch: Branch.all.map(branch => timetable.arrivals(branch, 0)),
    from_van: Van.all.map(_ => timetable.arrivals(:central, 10)),
  }
}

// Title 0 has book 0 at the Foundry, book 1 at Highgate and the rest at the Observatory.
fn with_requests(pickups: [Branch]) -> Collection {
  var collection = Collection.new(book => match book {
    0 => :foundry
    1 => :highgate
    else => :observatory
  })

  for reader, pickup in pickups { collection.request(0, Request { reader, pickup, asked: 0 }) }
  collection
}

test "the first request gets the copy that arrives soonest, though another has a shorter ride" {
  expect allot(with_requests([:wharf, :wharf, :wharf]), 0, forecast()) == [1, 0, none]
}

test "the requests behind one that no copy can reach get copies, as if it weren't there" {
  pickups = [Branch.larkfield, :wharf, :larkfield, :wharf, :wharf, :observatory]
  expect allot(with_requests(pickups), 0, forecast()) == [none, 1, none, 0, none, 2]
}

test "a tie goes to the copy that's already pulled" {
  var collection = with_requests([])
  expect collection.lend(2, 9, :observatory)
  collection.request(0, Request { reader: 1, pickup: :observatory, asked: 0 })
  collection.pull_for(0, forecast())
  collection.take_back(2, 9, :observatory)
  expect allot(collection, 0, forecast()) == [3]
}

test "a copy that's lent isn't counted on" {
  var collection = with_requests([])
  expect collection.lend(1, 9, :highgate)
  collection.request(0, Request { reader: 1, pickup: :wharf, asked: 0 })
  expect allot(collection, 0, forecast()) == [0]
}
