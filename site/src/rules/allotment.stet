// Which copy each request is to get.
import ./catalog { Book, Title, book_count, copies_of, title_of }
import ./collection { Collection, Place }
import ./network { Branch, Tick, Van, branch_count }
import ./timetable { Arrivals, Hop, Timetable }

// How soon a book could be anywhere, if it set out now from each branch or stayed aboard each van
// as far as its next stop.
pub type Forecast { from_branch: List<Arrivals>, from_van: List<Arrivals> }
  where from_branch.size == branch_count and from_van.size == Van.all.size

// `under_way` has the hop that each van is on.
pub fn Forecast.new(timetable: Timetable, now: Tick, under_way: [Hop]) -> Forecast {
  require under_way.size == Van.all.size
  claim every pickup: Branch {
    every branch: Branch {
      every place in [Place.shelf(branch), :cart(branch, :returns), :cart(branch, :pulled)] {
        result.arrival(place, pickup) == timetable.arrivals(branch, now).at(pickup)
      }
    }
  }

  claim every pickup: Branch {
    every van: Van {
      hop = under_way[Int(van)]
      result.arrival(:van(van), pickup) == timetable.arrivals(hop.to, hop.arrives).at(pickup)
    }
  }

  Forecast {
    from_branch: Branch.all.map(branch => timetable.arrivals(branch, now)),
    from_van: under_way.map(hop => timetable.arrivals(hop.to, hop.arrives)),
  }
}

// Nobody knows when a reader will bring a book back, so one that's lent or held has no arrival.
pub fn Forecast.arrival(self, place: Place, pickup: Branch) -> Tick? {
  claim if place is :reader(_) | :cart(_, :held(_)) { result is none }

  match place {
    :reader(_) | :cart(_, :held(_)) => none
    :shelf(branch) | :cart(branch, _) => @from_branch[Int(branch)].at(pickup)
    :van(van) => @from_van[Int(van)].at(pickup)
  }
}

// The copies for the first requests in a title's line, in the same order. Each request gets the
// copy that can reach it soonest, of those that earlier requests have left. The list stops at the
// first request that no copy can reach, since the ones behind it have to wait anyway.
pub fn allot(collection: Collection, title: Title, forecast: Forecast) -> List<Book> {
  spec line = collection.lines[title]

  claim result.size <= line.size
  claim every turn in 0..result.size {
    is_soonest(result[turn], collection, title, line[turn].pickup, result[..turn], forecast)
  }

  claim every turn in 0..result.size {
    promised = collection.allotted[title][min(turn, collection.allotted[title].size)..]
    upsets_nobody(result[turn], promised, collection, line[turn].pickup, result[..turn], forecast)
  }

  claim if result.size < line.size {
    none_can_arrive(collection, title, line[result.size].pickup, result, forecast)
  }

  var allotted = List<Book>()
  for done, request in collection.lines[title] {
    invariant allotted.size == done

    allotted.push(soonest_copy(collection, title, request.pickup, allotted, forecast) else break)
  }

  allotted
}

fn soonest_copy(
  collection: Collection,
  title: Title,
  pickup: Branch,
  taken: [Book],
  forecast: Forecast,
) -> Book? {
  claim match result {
    some(book) => is_soonest(book, collection, title, pickup, taken, forecast)
    none => none_can_arrive(collection, title, pickup, taken, forecast)
  }

  offers = copies_of(title).filter_map(book => {
    if taken.has(book) { return none }
    place = collection.places[book]
    Offer {
      book,
      arrival: try forecast.arrival(place, pickup),
      is_in_stock: place.stocked_at() is not none,
    }
  })

  // A tie goes to a copy that's already on its way, so that another needn't leave its shelf.
  offers.min_by(offer => (offer.arrival, offer.is_in_stock))?.book
}

data Offer { book: Book, arrival: Tick, is_in_stock: Bool }

spec fn is_soonest(
  book: Book,
  collection: Collection,
  title: Title,
  pickup: Branch,
  taken: [Book],
  forecast: Forecast,
) -> Bool {
  arrival = forecast.arrival(collection.places[book], pickup) else return false
  title_of(book) == title and not taken.has(book) and every other in 0..book_count {
    place = collection.places[other]
    if title_of(other) == title
        and not taken.has(other)
        and forecast.arrival(place, pickup) is some(rival) {
      // No copy leaves a branch's stock while one that's already on its way would do as well.
      if collection.places[book].stocked_at() is not none and place.stocked_at() is none {
        arrival < rival
      } else {
        arrival <= rival
      }
    }
  }
}

// A request only drops the copy that it had for one that's sooner. It only takes a later request's
// copy if that's sooner than any that's free. `promised` has its own copy, and then theirs.
spec fn upsets_nobody(
  book: Book,
  promised: [Book],
  collection: Collection,
  pickup: Branch,
  taken: [Book],
  forecast: Forecast,
) -> Bool {
  arrival = forecast.arrival(collection.places[book], pickup) else return false
  promised.first() == book or every other in 0..book_count {
    is_instead = promised.first() == other or (promised.has(book) and not promised.has(other))
    if is_instead and title_of(other) == title_of(book) and not taken.has(other) {
      if forecast.arrival(collection.places[other], pickup) is some(rival) { arrival < rival }
    }
  }
}

spec fn none_can_arrive(
  collection: Collection,
  title: Title,
  pickup: Branch,
  taken: [Book],
  forecast: Forecast,
) -> Bool {
  every book in 0..book_count {
    if title_of(book) == title and not taken.has(book) {
      forecast.arrival(collection.places[book], pickup) is none
    }
  }
}
