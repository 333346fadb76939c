// Which copy each request is to get.
import ./catalog { Book, Title, book_count, copies_of, title_of }
import ./collection { Collection, Place }
import ./network { Branch, Tick, Van, branch_count }
import ./timetable { Arrivals, Hop, Timetable }

// How soon a book could be anywhere, if it set out now from each branch or stayed aboard each van
// as far as its next stop.
pub type Forecast { from_branch: List<Arrivals>, from_van: List<Arrivals> }
  where from_branch.size == branch_count and from_van.size == Van.all.size

// `under_way` has the hop that each van is on.
pub fn Forecast.new(timetable: Timetable, now: Tick, under_way: [Hop]) -> Forecast {
  require under_way.size == Van.all.size
  claim every pickup: Branch {
    every branch: Branch {
      every place in [Place.shelf(branch), :cart(branch, :returns), :cart(branch, :pulled)] {
        result.arrival(place, pickup) == timetable.arrivals(branch, now).at(pickup)
      }
    }
  }

  claim every pickup: Branch {
    every van: Van {
      hop = under_way[Int(van)]
      result.arrival(:van(van), pickup) == timetable.arrivals(hop.to, hop.arrives).at(pickup)
    }
  }

  Forecast {
    from_branch: Branch.all.map(branch => timetable.arrivals(branch, now)),
    from_van: under_way.map(hop => timetable.arrivals(hop.to, hop.arrives)),
  }
}

// Nobody knows when a reader will bring a book back, so one that's lent or held has no arrival.
pub fn Forecast.arrival(self, place: Place, pickup: Branch) -> Tick? {
  claim if place is :reader(_) | :cart(_, :held(_)) { result is none }

  match place {
    :reader(_) | :cart(_, :held(_)) => none
    :shelf(branch) | :cart(branch, _) => @from_branch[Int(branch)].at(pickup)
    :van(van) => @from_van[Int(van)].at(pickup)
  }
}

// The copies for the first requests in a title's line, in the same order. Each request gets the
// copy that can reach it soonest, of those that earlier requests have left. The list stops at the
// first request that no copy can reach, since the ones behind it have to wait anyway.
pub fn allot(collection: Collection, title: Title, forecast: Forecast) -> List<Book> {
  spec line = collection.lines[title]

  claim result.size <= line.size
  claim every turn in 0..result.size {
    is_soonest(result[turn], collection, title, line[turn].pickup, result[..turn], forecast)
  }

  claim every turn in 0..result.size {
    promised = collection.allotted[title][min(turn, collection.allotted[title].size)..]
    upsets_nobody(result[turn], promised, collection, line[turn].pickup, result[..turn], forecast)
  }

  claim if result.size < line.size {
    none_can_arrive(collection, title, line[result.size].pickup, result, forecast)
  }

  var allotted = List<Book>()
  for done, request in collection.lines[title] {
    invariant allotted.size == done

    promised = collection.allotted[title][min(done, collection.allotted[title].size)..]
    book = soonest_copy(collection, title, request.pickup, allotted, promised, forecast) else break
    allotted.push(book)
  }

  allotted
}

// Earlier requests have just `taken` some copies. `promised` has the one that this request had
// until now, and then those that later requests had.
fn soonest_copy(
  collection: Collection,
  title: Title,
  pickup: Branch,
  taken: [Book],
  promised: [Book],
  forecast: Forecast,
) -> Book? {
  claim match result {
    some(book) => is_soonest(book, collection, title, pickup, taken, forecast)
    none => none_can_arrive(collection, title, pickup, taken, forecast)
  }

  claim if result is some(book) {
    upsets_nobody(book, promised, collection, pickup, taken, forecast)
  }

  offers = copies_of(title).filter_map(book => {
    if taken.has(book) { return none }
    place = collection.places[book]
    Offer {
      book,
      arrival: try forecast.arrival(place, pickup),
      upset: upset(book, place, promised),
    }
  })

  offers.min_by(offer => (offer.arrival, offer.upset))?.book
}

data Offer { book: Book, arrival: Tick, upset: Int }

// A tie goes to the copy that changes least: the request's own, then one that's out of stock
// already, then one from stock, and last a later request's.
fn upset(book: Book, place: Place, promised: [Book]) -> Int {
  if promised.first() == book { return 0 }
  if promised.has(book) { return 3 }
  if place.stocked_at() is none { 1 } else { 2 }
}

spec fn is_soonest(
  book: Book,
  collection: Collection,
  title: Title,
  pickup: Branch,
  taken: [Book],
  forecast: Forecast,
) -> Bool {
  arrival = forecast.arrival(collection.places[book], pickup) else return false
  title_of(book) == title and not taken.has(book) and every other in 0..book_count {
    if title_of(other) == title and not taken.has(other) {
      if forecast.arrival(collection.places[other], pickup) is some(rival) { arrival <= rival }
    }
  }
}

// A request keeps its copy unless another is sooner. It takes a later request's only if that's
// sooner than any that's free, and one from stock only if that's sooner than any that's free and
// out of stock already.
spec fn upsets_nobody(
  book: Book,
  promised: [Book],
  collection: Collection,
  pickup: Branch,
  taken: [Book],
  forecast: Forecast,
) -> Bool {
  arrival = forecast.arrival(collection.places[book], pickup) else return false
  is_from_stock = collection.places[book].stocked_at() is not none
  promised.first() == book or every other in 0..book_count {
    place = collection.places[other]
    is_gentler = promised.first() == other
      or (not promised.has(other)
        and (promised.has(book) or (is_from_stock and place.stocked_at() is none)))

    if is_gentler and title_of(other) == title_of(book) and not taken.has(other) {
      if forecast.arrival(place, pickup) is some(rival) { arrival < rival }
    }
  }
}

spec fn none_can_arrive(
  collection: Collection,
  title: Title,
  pickup: Branch,
  taken: [Book],
  forecast: Forecast,
) -> Bool {
  every book in 0..book_count {
    if title_of(book) == title and not taken.has(book) {
      forecast.arrival(collection.places[book], pickup) is none
    }
  }
}
