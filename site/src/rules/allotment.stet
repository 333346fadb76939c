// Which copy each request is to get.
import ./catalog { Book, Title, book_count, copies_of, title_of }
import ./collection { Collection, Place }
import ./network { Branch, Tick, Van, branch_count }
import ./timetable { Arrivals, Hop, Timetable }

// How soon a book could be anywhere, if it set out now from each branch or stayed aboard each van
// as far as its next stop.
pub type Forecast { from_branch: List<Arrivals>, from_van: List<Arrivals> }
  where from_branch.size == branch_count and from_van.size == Van.all.size

// `under_way` has the hop that each van is on.
pub fn Forecast.new(timetable: Timetable, now: Tick, under_way: [Hop]) -> Forecast {
  require under_way.size == Van.all.size
  claim every pickup: Branch {
    every branch: Branch {
      every place in [
        Place.shelf(branch),
        :cart(branch, :returns),
        :cart(branch, :pulled),
        :cart(branch, :in_transit),
      ] {
        result.arrival(place, pickup) == timetable.arrivals(branch, now).at(pickup)
      }
    }
  }

  claim every pickup: Branch {
    every van: Van {
      hop = under_way[Int(van)]
      result.arrival(:van(van), pickup) == timetable.arrivals(hop.to, hop.arrives).at(pickup)
    }
  }

  Forecast {
    from_branch: Branch.all.map(branch => timetable.arrivals(branch, now)),
    from_van: under_way.map(hop => timetable.arrivals(hop.to, hop.arrives)),
  }
}

// Nobody knows when a reader will bring a book back, so one that's lent or held has no arrival.
pub fn Forecast.arrival(self, place: Place, pickup: Branch) -> Tick? {
  claim if place is :reader(_) | :cart(_, :held(_)) { result is none }

  match place {
    :reader(_) | :cart(_, :held(_)) => none
    :shelf(branch) | :cart(branch, _) => @from_branch[Int(branch)].at(pickup)
    :van(van) => @from_van[Int(van)].at(pickup)
  }
}

// A copy for each request in a title's line, in the same order. Each gets the one that can reach it
// soonest, of those that earlier requests have left, and goes without if none of those can.
pub fn allot(collection: Collection, title: Title, forecast: Forecast) -> List<Book?> {
  spec line = collection.lines[title]

  claim result.size == line.size
  claim every turn in 0..line.size {
    (pickup, taken) = (line[turn].pickup, copies_in(result[..turn]))
    match result[turn] {
      some(book) => is_soonest(book, collection, title, pickup, taken, forecast)
      none => none_can_arrive(collection, title, pickup, taken, forecast)
    }
  }

  claim every turn in 0..line.size {
    (pickup, taken) = (line[turn].pickup, copies_in(result[..turn]))
    if result[turn] is some(book) {
      upsets_nobody(book, collection.allotted[title][turn..], collection, pickup, taken, forecast)
    }
  }

  // A line may have thousands of requests, but `taken` never has more than six copies to search.
  var allotted = List<Book?>(), taken = List<Book>()
  for turn, request in collection.lines[title] {
    invariant allotted.size == turn and taken == copies_in(allotted)

    promised = collection.allotted[title][turn..]
    choice = soonest_copy(collection, title, request.pickup, taken, promised, forecast)
    if choice is some(book) { taken.push(book) }
    allotted.push(choice)
  }

  allotted
}

spec fn copies_in(allotted: [Book?]) -> [Book] { allotted.filter_map(book => book) }

// Earlier requests have just `taken` some copies. `promised` has what this request had until now,
// and then what each later request had.
fn soonest_copy(
  collection: Collection,
  title: Title,
  pickup: Branch,
  taken: [Book],
  promised: [Book?],
  forecast: Forecast,
) -> Book? {
  require not promised.is_empty()
  claim match result {
    some(book) => is_soonest(book, collection, title, pickup, taken, forecast)
    none => none_can_arrive(collection, title, pickup, taken, forecast)
  }

  claim if result is some(book) {
    upsets_nobody(book, promised, collection, pickup, taken, forecast)
  }

  offers = copies_of(title).filter_map(book => {
    if taken.has(book) { return none }
    place = collection.places[book]
    Offer {
      book,
      arrival: try forecast.arrival(place, pickup),
      upset: upset(book, place, promised),
    }
  })

  offers.min_by(offer => (offer.arrival, offer.upset))?.book
}

data Offer { book: Book, arrival: Tick, upset: Int }

// A tie goes to the copy that changes least: the request's own, then one that's out of stock
// already, then one from stock, and last a later request's.
fn upset(book: Book, place: Place, promised: [Book?]) -> Int {
  if promised[0] == book { return 0 }
  if promised.has(book) { return 3 }
  if place.stocked_at() is none { 1 } else { 2 }
}

// Whether a title has free copies, and none of them can reach this branch. A copy is free if it
// isn't lent, held or `taken` by an earlier request.
pub fn is_cut_off(
  collection: Collection,
  title: Title,
  pickup: Branch,
  taken: [Book],
  forecast: Forecast,
) -> Bool {
  spec is_any_free = any book in 0..book_count {
    title_of(book) == title
      and not taken.has(book)
      and collection.places[book] is :shelf(_)
        | :cart(_, :returns | :pulled | :in_transit)
        | :van(_)
  }

  claim result == (is_any_free and none_can_arrive(collection, title, pickup, taken, forecast))

  free = copies_of(title).filter(book => {
    not taken.has(book) and collection.places[book] is not :reader(_) | :cart(_, :held(_))
  })

  not free.is_empty()
    and free.all(book => forecast.arrival(collection.places[book], pickup) is none)
}

spec fn is_soonest(
  book: Book,
  collection: Collection,
  title: Title,
  pickup: Branch,
  taken: [Book],
  forecast: Forecast,
) -> Bool {
  arrival = forecast.arrival(collection.places[book], pickup) else return false
  title_of(book) == title and not taken.has(book) and every other in 0..book_count {
    if title_of(other) == title and not taken.has(other) {
      if forecast.arrival(collection.places[other], pickup) is some(rival) { arrival <= rival }
    }
  }
}

// A request keeps its copy unless another is sooner. It takes a later request's only if that's
// sooner than any that no request has, and one from stock only if that's sooner than any of those
// that's out of stock already.
spec fn upsets_nobody(
  book: Book,
  promised: [Book?],
  collection: Collection,
  pickup: Branch,
  taken: [Book],
  forecast: Forecast,
) -> Bool {
  arrival = forecast.arrival(collection.places[book], pickup) else return false
  is_from_stock = collection.places[book].stocked_at() is not none
  promised[0] == book or every other in 0..book_count {
    place = collection.places[other]
    is_gentler = promised[0] == other
      or (not promised.has(other)
        and (promised.has(book) or (is_from_stock and place.stocked_at() is none)))

    if is_gentler and title_of(other) == title_of(book) and not taken.has(other) {
      if forecast.arrival(place, pickup) is some(rival) { arrival < rival }
    }
  }
}

spec fn none_can_arrive(
  collection: Collection,
  title: Title,
  pickup: Branch,
  taken: [Book],
  forecast: Forecast,
) -> Bool {
  every book in 0..book_count {
    if title_of(book) == title and not taken.has(book) {
      forecast.arrival(collection.places[book], pickup) is none
    }
  }
}
