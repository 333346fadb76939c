// A slow model of one tick's transfers, written from the rules in README.md. It takes the library's
// word for which copies the requests have, and works out the rest.
import ../rules/catalog { Book, Subject, copies_of, subject_of, title_of, titles_of }
import ../rules/network { Branch, Tick, Van, ticks_per_day }
import ../rules/timetable { Hop, Timetable }
import ../service/library { Library }

// A transfer is on `van`, or else waiting. `at` is where it's waiting, or last waited.
data Moving { book: Book, to: Branch, at: Branch?, van: Van? }

// `stock` has the branch, if any, that stocks each book.
data Model { moving: List<Moving>, stock: List<Branch?>, library: Library, timetable: Timetable }

fn Model.arrival(self, from: Branch, ready: Tick, to: Branch) -> Tick? {
  @timetable.arrivals(from, ready).at(to)
}

fn Model.should_board(self, hop: Hop, to: Branch) -> Bool {
  arrival = @arrival(hop.to, hop.arrives, to) else return false
  @arrival(hop.from, hop.leaves, to) == arrival
    and @arrival(hop.from, hop.leaves + 1, to) != arrival
}

fn Model.copies(self, title: Int, branch: Branch) -> List<Book> {
  copies_of(title).filter(book => @stock[book] == branch)
}

fn Model.lacking(self, branch: Branch, subject: Subject) -> List<Int> {
  coming = @moving.filter(one => one.to == branch).map(one => title_of(one.book))
  titles_of(subject).filter(title => @copies(title, branch).is_empty() and not coming.has(title))
}

fn Model.requested_on(self, van: Van) -> Int {
  @library.errands.count(errand => @library.collection.places[errand.book] == :van(van))
}

fn Model.has_room(self, van: Van) -> Bool {
  @requested_on(van) + @moving.count(one => one.van == van) < 60
}

fn Model.next_new(self, hop: Hop, helped: [Branch]) -> Moving? {
  var best: Moving? = none, largest = 0
  for to in helped {
    for subject in Subject.all {
      goal = @library.collection.goals.at(to, subject)
      if goal <= largest { continue }
      lacking = @lacking(to, subject)
      shortfall = goal - (54 - lacking.size)
      most =
        lacking.map(title => @copies(title, hop.from)).max_by(copies => copies.size) else continue
      if shortfall > largest and most.size >= 2 {
        (best, largest) = (Moving { book: most[0], to, at: hop.from, van: hop.van }, shortfall)
      }
    }
  }

  best
}

// The transfers that are left once the vans have been emptied, and the requests have chosen.
fn Model.survivors(self, was: Library) -> List<Moving> {
  was.collection.transfers.filter_map((book, to) => {
    (at, van, arrival): (Branch?, Van?, Tick?) = match was.collection.places[book] {
      :cart(here, _) => (here, none, @arrival(here, @library.now, to))
      :van(van) => {
        hop = was.fleet.duty(van).hop
        arrival = @arrival(hop.to, hop.arrives, to)
        if hop.arrives == @library.now { (hop.to, none, arrival) } else { (none, van, arrival) }
      }
      else => panic("a transfer is on a shelf or with a reader")
    }

    is_requested = @library.errands.any(errand => errand.book == book)
      or @library.collection.places[book] is :cart(_, :held(_))
    has_goal = @library.collection.goals.at(to, subject_of(title_of(book))) > 0
    if at == to or is_requested or not has_goal or arrival is none { return none }
    Moving { book, to, at, van }
  })
}

// `library` is `was` a tick later.
pub fn expect_transfers_to_follow_the_rules(was: Library, library: Library) {
  places = library.collection.places
  timetable = library.fleet.timetable(library.now + 5 * ticks_per_day)
  hops = Van.all.map(van => library.fleet.duty(van).hop)
  leaving = hops.filter(hop => hop.leaves == library.now and hop.from != hop.to)
  var model = Model {
    moving: [],
    stock: places.map(place => place.stocked_at()),
    library,
    timetable,
  }

  model.moving = model.survivors(was)

  // Whatever else has just boarded a van came out of stock.
  for hop in leaving {
    for book, place in places {
      if place != :van(hop.van) or library.errands.any(errand => errand.book == book) { continue }
      if not model.moving.any(one => one.book == book) { model.stock[book] = hop.from }
    }
  }

  for hop in leaving {
    helped = Branch.all.filter(to => model.should_board(hop, to))
    is_request_left = library.errands.any(errand => {
      places[errand.book] == :cart(hop.from, :pulled)
        and helped.has(errand.request.pickup)
        and errand.request.lasts_until(errand.arrival)
    })

    if is_request_left { expect model.requested_on(hop.van) == 60 }
    for k, one in copy model.moving {
      is_ready = one.van is none and one.at == hop.from and helped.has(one.to)
      if is_ready and model.has_room(hop.van) { model.moving[k].van = hop.van }
    }

    while model.has_room(hop.van) and model.next_new(hop, helped) is some(one) {
      model.stock[one.book] = none
      model.moving.push(one)
    }
  }

  expect library.collection.transfers.into_list() == model.moving.map(one => (one.book, one.to))
  for one in model.moving {
    expect places[one.book] == match (one.van, one.at) {
      (some(van), _) => :van(van)
      (none, some(at)) => :cart(at, :in_transit)
      (none, none) => panic("a transfer is nowhere")
    }
  }
}
