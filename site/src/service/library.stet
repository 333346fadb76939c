// The library service from tick to tick: vans call, requests pull copies, transfers are sent, and
// returns are shelved.
import ../city/streets { Streets }
import ../rules/allotment { Forecast }
import ../rules/catalog { Book, Subject, Title, book_count, title_count }
import ../rules/collection { Collection, Place, Request }
import ../rules/goals { Goal }
import ../rules/laws
import ../rules/moves
import ../rules/network { Branch, Reader, Tick, Van, patience, van_room }
import ../rules/terms
import ../rules/timetable { Arrivals, Hop, Timetable }
import ./fleet { Fleet, calling_at, vans_drive_on }

// The longest that a book lies on a returns cart.
const shelving_ticks = 40

// A copy that's on its way to fill a request.
pub data Errand { book: Book, request: Request, arrival: Tick }

// How a request ended.
pub data Notice { request: Request, is_filled: Bool }

// `errands` is worked out afresh on every tick. So if a nearer copy is returned, or a round is
// redrawn, each request still has the copy that can now reach it soonest.
pub type Library {
  pub readonly collection: Collection,
  pub readonly fleet: Fleet,
  pub readonly errands: List<Errand> = [],
  pub readonly now: Tick = 0,
}
  // Only readers borrow, return and ask. Their patience goes by the clock, which only a tick moves.
  claim every method except [lend, take_back] { laws.loans_stay(old @collection, @collection) }
  claim every method except [request] { Collection.request never called }
  claim every method except [tick] { @now == old @now }
  claim every method except [tick] {
    before Collection.give_up(_, _, time) { time == old @now }
  }
  // A branch keeps its choice of what to send away first.
  claim every method except [set_first_to_go] { Collection.set_first_to_go never called }
  // A book only travels when its van does.
  claim every method except [lend, take_back] { books_stay_on_the_spot(old @collection, self) }
  claim every method except [tick, set_round] { identical(@fleet, old @fleet) }
  claim every method { vans_drive_on(old @fleet, @fleet, @now) }

// A book only changes hands within one branch, so it gets on or off a van only where that's
// calling.
spec fn books_stay_on_the_spot(was: Collection, library: Library) -> Bool {
  every book in 0..book_count {
    (from, to) = (was.places[book], library.collection.places[book])
    from == to or (branch_of(from, library) is some(branch) and branch_of(to, library) == branch)
  }
}

spec fn branch_of(place: Place, library: Library) -> Branch? {
  match place {
    :shelf(branch) | :cart(branch, _) => branch
    :van(van) => calling_at(library.fleet, van, library.now)
    :reader(_) => none
  }
}

pub fn Library.new(take collection: Collection, streets: Streets) -> Library {
  Library { collection, fleet: Fleet(streets) }
}

pub fn Library.set_round(edit self, van: Van, stops: [Branch]) { @fleet.set_round(van, stops) }

// Returns false if the branch's goals would add up to more than its room.
pub fn Library.set_goal(edit self, branch: Branch, subject: Subject, goal: Goal) -> Bool {
  @collection.set_goal(branch, subject, goal)
}

pub fn Library.set_first_to_go(edit self, branch: Branch, subject: Subject?) {
  @collection.set_first_to_go(branch, subject)
}

// It looks as far ahead as any reader will wait.
pub fn Library.timetable(self) -> Timetable { @fleet.timetable(@now + patience) }

// ## At the desk

pub fn Library.lend(edit self, book: Book, reader: Reader, branch: Branch) -> Bool {
  claim vans_keep_their_loads(old @collection, @collection)

  @collection.lend(book, reader, branch)
}

pub fn Library.take_back(edit self, book: Book, reader: Reader, branch: Branch) {
  claim vans_keep_their_loads(old @collection, @collection)

  @collection.take_back(book, reader, branch)
}

spec fn vans_keep_their_loads(was: Collection, now: Collection) -> Bool {
  every book in 0..book_count {
    (from, to) = (was.places[book], now.places[book])
    from == to or (from is not :van(_) and to is not :van(_))
  }
}

pub fn Library.request(edit self, title: Title, reader: Reader, pickup: Branch) {
  claim @collection.lines[title]
    == old @collection.lines[title] + [Request { reader, pickup, asked: @now }]

  @collection.request(title, Request { reader, pickup, asked: @now })
}

// ## Each tick

// `appeal` says how much a branch would like to have a book.
pub fn Library.tick(edit self, appeal: fn(Branch, Book) -> Int) -> List<Notice> {
  claim @now == old @now + 1
  claim before Collection.give_up(_, _, time) { time == old @now + 1 }

  @now += 1

  // A van that calls is emptied, and then loaded with whatever should go on. Every van is emptied
  // before any is loaded, so that books can change between two that meet.
  calls = @fleet.make_calls(@now)
  for done, hop in calls {
    invariant every emptied in calls[..done] { is_empty(@collection, emptied.van) }

    @empty_van(hop)
  }

  timetable = @timetable()
  forecast = @fleet.forecast(timetable, @now)
  @end_transfers(forecast)
  notices = @work_through_lines(forecast)

  departures = calls.filter(hop => hop.from != hop.to)
  @load_addressed(departures, timetable, forecast)

  for hop in departures {
    invariant books_stay_on_the_spot(old @collection, self)

    @load_spares(hop, catalog.books().map(book => appeal(hop.from, book) - appeal(hop.to, book)))
  }

  @shelve_returns()
  notices
}

fn Library.shelve_returns(edit self) {
  for book in @now % shelving_ticks..book_count by shelving_ticks { @collection.shelve(book) }
}

fn Library.empty_van(edit self, hop: Hop) {
  proved require calling_at(@fleet, hop.van, @now) == hop.from
  claim is_empty(@collection, hop.van) and nothing_boards(old @collection, @collection)

  for book in 0..book_count {
    invariant every other in 0..book { @collection.places[other] != :van(hop.van) }
    invariant nothing_boards(old @collection, @collection)

    if @collection.places[book] == :van(hop.van) { @collection.unload(book, hop.from) }
  }
}

spec fn is_empty(collection: Collection, van: Van) -> Bool {
  every book in 0..book_count { collection.places[book] != :van(van) }
}

spec fn nothing_boards(was: Collection, now: Collection) -> Bool {
  every book in 0..book_count {
    now.places[book] == was.places[book] or now.places[book] is not :van(_)
  }
}

fn Library.end_transfers(edit self, forecast: Forecast) {
  claim nothing_boards(old @collection, @collection)

  for book in @collection.transfers.keys() { @collection.end_transfer(book, forecast) }
}

// ## Requests

fn Library.work_through_lines(edit self, forecast: Forecast) -> List<Notice> {
  claim nothing_boards(old @collection, @collection)

  var notices = List<Notice>()
  @errands.clear()
  for title in 0..title_count {
    invariant books_stay_on_the_spot(old @collection, self)
    invariant nothing_boards(old @collection, @collection)

    while @collection.give_up(title, @now) is some(request) {
      notices.push(Notice { request, is_filled: false })
    }

    if not @collection.lines[title].is_empty() { @serve_line(title, forecast, edit notices) }
  }

  notices
}

// Pulls a copy for each request that can have one, and fills those at the front that have arrived.
fn Library.serve_line(edit self, title: Title, forecast: Forecast, edit notices: List<Notice>) {
  claim nothing_boards(old @collection, @collection)

  @collection.pull_for(title, forecast)
  while @collection.fill(title) is some(request) {
    invariant moves.only_carts(old @collection, @collection)

    notices.push(Notice { request, is_filled: true })
  }

  for turn, choice in @collection.allotted[title] {
    book = choice else continue
    request = @collection.lines[title][turn]
    arrival = forecast.arrival(@collection.places[book], request.pickup) else {
      panic("a copy that can't arrive was allotted")
    }

    @errands.push(Errand { book, request, arrival })
  }
}

// ## Loading

// Loads the requested books, and then the transfers.
fn Library.load_addressed(edit self, departures: [Hop], timetable: Timetable, forecast: Forecast) {
  proved require every hop in departures {
    calling_at(@fleet, hop.van, @now) == hop.from and is_empty(@collection, hop.van)
  }

  // No transfer keeps a requested book off a van.
  claim every hop in departures {
    if leaves_a_request(self, hop, timetable, forecast) {
      is_full_without_transfers(@collection, hop.van)
    }
  }

  for done, hop in departures {
    invariant books_stay_on_the_spot(old @collection, self)
    invariant every other in departures { not terms.carries_transfers(@collection, other.van) }
    invariant every other in departures[..done] {
      if leaves_a_request(self, other, timetable, forecast) {
        @collection.load_of(other.van) == van_room
      }
    }

    @load_requests(hop, timetable, forecast)
  }

  spec with_requests = self
  for hop in departures {
    invariant books_stay_on_the_spot(old @collection, self)
    invariant moves.only_loads(with_requests.collection, @collection)
      and identical(@errands, with_requests.errands)

    @load_transfers(hop, destinations(hop, timetable, forecast))
  }
}

spec fn is_full_without_transfers(collection: Collection, van: Van) -> Bool {
  collection.load_of(van) == van_room and not terms.carries_transfers(collection, van)
}

spec fn leaves_a_request(
  library: Library,
  hop: Hop,
  timetable: Timetable,
  forecast: Forecast,
) -> Bool {
  any errand in library.errands {
    needs_van(
      library.collection,
      errand,
      hop,
      timetable.arrivals(hop.from, library.now + 1),
      forecast,
    )
  }
}

// The book is on the cart here, may board this van, and would be later if it waited.
spec fn needs_van(
  collection: Collection,
  errand: Errand,
  hop: Hop,
  by_waiting: Arrivals,
  forecast: Forecast,
) -> Bool {
  collection.places[errand.book] == :cart(hop.from, :pulled)
    and moves.may_board(collection, errand.book, hop.van, forecast)
    and not by_waiting.is_there_by(errand.request.pickup, errand.arrival)
}

// A book boards if it will be in time, no other van would get it there sooner, and waiting would
// make it later. The oldest requests board first, in case the van fills up.
fn Library.load_requests(edit self, hop: Hop, timetable: Timetable, forecast: Forecast) {
  proved require calling_at(@fleet, hop.van, @now) == hop.from
  claim moves.only_loads(old @collection, @collection) and identical(@errands, old @errands)
  claim identical(@collection.transfers, old @collection.transfers)
  claim every book in 0..book_count {
    if @collection.transfers.has(book) {
      @collection.places[book] == (old @collection).places[book]
    }
  }

  claim if leaves_a_request(self, hop, timetable, forecast) {
    @collection.load_of(hop.van) == van_room
  }

  by_waiting = timetable.arrivals(hop.from, @now + 1)
  queue = @errands.sorted_by(errand => errand.request.asked)
  for done, errand in queue {
    invariant moves.only_loads(old @collection, @collection)
    invariant @collection.load_of(hop.van) == van_room or every tried in queue[..done] {
      not needs_van(@collection, tried, hop, by_waiting, forecast)
    }

    is_here = @collection.places[errand.book] == :cart(hop.from, :pulled)
    if is_here and not by_waiting.is_there_by(errand.request.pickup, errand.arrival) {
      _ = @collection.load_requested(errand.book, hop.van, forecast)
    }
  }
}

// The branches whose transfers board this van as it leaves. As with a requested book, no other van
// would get them there sooner, and waiting would make them later.
fn destinations(hop: Hop, timetable: Timetable, forecast: Forecast) -> List<Branch> {
  by_waiting = timetable.arrivals(hop.from, hop.leaves + 1)
  Branch.all.filter(to => {
    arrival = forecast.arrival(:van(hop.van), to) else return false
    soonest = forecast.arrival(:shelf(hop.from), to) else arrival
    arrival <= soonest and not by_waiting.is_there_by(to, arrival)
  })
}

// The transfers that are waiting board first, from the oldest, and then as many new ones as can.
fn Library.load_transfers(edit self, hop: Hop, destinations: [Branch]) {
  proved require calling_at(@fleet, hop.van, @now) == hop.from
  claim moves.only_loads(old @collection, @collection) and identical(@errands, old @errands)

  for book, to in copy @collection.transfers {
    if @collection.places[book] == :cart(hop.from, :in_transit) and destinations.has(to) {
      _ = @collection.load_transfer(book, hop.van)
    }
  }

  while @collection.send_transfer(hop.from, hop.van, destinations) is not none {}
}

// Spares have no address. They get off at the next stop, which keeps them if it has room, and
// otherwise passes some on. The first to go, after any subject that this branch sends away first,
// are those that the next stop would like most, and this one least.
fn Library.load_spares(edit self, hop: Hop, appeal: [Int]) {
  proved require calling_at(@fleet, hop.van, @now) == hop.from

  // Whatever the branch sends away first, the van takes its overflow, or as much of that as fits.
  spec overflow = max(-(old @collection).room_at(hop.from), 0)
  spec load = (old @collection).load_of(hop.van)
  claim @collection.load_of(hop.van) == min(load + overflow, van_room)

  while @collection.send_spare(hop.from, hop.van, appeal) is not none {
    invariant max(-@collection.room_at(hop.from), 0) + @collection.load_of(hop.van)
      == overflow + load
    invariant books_stay_on_the_spot(old @collection, self)
  }
}
