// Where every book is, who is waiting for each title, and which books are transfers. It also has
// each branch's goals, and the subject that it sends away first. Other modules can only change a
// Collection through these methods, so the laws in laws.stet hold whatever they do.
import ./allotment { Forecast, allot }
import ./catalog {
  Book, Subject, Title, book_count, copies_of, copies_per_title, subject_of, title_count, title_of,
  titles_of,
}
import ./goals { Goal, Goals, would_fit }
import ./laws
import ./moves
import ./network { Branch, Reader, Tick, Van, branch_count, patience, ticks_per_day, van_room }
import ./room
import ./terms
import ./transfers

pub type Place = shelf(Branch) | cart(Branch, Cart) | van(Van) | reader(Reader)

// Each branch has a cart of books to be shelved, a cart of books that were pulled for requests, a
// cart of books that are held for a reader by name, and a cart of transfers that are between vans.
pub type Cart = returns | pulled | held(Reader) | in_transit

pub data Request { reader: Reader, pickup: Branch, asked: Tick }

// Whether its reader will still be waiting at this time, if it hasn't been filled.
pub fn Request.lasts_until(self, time: Tick) -> Bool { time - @asked < patience }

// Each book has one entry in `places`, so it can't be in two places or in none. Each title has a
// line of requests, with the oldest first, and `allotted` has the copy, if any, for each of them.
// `transfers` has the branch that each transfer is bound for, with the oldest first.
// `first_to_go` has the subject, if any, that each branch sends away first.
pub type Collection {
  pub readonly places: List<Place>,
  pub readonly lines: List<List<Request>>,
  pub readonly allotted: List<List<Book?>>,
  pub readonly goals: Goals,
  pub readonly transfers: Map<Book, Branch> = Map(),
  pub readonly first_to_go: List<Subject?>,
} where places.size == book_count and lines.size == title_count and allotted.size == title_count
  claim @first_to_go.size == branch_count
  // A request has at most one copy, which no other request has, and no other is on a pulled cart.
  claim every title in 0..title_count { @allotted[title].size == @lines[title].size }
  claim every title in 0..title_count {
    every choice in @allotted[title] {
      if choice is some(book) { title_of(book) == title }
    }
  }
  claim every title in 0..title_count { terms.no_copy_is_shared(@allotted[title]) }
  claim every book in 0..book_count {
    if @places[book] is :cart(_, :pulled) { @allotted[title_of(book)].has(book) }
  }
  // A transfer is on a van or between vans, and no other book is on that cart.
  claim every book in 0..book_count {
    if @transfers.has(book) {
      @places[book] is :van(_) | :cart(_, :in_transit)
    } else {
      @places[book] is not :cart(_, :in_transit)
    }
  }
  // Every copy is on one shelf, cart or van, or with one reader.
  claim every method { laws.books_move_by_hand(old self, self) }
  claim every method except [lend, take_back] { laws.loans_stay(old self, self) }
  // Requests for a title are filled in order.
  claim every method { laws.lines_keep_their_order(old self, self) }
  claim every method except [give_up] { laws.requests_leave_only_when_filled(old self, self) }
  claim every method { laws.holds_go_to_the_front_of_the_line(old self, self) }
  claim every method { laws.nobody_jumps_the_line(old self, self) }
  // Rebalancing never takes a last copy while the branch has duplicates.
  claim every method { laws.last_copies_go_last(old self, self) }
  claim every method { laws.goals_keep_last_copies(old self, self) }
  claim every method { laws.spares_leave_only_an_overflowing_branch(old self, self) }
  claim every method { laws.books_are_pulled_only_for_requests(old self, self) }
  claim every method except [pull_for] { laws.no_copy_is_picked(old self, self) }
  claim every method except [load_requested] { laws.no_pulled_book_boards(old self, self) }
  // Transfers only go where they're needed.
  claim every method {
    laws.transfers_are_duplicates_that_are_needed(old self, self)
  }
  claim every method except [pull_for, unload, end_transfer] {
    laws.transfers_go_on(old self, self)
  }
  // The librarian's choices stay as they're set, and no van is overloaded.
  claim every method except [set_goal] { identical(@goals, old @goals) }
  claim every method except [set_first_to_go] { identical(@first_to_go, old @first_to_go) }
  claim every van: Van { @places.count(place => place == :van(van)) <= van_room }

pub fn Collection.new(home_of: fn(Book) -> Branch) -> Collection {
  claim every place in result.places { place is :shelf(_) }
  claim every branch: Branch { result.first_to_go_at(branch) is none }

  Collection {
    places: List.filled_by(book_count, book => Place.shelf(home_of(book))),
    lines: List.filled(title_count, []),
    allotted: List.filled(title_count, []),
    goals: Goals(),
    first_to_go: List.filled(branch_count, none),
  }
}

// A branch's stock is the books that it has, and that nobody has a claim on.
pub fn Place.stocked_at(self) -> Branch? {
  match self {
    :shelf(branch) | :cart(branch, :returns) => branch
    else => none
  }
}

// ## Lending

// Lends a book to a reader who is at this branch. It has to be held for them there, or be on the
// shelf with nobody waiting for its title.
pub fn Collection.lend(edit self, book: Book, reader: Reader, branch: Branch) -> Bool {
  claim result == match old @places[book] {
    :cart(here, :held(holder)) => here == branch and holder == reader
    :shelf(here) => here == branch and (old @lines)[title_of(book)].is_empty()
    else => false
  }

  claim if result { @places[book] == :reader(reader) } else { identical(self, old self) }
  claim moves.other_loans_stay(old self, self, reader)

  is_theirs = @places[book] == :cart(branch, :held(reader))
  is_free = @places[book] == :shelf(branch) and @lines[title_of(book)].is_empty()
  if not is_theirs and not is_free { return false }
  @places[book] = :reader(reader)
  true
}

// A book stays at whichever branch it's returned to. Only the reader who has it can return it.
pub fn Collection.take_back(edit self, book: Book, reader: Reader, branch: Branch) {
  spec is_theirs = old @places[book] == :reader(reader)

  claim if is_theirs { @places[book] == :cart(branch, :returns) } else { identical(self, old self) }
  claim moves.other_loans_stay(old self, self, reader)

  if @places[book] == :reader(reader) { @places[book] = :cart(branch, :returns) }
}

pub fn Collection.shelve(edit self, book: Book) {
  claim if old @places[book] is :cart(branch, :returns) { @places[book] == :shelf(branch) }

  if @places[book] is :cart(branch, :returns) { @places[book] = :shelf(branch) }
}

// ## Requests

pub fn Collection.request(edit self, title: Title, request: Request) {
  claim @lines[title] == old @lines[title] + [request]

  @lines[title].push(request)
  @allotted[title].push(none)
}

// The request that a book is allotted to, if any.
pub fn Collection.request_for(self, book: Book) -> Request? {
  claim if @places[book] is :cart(_, :pulled) { result is not none }
  claim every turn, choice in @allotted[title_of(book)] {
    if choice == book { result == @lines[title_of(book)][turn] }
  }

  @lines[title_of(book)][try @allotted[title_of(book)].find(book)]
}

// Everyone is equally patient, so the reader who gives up is always the one at the front.
// Returns their request, if their time is up.
pub fn Collection.give_up(edit self, title: Title, now: Tick) -> Request? {
  spec line = old @lines[title]
  spec has_waited_five_days = line.size > 0 and now - line[0].asked >= 5 * ticks_per_day

  claim if has_waited_five_days { result == line[0] and @lines[title] == line[1..] }
  claim if not has_waited_five_days { result is none and identical(self, old self) }
  claim every other in 0..title_count { other == title or @lines[other] == (old @lines)[other] }

  first = try @lines[title].first()
  if first.lasts_until(now) { return none }
  if @allotted[title].remove(0) is some(book) { @places[book] = @places[book].put_back() }
  @lines[title].remove(0)
}

// Pulls the copy that can arrive soonest for each request in a title's line. A copy that was
// pulled, and is no longer the best one for anybody, goes back into stock. A copy that's chosen is
// no longer a transfer.
pub fn Collection.pull_for(edit self, title: Title, forecast: Forecast) {
  claim @allotted[title] == allot(old self, title, forecast)
  claim every choice in @allotted[title] {
    if choice is some(book) {
      @places[book] is :cart(_, :pulled) | :van(_) and not @transfers.has(book)
    }
  }

  claim every book in 0..book_count {
    @allotted[title].has(book) or @transfers.get(book) == (old @transfers).get(book)
  }

  claim @lines == old @lines and moves.only_carts(old self, self)
  claim every other in 0..title_count {
    other == title or @allotted[other] == (old @allotted)[other]
  }

  chosen = allot(self, title, forecast)
  for book in title * copies_per_title..(title + 1) * copies_per_title {
    @places[book] = if chosen.has(book) { @places[book].pull() } else { @places[book].put_back() }
  }

  if chosen.any(choice => choice is some(book) and @transfers.has(book)) {
    @transfers.retain((book, _) => not chosen.has(book))
  }

  @allotted[title] = chosen
}

fn Place.pull(self) -> Place {
  match self {
    :shelf(branch) | :cart(branch, :returns | :in_transit) => :cart(branch, :pulled)
    else => self
  }
}

fn Place.put_back(self) -> Place {
  if self is :cart(branch, :pulled) { :cart(branch, :returns) } else { self }
}

// Holds a copy for the first reader in a title's line, if theirs has reached their branch. Returns
// the request that this fills.
pub fn Collection.fill(edit self, title: Title) -> Request? {
  spec line = old @lines[title]
  spec theirs = if line.is_empty() { none } else { (old @allotted)[title][0] }
  spec has_arrived = theirs is some(book) and (old @places)[book] == :cart(line[0].pickup, :pulled)

  claim if has_arrived {
    result == line[0] and theirs is some(book) and @places[book] is :cart(_, :held(_))
  }

  claim if not has_arrived { result is none and identical(self, old self) }
  claim moves.only_carts(old self, self)

  first = try @lines[title].first()
  book = try @allotted[title][0]
  if @places[book] != :cart(first.pickup, :pulled) { return none }
  @places[book] = :cart(first.pickup, :held(first.reader))
  _ = @allotted[title].remove(0)
  @lines[title].remove(0)
}

// ## Vans

pub fn Collection.load_of(self, van: Van) -> Size { @places.count(place => place == :van(van)) }

// Puts a pulled book on a van that has room, unless that would make it later for its request.
// Otherwise it could be sent astray, and another pulled in its place, until none was left. One that
// would come after its reader has given up stays behind, and leaves the room to others.
pub fn Collection.load_requested(edit self, book: Book, van: Van, forecast: Forecast) -> Bool {
  claim result == (moves.may_board(old self, book, van, forecast) and old @load_of(van) < van_room)
  claim if result { @places[book] == :van(van) } else { identical(self, old self) }
  claim every other in 0..book_count { other == book or @places[other] == (old @places)[other] }
  claim moves.only_loads(old self, self) and identical(@transfers, old @transfers)

  if @places[book] is not :cart(_, :pulled) { return false }
  request = @request_for(book) else panic("a pulled book has no request")
  by_this_van = forecast.arrival(:van(van), request.pickup) else return false
  due = forecast.arrival(@places[book], request.pickup) else by_this_van
  if by_this_van > due or not request.lasts_until(by_this_van) { return false }
  if @load_of(van) == van_room { return false }
  @places[book] = :van(van)
  true
}

// A book joins the returns, unless it's a transfer that has further to go.
pub fn Collection.unload(edit self, book: Book, branch: Branch) {
  spec goes_on = (old @transfers).get(book) is some(to) and to != branch

  claim if old @places[book] is :van(_) {
    @places[book] == :cart(branch, if goes_on { :in_transit } else { :returns })
  }

  claim every other in 0..book_count {
    (other == book and not goes_on) or @transfers.get(other) == (old @transfers).get(other)
  }

  if @places[book] is not :van(_) { return }
  if @transfers.get(book) == branch { @transfers.retain((other, _) => other != book) }
  @places[book] = :cart(branch, if @transfers.has(book) { :in_transit } else { :returns })
}

// ## Goals

// Returns false if the branch's goals would add up to more than its room.
pub fn Collection.set_goal(edit self, branch: Branch, subject: Subject, goal: Goal) -> Bool {
  claim result == would_fit(old @goals, branch, subject, goal)
  claim if result { @goals.at(branch, subject) == goal } else { identical(self, old self) }

  @goals.set(branch, subject, goal)
}

// How many copies of a title a branch has in stock.
pub fn Collection.copies_at(self, branch: Branch, title: Title) -> Int {
  claim result == terms.copies_stocked(self, branch, title)
  claim (result > 0) == terms.stocks_title(self, branch, title)

  copies_of(title).count(book => @places[book].stocked_at() == branch)
}

// How many different titles of a subject a branch has in stock.
pub fn Collection.titles_at(self, branch: Branch, subject: Subject) -> Int {
  claim result == terms.titles_stocked(self, branch, subject)

  titles_of(subject).count(title => @copies_at(branch, title) > 0)
}

// ## Transfers

// Puts one duplicate from this branch on a van that has room, bound for whichever of the
// `destinations` has the largest shortfall that it can lessen.
pub fn Collection.send_transfer(
  edit self,
  branch: Branch,
  van: Van,
  destinations: [Branch],
) -> Book? {
  spec choice = transfers.choose(old self, branch, destinations)

  claim (result is not none) == (choice is not none and old @load_of(van) < van_room)
  claim if result is none { identical(self, old self) }
  claim if result is some(book) {
    choice is some(sent)
      and sent.book == book
      and @transfers.get(book) == sent.to
      and @places[book] == :van(van)
  }

  claim every other in 0..book_count { other == result or @places[other] == (old @places)[other] }
  claim moves.only_loads(old self, self)

  transfer = try transfers.choose(self, branch, destinations)
  if @load_of(van) == van_room { return none }
  @places[transfer.book] = :van(van)
  @transfers[transfer.book] = transfer.to
  transfer.book
}

// Puts a transfer that's between vans on one that has room.
pub fn Collection.load_transfer(edit self, book: Book, van: Van) -> Bool {
  claim result == (old @places[book] is :cart(_, :in_transit) and old @load_of(van) < van_room)
  claim if result { @places[book] == :van(van) } else { identical(self, old self) }
  claim every other in 0..book_count { other == book or @places[other] == (old @places)[other] }
  claim moves.only_loads(old self, self)

  if @places[book] is not :cart(_, :in_transit) or @load_of(van) == van_room { return false }
  @places[book] = :van(van)
  true
}

// Ends a transfer if its goal is 0, or the timetable can't get it there. It joins the stock where
// it's waiting, or stays on its van like a spare.
pub fn Collection.end_transfer(edit self, book: Book, forecast: Forecast) {
  spec place = old @places[book]
  spec is_over = (old @transfers).get(book) is some(to)
    and ((old @goals).at(to, subject_of(title_of(book))) == 0
      or forecast.arrival(place, to) is none)

  claim if is_over { not @transfers.has(book) } else { identical(self, old self) }
  claim if is_over {
    @places[book] == if place is :cart(branch, _) { :cart(branch, :returns) } else { place }
  }

  claim every other in 0..book_count {
    other == book or @transfers.get(other) == (old @transfers).get(other)
  }

  to = @transfers.get(book) else return
  has_goal = @goals.at(to, subject_of(title_of(book))) > 0
  if has_goal and forecast.arrival(@places[book], to) is not none { return }
  @transfers.retain((other, _) => other != book)
  if @places[book] is :cart(branch, _) { @places[book] = :cart(branch, :returns) }
}

// ## Rebalancing

// How many more books a branch has room for. It's negative if the branch is overflowing.
pub fn Collection.room_at(self, branch: Branch) -> Int {
  branch.room - @places.count(place => place.stocked_at() == branch)
}

// Whether a branch has another copy of this book's title in stock.
pub fn Collection.has_twin_at(self, book: Book, branch: Branch) -> Bool {
  claim result == any other in 0..book_count {
    other != book and title_of(other) == title_of(book) and @places[other].stocked_at() == branch
  }

  copies_of(title_of(book)).any(other => other != book and @places[other].stocked_at() == branch)
}

pub fn Collection.stock_at(self, branch: Branch) -> List<Book> {
  claim every book in result { @places[book].stocked_at() == branch }
  claim every book in 0..book_count {
    if @places[book].stocked_at() == branch { result.has(book) }
  }

  catalog.books().filter(book => @places[book].stocked_at() == branch)
}

pub fn Collection.first_to_go_at(self, branch: Branch) -> Subject? { @first_to_go[Int(branch)] }

pub fn Collection.set_first_to_go(edit self, branch: Branch, subject: Subject?) {
  claim every other: Branch {
    @first_to_go_at(other) == if other == branch { subject } else { old @first_to_go_at(other) }
  }

  claim identical(self, Collection { ..old self, first_to_go: @first_to_go })

  @first_to_go[Int(branch)] = subject
}

// The subject that a branch sends away first comes before the rest. Then it goes by least appeal,
// and then by shelf order.
fn Collection.first_of(self, books: [Book], branch: Branch, appeal: [Int]) -> Book? {
  chosen = @first_to_go_at(branch)
  books.min_by(book => (subject_of(title_of(book)) != chosen, appeal[book], book))
}

// The first of the duplicates, or failing that, the first of the last copies in subjects that are
// above their goals.
fn Collection.choose_spare(self, branch: Branch, appeal: [Int]) -> Book? {
  require appeal.size == book_count
  claim if @room_at(branch) < 0 { result is not none }
  claim if result is some(spare) { @places[spare].stocked_at() == branch }
  claim if result is some(spare) and not @has_twin_at(spare, branch) {
    not terms.has_duplicates(self, branch) and terms.is_above_goal(self, branch, spare)
  }

  claim if result is some(spare) { moves.is_next_to_go(self, spare, branch, appeal) }

  stock = @stock_at(branch)
  duplicates = stock.filter(book => @has_twin_at(book, branch))
  if not duplicates.is_empty() { return @first_of(duplicates, branch, appeal) }

  proof room.overflow_is_above_a_goal(self, branch)
  above_goal =
    Subject.all.filter(subject => @titles_at(branch, subject) > @goals.at(branch, subject))
  @first_of(stock.filter(book => above_goal.has(subject_of(title_of(book)))), branch, appeal)
}

// Puts one book from an overflowing branch on a van that has room. `appeal` says how much the
// branch would like to keep each book.
pub fn Collection.send_spare(edit self, branch: Branch, van: Van, appeal: [Int]) -> Book? {
  require appeal.size == book_count
  claim (result is not none) == (old @room_at(branch) < 0 and old @load_of(van) < van_room)
  claim if result is some(book) { (old @places)[book].stocked_at() == branch }
  claim if result is some(book) { @places[book] == :van(van) } else { identical(self, old self) }
  claim if result is some(book) { moves.is_next_to_go(old self, book, branch, appeal) }

  claim if result is not none {
    @room_at(branch) == old @room_at(branch) + 1 and @load_of(van) == old @load_of(van) + 1
  }

  claim moves.only_loads(old self, self)

  if @room_at(branch) >= 0 or @load_of(van) == van_room { return none }
  spare = try @choose_spare(branch, appeal)
  @places[spare] = :van(van)
  spare
}
