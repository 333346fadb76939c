// Where every book is, and who is waiting for each title. Other modules can only change a
// Collection through these methods, so the laws in laws.stet hold whatever they do.
import ./catalog { Book, Title, book_count, title_count, title_of }
import ./laws
import ./network { Branch, Reader, Tick, Van }

pub type Place = shelf(Branch) | cart(Branch, Cart) | van(Van) | reader(Reader)

// Each branch has a cart of books to be shelved, a cart of books that were pulled for requests, and
// a cart of books that are held for a reader by name.
pub type Cart = returns | pulled | held(Reader)

pub data Request { reader: Reader, pickup: Branch, asked: Tick }

// Each book has one entry in `places`, so it can't be in two places or in none. Each title has a
// line of requests, with the oldest first.
pub type Collection { pub readonly places: List<Place>, pub readonly lines: List<List<Request>> }
  where places.size == book_count and lines.size == title_count
  claim every method { laws.books_move_by_hand(old self, self) }
  claim every method { laws.lines_keep_their_order(old self, self) }
  claim every method { laws.holds_go_to_the_front_of_the_line(old self, self) }
  claim every method { laws.nobody_jumps_the_line(old self, self) }

pub fn Collection.new(home_of: fn(Book) -> Branch) -> Collection {
  Collection {
    places: List.filled_by(book_count, book => Place.shelf(home_of(book))),
    lines: List.filled(title_count, []),
  }
}

// A branch's stock is the books that it has, and that nobody has a claim on.
pub fn Place.stocked_at(self) -> Branch? {
  match self {
    :shelf(branch) | :cart(branch, :returns) => branch
    else => none
  }
}

// ## Lending

// Lends a book to a reader who is at this branch. It has to be held for them there, or be on the
// shelf with nobody waiting for its title.
pub fn Collection.lend(edit self, book: Book, reader: Reader, branch: Branch) -> Bool {
  claim if result { @places[book] == :reader(reader) } else { identical(self, old self) }

  is_theirs = @places[book] == :cart(branch, :held(reader))
  is_free = @places[book] == :shelf(branch) and @lines[title_of(book)].is_empty()
  if not is_theirs and not is_free { return false }
  @places[book] = :reader(reader)
  true
}

// A book stays at whichever branch it's returned to.
pub fn Collection.take_back(edit self, book: Book, branch: Branch) {
  claim if old @places[book] is :reader(_) { @places[book] == :cart(branch, :returns) }

  if @places[book] is :reader(_) { @places[book] = :cart(branch, :returns) }
}

pub fn Collection.shelve(edit self, book: Book) {
  claim if old @places[book] is :cart(branch, :returns) { @places[book] == :shelf(branch) }

  if @places[book] is :cart(branch, :returns) { @places[book] = :shelf(branch) }
}

// ## Requests

pub fn Collection.request(edit self, title: Title, request: Request) {
  claim @lines[title] == old @lines[title] + [request]

  @lines[title].push(request)
}

// Everyone is equally patient, so the reader who gives up is always the one at the front.
pub fn Collection.give_up(edit self, title: Title) {
  if not @lines[title].is_empty() { _ = @lines[title].remove(0) }
}

// Takes a book out of its branch's stock, if anybody is waiting for its title.
pub fn Collection.pull(edit self, book: Book) {
  branch = @places[book].stocked_at() else return
  if not @lines[title_of(book)].is_empty() { @places[book] = :cart(branch, :pulled) }
}

pub fn Collection.put_back(edit self, book: Book) {
  if @places[book] is :cart(branch, :pulled) { @places[book] = :cart(branch, :returns) }
}

// Holds a pulled book for the first reader in its line, if it has reached their branch. Returns the
// request that this fills.
pub fn Collection.fill(edit self, book: Book) -> Request? {
  spec line = old @lines[title_of(book)]
  spec has_arrived = line.size > 0 and old @places[book] == :cart(line[0].pickup, :pulled)

  claim if has_arrived { result == line[0] and @places[book] is :cart(_, :held(_)) }
  claim if not has_arrived { result is none and identical(self, old self) }

  first = try @lines[title_of(book)].first()
  if @places[book] != :cart(first.pickup, :pulled) { return none }
  @places[book] = :cart(first.pickup, :held(first.reader))
  @lines[title_of(book)].remove(0)
}
