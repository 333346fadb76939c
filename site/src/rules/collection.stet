// Where every book is. Other modules can only change a Collection through these methods, so the
// laws in laws.stet hold whatever they do.
import ./catalog { Book, book_count }
import ./laws
import ./network { Branch, Reader, Van }

pub type Place = shelf(Branch) | cart(Branch, Cart) | van(Van) | reader(Reader)

// Each branch has a cart of books to be shelved, a cart of books that were pulled for requests, and
// a cart of books that are held for a reader by name.
pub type Cart = returns | pulled | held(Reader)

// Each book has one entry in `places`, so it can't be in two places or in none.
pub type Collection { pub readonly places: List<Place> } where places.size == book_count
  claim every method { laws.books_move_by_hand(old self, self) }

pub fn Collection.new(home_of: fn(Book) -> Branch) -> Collection {
  Collection { places: List.filled_by(book_count, book => Place.shelf(home_of(book))) }
}

// Lends a book to a reader who is at this branch, if it's on the shelf there.
pub fn Collection.lend(edit self, book: Book, reader: Reader, branch: Branch) -> Bool {
  claim result == (old @places[book] == :shelf(branch))
  claim if result { @places[book] == :reader(reader) } else { identical(self, old self) }

  if @places[book] != :shelf(branch) { return false }
  @places[book] = :reader(reader)
  true
}

// A book stays at whichever branch it's returned to.
pub fn Collection.take_back(edit self, book: Book, branch: Branch) {
  claim if old @places[book] is :reader(_) { @places[book] == :cart(branch, :returns) }

  if @places[book] is :reader(_) { @places[book] = :cart(branch, :returns) }
}

pub fn Collection.shelve(edit self, book: Book) {
  claim if old @places[book] is :cart(branch, :returns) { @places[book] == :shelf(branch) }

  if @places[book] is :cart(branch, :returns) { @places[book] = :shelf(branch) }
}
