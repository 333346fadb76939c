// How the tests build a small library, and run it.
import ../city/streets { Streets }
import ../rules/catalog { Book, Title, book_count, copies_per_title, title_of }
import ../rules/collection { Collection }
import ../rules/network { Branch, Reader, Tick, Van }
import ./library { Library }

// A title, a branch and how many copies it has.
pub type Copies = (Title, Branch, Int)

pub const borrower: Reader = 999

// Each title's copies are given out in order. Every other book is with the `borrower`.
pub fn library_of(stock: [Copies]) -> Library {
  var homes = List<Branch?>.filled(book_count, none)
  for (title, branch, copies) in stock {
    unplaced = catalog.copies_of(title).filter(book => homes[book] is none)
    for book in unplaced[..copies] { homes[book] = branch }
  }

  var collection = Collection.new(book => homes[book] else :central)
  for book, home in homes {
    if home is none { expect collection.lend(book, borrower, :central) }
  }

  Library(collection, Streets())
}

// This many books, in shelf order from the first copy of title 1.
pub fn other_books(count: Int, branch: Branch) -> List<Copies> {
  List.filled_by(count.ceil_div(copies_per_title), k => {
    (k + 1, branch, min(count - k * copies_per_title, copies_per_title))
  })
}

pub fn likes_all_alike(_: Branch, _: Book) -> Int { 0 }

// Returns each reader who gets a notice, with when, and whether the request was filled.
pub fn run(
  edit library: Library,
  ticks: Int,
  appeal: fn(Branch, Book) -> Int = likes_all_alike,
) -> ignorable List<(Reader, Tick, Bool)> {
  var log = List<(Reader, Tick, Bool)>()
  for _ in 0..ticks {
    for notice in library.tick(appeal) {
      log.push((notice.request.reader, library.now, notice.is_filled))
    }
  }

  log
}

pub fn run_until(
  edit library: Library,
  tick: Tick,
  appeal: fn(Branch, Book) -> Int = likes_all_alike,
) {
  run(edit library, tick - library.now, appeal: appeal)
}

pub fn aboard(library: Library, van: Van) -> List<Title> {
  catalog.books().filter(book => library.collection.places[book] == :van(van)).map(title_of)
}
