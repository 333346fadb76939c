// Goals and transfers, in libraries where nobody borrows or returns.
import ../city/streets { Streets }
import ../rules/catalog { Book, Subject, Title, book_count, subject_of, title_in, title_of }
import ../rules/collection { Collection }
import ../rules/network { Branch, Tick, Van }
import ./library { Library }

const a = title_in(:history, 20)

// Each entry is a title, a branch and how many copies it has. Every other book is with a reader.
fn library_of(stock: [(Title, Branch, Int)]) -> Library {
  var homes = List<Branch?>.filled(book_count, none)
  for (title, branch, copies) in stock {
    unplaced = catalog.copies_of(title).filter(book => homes[book] is none)
    for book in unplaced[..copies] { homes[book] = branch }
  }

  var collection = Collection.new(book => homes[book] else :central)
  for book, home in homes {
    if home is none { expect collection.lend(book, 999, :central) }
  }

  Library(collection, Streets())
}

// History is what Central would rather send.
fn run_until(edit library: Library, tick: Tick) {
  while library.now < tick {
    _ = library.tick(
      (branch, book) => Int(branch == :central and subject_of(title_of(book)) != :history)
    )
  }
}

fn aboard(library: Library, van: Van) -> List<Title> {
  catalog.books().filter(book => library.collection.places[book] == :van(van)).map(title_of)
}

// Central has room for 420 books. It has one copy each of this many titles, and `extra` more of A.
fn first_spares(titles: Int, extra: Int, goals: [(Subject, Int)]) -> List<Title> {
  var library =
    library_of(List.filled_by(titles, title => (title, :central, 1)) + [(a, :central, extra)])
  for (subject, goal) in goals { expect library.set_goal(:central, subject, goal) }
  library.set_round(:austen, [:central, :observatory])
  run_until(edit library, 1)
  aboard(library, :austen)
}

test "a branch sends a last copy only of a subject that's above its goal, but any duplicate" {
  expect first_spares(421, 0, [(:history, 54)]) is [other] and subject_of(other) != :history
  expect first_spares(421, 0, [(:history, 53)]).map(subject_of) == [:history]
  expect first_spares(420, 1, [(:history, 54)]) == [a]
}

test "last copies stop going when their subject is down to its goal" {
  expect first_spares(424, 0, [(:history, 52)]).count(title => subject_of(title) == :history) == 2
}

test "a branch whose goals fill its room still sends what it has no room for" {
  goals = Subject.all.map(subject => (subject, if subject == :poetry { 42 } else { 54 }))
  expect first_spares(423, 0, goals).map(subject_of) == [:poetry, :poetry, :poetry]
}
