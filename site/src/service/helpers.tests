// What the tests of transfers and spares share.
import ../city/streets { Streets }
import ../rules/catalog { Title, book_count, title_of }
import ../rules/collection { Collection }
import ../rules/network { Branch, Van }
import ./library { Library }

// Each entry is a title, a branch and how many copies it has. Every other book is with a reader.
pub fn library_of(stock: [(Title, Branch, Int)]) -> Library {
  var homes = List<Branch?>.filled(book_count, none)
  for (title, branch, copies) in stock {
    unplaced = catalog.copies_of(title).filter(book => homes[book] is none)
    for book in unplaced[..copies] { homes[book] = branch }
  }

  var collection = Collection.new(book => homes[book] else :central)
  for book, home in homes {
    if home is none { expect collection.lend(book, 999, :central) }
  }

  Library(collection, Streets())
}

pub fn aboard(library: Library, van: Van) -> List<Title> {
  catalog.books().filter(book => library.collection.places[book] == :van(van)).map(title_of)
}
