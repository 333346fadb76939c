// What the words in the claims mean. None of this code runs, and the code that works out the same
// answers is kept apart from it, so that one slip can't change both.
import ./catalog { Book, Subject, Title, book_count, copies_of, subject_of, title_of, titles_of }
import ./collection { Collection, Place }
import ./network { Branch, Reader, Van }

// ## Stock

pub spec fn is_stock(place: Place, branch: Branch) -> Bool {
  place == :shelf(branch) or place == :cart(branch, :returns)
}

pub spec fn stocks_title(collection: Collection, branch: Branch, title: Int) -> Bool {
  any book in 0..book_count {
    title_of(book) == title and is_stock(collection.places[book], branch)
  }
}

pub spec fn copies_stocked(collection: Collection, branch: Branch, title: Title) -> Int {
  copies_of(title).count(book => is_stock(collection.places[book], branch))
}

pub spec fn titles_stocked(collection: Collection, branch: Branch, subject: Subject) -> Int {
  titles_of(subject).count(title => stocks_title(collection, branch, title))
}

pub spec fn is_duplicate(collection: Collection, book: Book, branch: Branch) -> Bool {
  is_stock(collection.places[book], branch) and any other in 0..book_count {
    other != book
      and title_of(other) == title_of(book)
      and is_stock(collection.places[other], branch)
  }
}

pub spec fn has_duplicates(collection: Collection, branch: Branch) -> Bool {
  any book in 0..book_count { is_duplicate(collection, book, branch) }
}

// ## Goals and transfers

// The branch stocks more titles of this book's subject than its goal.
pub spec fn is_above_goal(collection: Collection, branch: Branch, book: Book) -> Bool {
  subject = subject_of(title_of(book))
  titles_stocked(collection, branch, subject) > collection.goals.at(branch, subject)
}

// No copy is in the branch's stock, or on its way there as a transfer.
pub spec fn lacks(collection: Collection, branch: Branch, title: Int) -> Bool {
  not stocks_title(collection, branch, title) and every book in 0..book_count {
    title_of(book) != title or collection.transfers.get(book) != branch
  }
}

pub spec fn shortfall(collection: Collection, branch: Branch, subject: Subject) -> Int {
  collection.goals.at(branch, subject)
    - titles_of(subject).count(title => not lacks(collection, branch, title))
}

pub spec fn carries_transfers(collection: Collection, van: Van) -> Bool {
  any book in 0..book_count {
    collection.places[book] == :van(van) and collection.transfers.has(book)
  }
}

// ## Loans and requests

pub spec fn borrower(place: Place) -> Reader? {
  if place is :reader(reader) { reader } else { none }
}

// No copy is given to two of the requests in a line.
pub spec fn no_copy_is_shared(allotted: [Book?]) -> Bool {
  every later in 0..allotted.size {
    every earlier in 0..later {
      allotted[later] is none or allotted[earlier] != allotted[later]
    }
  }
}
