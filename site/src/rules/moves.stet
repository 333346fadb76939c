// What particular methods claim of the books that they move. Unlike a law in laws.stet, each of
// these binds only the methods that name it. None of this code runs.
import ./allotment { Forecast }
import ./catalog { Book, Subject, book_count, subject_of, title_of }
import ./collection { Collection }
import ./network { Branch, Reader, Van, ticks_per_day, van_room }
import ./terms { borrower, is_above_goal, is_duplicate, is_stock }

// ## What a method leaves alone

// Nothing is lent to anybody but this reader, or taken from anybody else.
pub spec fn other_loans_stay(was: Collection, now: Collection, reader: Reader) -> Bool {
  every book in 0..book_count {
    (before, after) = (borrower(was.places[book]), borrower(now.places[book]))
    after == before or (before is none and after == reader) or (before == reader and after is none)
  }
}

// Books only go onto carts, at the branch where they already are.
pub spec fn only_carts(was: Collection, now: Collection) -> Bool {
  every book in 0..book_count {
    (from, to) = (was.places[book], now.places[book])
    from == to
      or (from is :shelf(here) | :cart(here, _) and to is :cart(there, _) and here == there)
  }
}

// Books only get on vans that have room, and those that don't move stay what they were.
pub spec fn only_loads(was: Collection, now: Collection) -> Bool {
  is_each_book_kept_or_loaded = every book in 0..book_count {
    if now.places[book] == was.places[book] {
      now.transfers.has(book) == was.transfers.has(book)
    } else {
      was.places[book] is not :van(_)
        and now.places[book] is :van(van)
        and was.load_of(van) < van_room
    }
  }

  is_each_book_kept_or_loaded
    and identical(now.lines, was.lines)
    and identical(now.allotted, was.allotted)
    and every van: Van { now.load_of(van) >= was.load_of(van) }
}

// ## Which book may board a van

// The book is pulled for a request, and this van gets it there as soon as anything could, while its
// reader is still waiting.
pub spec fn may_board(collection: Collection, book: Book, van: Van, forecast: Forecast) -> Bool {
  place = collection.places[book]
  turn = collection.allotted[title_of(book)].find(book) else return false
  request = collection.lines[title_of(book)][turn]
  place is :cart(_, :pulled)
    and forecast.arrival(:van(van), request.pickup) is some(arrival)
    and arrival <= (forecast.arrival(place, request.pickup) else arrival)
    and arrival - request.asked < 5 * ticks_per_day
}

// Of the books that a branch may send, none should go before this one.
pub spec fn is_next_to_go(
  collection: Collection,
  spare: Book,
  branch: Branch,
  appeal: [Int],
) -> Bool {
  require appeal.size == book_count

  chosen = collection.first_to_go_at(branch)
  every book in 0..book_count {
    if is_stock(collection.places[book], branch) and goes_before(book, spare, chosen, appeal) {
      not is_duplicate(collection, book, branch)
        and (is_duplicate(collection, spare, branch) or not is_above_goal(collection, branch, book))
    }
  }
}

// The chosen subject goes before any other. Within it, and among the rest, the book that the branch
// would miss less goes first, or else the earlier in shelf order.
spec fn goes_before(book: Book, other: Book, chosen: Subject?, appeal: [Int]) -> Bool {
  require appeal.size == book_count

  is_chosen = subject_of(title_of(book)) == chosen
  if is_chosen != (subject_of(title_of(other)) == chosen) { return is_chosen }
  appeal[book] < appeal[other] or (appeal[book] == appeal[other] and book < other)
}
