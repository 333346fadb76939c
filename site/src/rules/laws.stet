// What no change to a Collection may do. Each law compares the collection before and after, and is
// proved of every method, including any that's added later. Where Collection excepts a method from
// a law, that method's own claims say what it may do. None of this code runs.
import ./allotment { Forecast }
import ./catalog {
  Book, Subject, Title, book_count, copies_of, subject_of, title_count, title_of, titles_of,
}
import ./collection { Collection, Place }
import ./network { Branch, Reader, Van, ticks_per_day, van_room }

// A book stays where it is, or is passed on by one step. Only a van or a reader can take it to
// another branch.
pub spec fn books_move_by_hand(was: Collection, now: Collection) -> Bool {
  every book in 0..book_count {
    now.places[book] == was.places[book] or is_one_step(was.places[book], now.places[book])
  }
}

spec fn is_one_step(from: Place, to: Place) -> Bool {
  match (from, to) {
    (:shelf(here), :cart(there, _)) => here == there
    (:cart(here, _), :shelf(there) | :cart(there, _)) => here == there
    (:shelf(_) | :cart(_, _), :van(_) | :reader(_)) => true
    (:van(_) | :reader(_), :cart(_, :returns)) => true
    (:van(_), :cart(_, :in_transit)) => true
    else => false
  }
}

// Books only go onto carts, at the branch where they already are.
pub spec fn only_carts(was: Collection, now: Collection) -> Bool {
  every book in 0..book_count {
    (from, to) = (was.places[book], now.places[book])
    from == to
      or (from is :shelf(here) | :cart(here, _) and to is :cart(there, _) and here == there)
  }
}

// Nothing is lent or returned.
pub spec fn loans_stay(was: Collection, now: Collection) -> Bool {
  every book in 0..book_count { borrower(now.places[book]) == borrower(was.places[book]) }
}

// Nothing is lent to anybody but this reader, or taken from anybody else.
pub spec fn other_loans_stay(was: Collection, now: Collection, reader: Reader) -> Bool {
  every book in 0..book_count {
    (before, after) = (borrower(was.places[book]), borrower(now.places[book]))
    after == before or (before is none and after == reader) or (before == reader and after is none)
  }
}

spec fn borrower(place: Place) -> Reader? {
  if place is :reader(reader) { reader } else { none }
}

// A request only joins a line at the back, and only leaves it from the front.
pub spec fn lines_keep_their_order(was: Collection, now: Collection) -> Bool {
  every title in 0..title_count {
    (before, after) = (was.lines[title], now.lines[title])
    has_joined = after.size > 0 and after[..after.size - 1] == before
    has_left = before.size > 0 and after == before[1..]
    after == before or has_joined or has_left
  }
}

// A line only gets shorter when a copy goes on hold for the reader who leaves it.
pub spec fn requests_leave_only_when_filled(was: Collection, now: Collection) -> Bool {
  every title in 0..title_count {
    line = was.lines[title]
    if now.lines[title].size < line.size {
      any book in 0..book_count {
        title_of(book) == title
          and now.places[book] != was.places[book]
          and now.places[book] == :cart(line[0].pickup, :held(line[0].reader))
      }
    }
  }
}

// A book is only ever held for the oldest request for its title, at the branch that they chose, and
// that takes the request out of the line. It's the one copy that was allotted to them.
pub spec fn holds_go_to_the_front_of_the_line(was: Collection, now: Collection) -> Bool {
  every book in 0..book_count {
    line = was.lines[title_of(book)]
    if now.places[book] != was.places[book] and now.places[book] is :cart(branch, :held(reader)) {
      line.size > 0
        and (line[0].reader, line[0].pickup) == (reader, branch)
        and was.allotted[title_of(book)][0] == book
        and now.lines[title_of(book)] == line[1..]
    }
  }
}

// A held book goes to its reader and nowhere else. No other copy is lent while anyone is waiting.
pub spec fn nobody_jumps_the_line(was: Collection, now: Collection) -> Bool {
  every book in 0..book_count {
    if now.places[book] != was.places[book] {
      match was.places[book] {
        :cart(_, :held(reader)) => now.places[book] == :reader(reader)
        else => now.places[book] is not :reader(_) or was.lines[title_of(book)].is_empty()
      }
    }
  }
}

// No copy is given to two of the requests in a line.
pub spec fn no_copy_is_shared(allotted: [Book?]) -> Bool {
  every later in 0..allotted.size {
    every earlier in 0..later {
      allotted[later] is none or allotted[earlier] != allotted[later]
    }
  }
}

// Rebalancing could get around its laws by pulling a book and then loading it, so the next four say
// when that may be done.
pub spec fn books_are_pulled_only_for_requests(was: Collection, now: Collection) -> Bool {
  every book in 0..book_count {
    if now.places[book] != was.places[book] and now.places[book] is :cart(_, :pulled) {
      not was.lines[title_of(book)].is_empty()
    }
  }
}

// Nothing is pulled, each request that's still waiting keeps the copy that it was allotted, and a
// new one has none.
pub spec fn no_copy_is_picked(was: Collection, now: Collection) -> Bool {
  is_none_pulled = every book in 0..book_count {
    now.places[book] == was.places[book] or now.places[book] is not :cart(_, :pulled)
  }

  is_none_pulled and every title in 0..title_count {
    (before, after) = (was.allotted[title], now.allotted[title])
    has_left = now.lines[title].size < was.lines[title].size
    has_joined = now.lines[title].size > was.lines[title].size
    if has_left {
      after == before[1..]
    } else if has_joined {
      after == before + [none]
    } else {
      after == before
    }
  }
}

pub spec fn no_pulled_book_boards(was: Collection, now: Collection) -> Bool {
  every book in 0..book_count {
    was.places[book] is not :cart(_, :pulled) or now.places[book] is not :van(_)
  }
}

// The book is pulled for a request, and this van gets it there as soon as anything could, while its
// reader is still waiting.
pub spec fn may_board(collection: Collection, book: Book, van: Van, forecast: Forecast) -> Bool {
  place = collection.places[book]
  turn = collection.allotted[title_of(book)].find(book) else return false
  request = collection.lines[title_of(book)][turn]
  place is :cart(_, :pulled)
    and forecast.arrival(:van(van), request.pickup) is some(arrival)
    and arrival <= (forecast.arrival(place, request.pickup) else arrival)
    and arrival - request.asked < 5 * ticks_per_day
}

// Books only get on vans that have room, and those that don't move stay what they were.
pub spec fn only_loads(was: Collection, now: Collection) -> Bool {
  is_each_book_kept_or_loaded = every book in 0..book_count {
    if now.places[book] == was.places[book] {
      now.transfers.has(book) == was.transfers.has(book)
    } else {
      was.places[book] is not :van(_)
        and now.places[book] is :van(van)
        and was.load_of(van) < van_room
    }
  }

  is_each_book_kept_or_loaded
    and identical(now.lines, was.lines)
    and identical(now.allotted, was.allotted)
    and every van: Van { now.load_of(van) >= was.load_of(van) }
}

pub spec fn carries_transfers(collection: Collection, van: Van) -> Bool {
  any book in 0..book_count {
    collection.places[book] == :van(van) and collection.transfers.has(book)
  }
}

pub spec fn spares_leave_only_an_overflowing_branch(was: Collection, now: Collection) -> Bool {
  every branch: Branch {
    every book in 0..book_count {
      if is_stock(was.places[book], branch) and now.places[book] is :van(_) {
        now.transfers.has(book) or was.places.count(place => is_stock(place, branch)) > branch.room
      }
    }
  }
}

// Rebalancing leaves a branch with a copy of the title that it took, unless the branch had no two
// copies of anything.
pub spec fn last_copies_go_last(was: Collection, now: Collection) -> Bool {
  every branch: Branch {
    every book in 0..book_count {
      if is_stock(was.places[book], branch) and now.places[book] is :van(_) {
        stocks_title(now, branch, title_of(book)) or not has_duplicates(was, branch)
      }
    }
  }
}

// It only takes a last copy in a subject of which the branch stocks more titles than its goal.
pub spec fn goals_keep_last_copies(was: Collection, now: Collection) -> Bool {
  every branch: Branch {
    every book in 0..book_count {
      if is_stock(was.places[book], branch) and now.places[book] is :van(_) {
        stocks_title(now, branch, title_of(book)) or is_above_goal(was, branch, book)
      }
    }
  }
}

pub spec fn is_above_goal(collection: Collection, branch: Branch, book: Book) -> Bool {
  subject = subject_of(title_of(book))
  titles_stocked(collection, branch, subject) > collection.goals.at(branch, subject)
}

pub spec fn titles_stocked(collection: Collection, branch: Branch, subject: Subject) -> Int {
  titles_of(subject).count(title => stocks_title(collection, branch, title))
}

// A book only becomes a transfer by boarding a van from a branch that still has its title
// afterward. It's bound for a branch that lacks the title and has a shortfall, and is never sent on
// to another.
pub spec fn transfers_are_duplicates_that_are_needed(was: Collection, now: Collection) -> Bool {
  every book in 0..book_count {
    if now.transfers.get(book) is some(to) and was.transfers.get(book) != to {
      was.places[book] is :shelf(from) | :cart(from, :returns)
        and now.places[book] is :van(_)
        and stocks_title(now, from, title_of(book))
        and lacks(was, to, title_of(book))
        and shortfall(was, to, subject_of(title_of(book))) > 0
    }
  }
}

pub spec fn transfers_go_on(was: Collection, now: Collection) -> Bool {
  every book in 0..book_count { not was.transfers.has(book) or now.transfers.has(book) }
}

pub spec fn lacks(collection: Collection, branch: Branch, title: Int) -> Bool {
  not stocks_title(collection, branch, title) and every book in 0..book_count {
    title_of(book) != title or collection.transfers.get(book) != branch
  }
}

pub spec fn shortfall(collection: Collection, branch: Branch, subject: Subject) -> Int {
  collection.goals.at(branch, subject)
    - titles_of(subject).count(title => not lacks(collection, branch, title))
}

spec fn is_stock(place: Place, branch: Branch) -> Bool {
  place == :shelf(branch) or place == :cart(branch, :returns)
}

pub spec fn copies_stocked(collection: Collection, branch: Branch, title: Title) -> Int {
  copies_of(title).count(book => is_stock(collection.places[book], branch))
}

pub spec fn stocks_title(collection: Collection, branch: Branch, title: Int) -> Bool {
  any book in 0..book_count {
    title_of(book) == title and is_stock(collection.places[book], branch)
  }
}

pub spec fn has_duplicates(collection: Collection, branch: Branch) -> Bool {
  any book in 0..book_count { is_duplicate(collection, book, branch) }
}

spec fn is_duplicate(collection: Collection, book: Book, branch: Branch) -> Bool {
  is_stock(collection.places[book], branch) and any other in 0..book_count {
    other != book
      and title_of(other) == title_of(book)
      and is_stock(collection.places[other], branch)
  }
}

// Of the books that a branch may send, it would miss none less than this one.
pub spec fn appeals_least(
  collection: Collection,
  spare: Book,
  branch: Branch,
  appeal: [Int],
) -> Bool {
  require appeal.size == book_count

  every book in 0..book_count {
    if is_stock(collection.places[book], branch) and appeal[book] < appeal[spare] {
      not is_duplicate(collection, book, branch)
        and (is_duplicate(collection, spare, branch) or not is_above_goal(collection, branch, book))
    }
  }
}

// Of the books that a branch may send, none should go before this one.
pub spec fn is_next_to_go(
  collection: Collection,
  spare: Book,
  branch: Branch,
  appeal: [Int],
) -> Bool {
  require appeal.size == book_count

  chosen = collection.first_to_go_at(branch)
  every book in 0..book_count {
    if is_stock(collection.places[book], branch) and goes_before(book, spare, chosen, appeal) {
      not is_duplicate(collection, book, branch)
        and (is_duplicate(collection, spare, branch) or not is_above_goal(collection, branch, book))
    }
  }
}

// The chosen subject goes before any other. Within it, and among the rest, the book that the branch
// would miss less goes first, or else the earlier in shelf order.
spec fn goes_before(book: Book, other: Book, chosen: Subject?, appeal: [Int]) -> Bool {
  require appeal.size == book_count

  is_chosen = subject_of(title_of(book)) == chosen
  if is_chosen != (subject_of(title_of(other)) == chosen) { return is_chosen }
  appeal[book] < appeal[other] or (appeal[book] == appeal[other] and book < other)
}
