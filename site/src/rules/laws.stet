// What no change to a Collection may do. Each law compares the collection before and after, and is
// proved of every method, including any that's added later. A law that excepts some methods names
// them, and their own claims say what they may do. None of this code runs.
//
// The first three sections are the brief's three promises.
import ./catalog { book_count, subject_of, title_count, title_of }
import ./collection { Collection, Place }
import ./network { Branch }
import ./terms { borrower, has_duplicates, is_above_goal, is_stock, lacks, shortfall, stocks_title }

// ## Every copy is on one shelf, cart or van, or with one reader
//
// A Collection has just one place for each book, so these only have to say how that may change.

// A book stays where it is, or is passed on by one step. Only a van or a reader can take it to
// another branch.
pub spec fn books_move_by_hand(was: Collection, now: Collection) -> Bool {
  every book in 0..book_count {
    now.places[book] == was.places[book] or is_one_step(was.places[book], now.places[book])
  }
}

spec fn is_one_step(from: Place, to: Place) -> Bool {
  match (from, to) {
    (:shelf(here), :cart(there, _)) => here == there
    (:cart(here, _), :shelf(there) | :cart(there, _)) => here == there
    (:shelf(_) | :cart(_, _), :van(_) | :reader(_)) => true
    (:van(_) | :reader(_), :cart(_, :returns)) => true
    (:van(_), :cart(_, :in_transit)) => true
    else => false
  }
}

// Nothing is lent or returned, except by `lend` and `take_back`.
pub spec fn loans_stay(was: Collection, now: Collection) -> Bool {
  every book in 0..book_count { borrower(now.places[book]) == borrower(was.places[book]) }
}

// ## Requests for a title are filled in order

// A request only joins a line at the back, and only leaves it from the front.
pub spec fn lines_keep_their_order(was: Collection, now: Collection) -> Bool {
  every title in 0..title_count {
    (before, after) = (was.lines[title], now.lines[title])
    has_joined = after.size > 0 and after[..after.size - 1] == before
    has_left = before.size > 0 and after == before[1..]
    after == before or has_joined or has_left
  }
}

// A line only gets shorter when a copy goes on hold for the reader who leaves it, except by
// `give_up`.
pub spec fn requests_leave_only_when_filled(was: Collection, now: Collection) -> Bool {
  every title in 0..title_count {
    line = was.lines[title]
    if now.lines[title].size < line.size {
      any book in 0..book_count {
        title_of(book) == title
          and now.places[book] != was.places[book]
          and now.places[book] == :cart(line[0].pickup, :held(line[0].reader))
      }
    }
  }
}

// A book is only ever held for the oldest request for its title, at the branch that they chose, and
// that takes the request out of the line. It's the one copy that was allotted to them.
pub spec fn holds_go_to_the_front_of_the_line(was: Collection, now: Collection) -> Bool {
  every book in 0..book_count {
    line = was.lines[title_of(book)]
    if now.places[book] != was.places[book] and now.places[book] is :cart(branch, :held(reader)) {
      line.size > 0
        and (line[0].reader, line[0].pickup) == (reader, branch)
        and was.allotted[title_of(book)][0] == book
        and now.lines[title_of(book)] == line[1..]
    }
  }
}

// A held book goes to its reader and nowhere else. No other copy is lent while anyone is waiting.
pub spec fn nobody_jumps_the_line(was: Collection, now: Collection) -> Bool {
  every book in 0..book_count {
    if now.places[book] != was.places[book] {
      match was.places[book] {
        :cart(_, :held(reader)) => now.places[book] == :reader(reader)
        else => now.places[book] is not :reader(_) or was.lines[title_of(book)].is_empty()
      }
    }
  }
}

// ## Rebalancing never takes a last copy while the branch has duplicates

// Rebalancing leaves a branch with a copy of the title that it took, unless the branch had no two
// copies of anything.
pub spec fn last_copies_go_last(was: Collection, now: Collection) -> Bool {
  every branch: Branch {
    every book in 0..book_count {
      if is_stock(was.places[book], branch) and now.places[book] is :van(_) {
        stocks_title(now, branch, title_of(book)) or not has_duplicates(was, branch)
      }
    }
  }
}

// It only takes a last copy in a subject of which the branch stocks more titles than its goal.
pub spec fn goals_keep_last_copies(was: Collection, now: Collection) -> Bool {
  every branch: Branch {
    every book in 0..book_count {
      if is_stock(was.places[book], branch) and now.places[book] is :van(_) {
        stocks_title(now, branch, title_of(book)) or is_above_goal(was, branch, book)
      }
    }
  }
}

// A book only boards from stock if it's a transfer, or its branch is overflowing.
pub spec fn spares_leave_only_an_overflowing_branch(was: Collection, now: Collection) -> Bool {
  every branch: Branch {
    every book in 0..book_count {
      if is_stock(was.places[book], branch) and now.places[book] is :van(_) {
        now.transfers.has(book) or was.places.count(place => is_stock(place, branch)) > branch.room
      }
    }
  }
}

// Rebalancing could get around those laws by pulling a book and then loading it, so the next three
// say when that may be done.
pub spec fn books_are_pulled_only_for_requests(was: Collection, now: Collection) -> Bool {
  every book in 0..book_count {
    if now.places[book] != was.places[book] and now.places[book] is :cart(_, :pulled) {
      not was.lines[title_of(book)].is_empty()
    }
  }
}

// Except by `pull_for`, nothing is pulled, each request that's still waiting keeps the copy that it
// was allotted, and a new one has none.
pub spec fn no_copy_is_picked(was: Collection, now: Collection) -> Bool {
  is_none_pulled = every book in 0..book_count {
    now.places[book] == was.places[book] or now.places[book] is not :cart(_, :pulled)
  }

  is_none_pulled and every title in 0..title_count {
    (before, after) = (was.allotted[title], now.allotted[title])
    has_left = now.lines[title].size < was.lines[title].size
    has_joined = now.lines[title].size > was.lines[title].size
    if has_left {
      after == before[1..]
    } else if has_joined {
      after == before + [none]
    } else {
      after == before
    }
  }
}

// No pulled book gets on a van, except by `load_requested`.
pub spec fn no_pulled_book_boards(was: Collection, now: Collection) -> Bool {
  every book in 0..book_count {
    was.places[book] is not :cart(_, :pulled) or now.places[book] is not :van(_)
  }
}

// ## Transfers only go where they're needed

// A book only becomes a transfer by boarding a van from a branch that still has its title
// afterward. It's bound for a branch that lacks the title and has a shortfall, and is never sent on
// to another.
pub spec fn transfers_are_duplicates_that_are_needed(was: Collection, now: Collection) -> Bool {
  every book in 0..book_count {
    if now.transfers.get(book) is some(to) and was.transfers.get(book) != to {
      was.places[book] is :shelf(from) | :cart(from, :returns)
        and now.places[book] is :van(_)
        and stocks_title(now, from, title_of(book))
        and lacks(was, to, title_of(book))
        and shortfall(was, to, subject_of(title_of(book))) > 0
    }
  }
}

// No transfer ends, except by `pull_for`, `unload` and `end_transfer`.
pub spec fn transfers_go_on(was: Collection, now: Collection) -> Bool {
  every book in 0..book_count { not was.transfers.has(book) or now.transfers.has(book) }
}
