// What no change to a Collection may do. Each law compares the collection before and after, and is
// proved of every method, including any that's added later. None of this code runs.
import ./catalog { book_count }
import ./collection { Collection, Place }

// A book stays where it is, or is passed on by one step. Only a van or a reader can take it to
// another branch.
pub spec fn books_move_by_hand(was: Collection, now: Collection) -> Bool {
  every book in 0..book_count {
    now.places[book] == was.places[book] or is_one_step(was.places[book], now.places[book])
  }
}

spec fn is_one_step(from: Place, to: Place) -> Bool {
  match (from, to) {
    (:shelf(here), :cart(there, _)) => here == there
    (:cart(here, _), :shelf(there) | :cart(there, _)) => here == there
    (:shelf(_) | :cart(_, _), :van(_) | :reader(_)) => true
    (:van(_) | :reader(_), :cart(_, :returns)) => true
    else => false
  }
}
