// How the cards put things.
import ../rules/catalog { Book, copies_per_title }
import ../rules/collection { Place }
import ../rules/network { Tick, ticks_per_day }
import ../service/library { Errand }

pub fn copy_number(book: Book) -> Int { book % copies_per_title + 1 }

pub fn whereabouts(place: Place) -> Text {
  match place {
    :shelf(branch) => "On the shelf at {branch.label}"
    :cart(branch, :returns) => "Waiting to be shelved at {branch.label}"
    :cart(branch, :pulled) => "Pulled for a request at {branch.label}"
    :cart(branch, :held(_)) => "Held for a reader at {branch.label}"
    :van(van) => "On the van {van.label}"
    :reader(_) => "Out with a reader"
  }
}

pub fn prospects(errand: Errand?, now: Tick) -> Text {
  some(Errand { book, request, arrival }) = errand else return "has no copy coming yet"
  if not request.lasts_until(arrival) {
    return "will give up before copy {copy_number(book)} can come"
  }

  hours = (arrival - now).ceil_div(ticks_per_day / 24)
  if hours == 0 { return "has copy {copy_number(book)}, and waits its turn" }
  "gets copy {copy_number(book)} in {hours.with_noun("hour")}"
}

expect copy_number(6) == 1 and copy_number(11) == 6
expect whereabouts(:cart(:wharf, :held(3))) == "Held for a reader at The Wharf"
