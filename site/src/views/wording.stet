// How the cards and the hints put things.
import ../rules/catalog { Book, books_per_subject, copies_per_title }
import ../rules/collection { Collection }
import ../rules/network { Tick, ticks_per_day }
import ../service/holdings { Holding }
import ../service/library { Errand }
import ../service/outlook { Outlook }
import ../town/census { Scarcity }

pub fn copy_number(book: Book) -> Int { book % copies_per_title + 1 }

pub fn whereabouts(collection: Collection, book: Book) -> Text {
  bound = if collection.transfers.get(book) is some(to) {
    ", bound for {to.label}'s shelves"
  } else {
    ""
  }

  match collection.places[book] {
    :shelf(branch) => "On the shelf at {branch.label}"
    :cart(branch, :returns) => "Waiting to be shelved at {branch.label}"
    :cart(branch, :pulled) => {
      request = collection.request_for(book) else panic("a pulled book has no request")
      "Pulled at {branch.label}, for a reader at {request.pickup.label}"
    }
    :cart(branch, :held(_)) => "Held for a reader at {branch.label}"
    :cart(branch, :in_transit) => "Waiting at {branch.label}{bound}"
    :van(van) => "On the van {van.label}{bound}"
    :reader(_) => "Out with a reader"
  }
}

pub fn progress(holding: Holding) -> Text {
  Holding { subject, titles, goal, on_the_way, is_out_of_reach } = holding
  count = if goal == 0 {
    titles.with_noun("title")
  } else {
    "{titles} of {goal.with_noun("title")}"
  }

  var words = "{subject.label}: {count}"
  if on_the_way > 0 { words.add(", {on_the_way} on the way") }
  if is_out_of_reach { words.add(", no duplicates within reach") }
  words
}

pub fn warning(scarcity: Scarcity) -> Text {
  sharing = "{scarcity.households.with_commas()} households share {books_per_subject} books"
  "{scarcity.subject.label} is scarce: {sharing}, so its fans may shrink."
}

pub fn prospects(outlook: Outlook, now: Tick) -> Text {
  Errand { book, request, arrival } = match outlook {
    :no_copy => return "has no copy coming yet"
    :cut_off => return "is cut off from the free copies"
    :waits_for_copy(errand) | :held_up(errand) => errand
  }

  if not request.lasts_until(arrival) {
    return "will give up before copy {copy_number(book)} can come"
  }

  hours = (arrival - now).ceil_div(ticks_per_day / 24)
  if hours == 0 { return "has copy {copy_number(book)}, and waits its turn" }
  promise = "copy {copy_number(book)} in {hours.with_noun("hour")}"
  if outlook is :held_up(_) {
    "will have {promise}, and then wait its turn"
  } else {
    "gets {promise}"
  }
}

expect copy_number(6) == 1 and copy_number(11) == 6
