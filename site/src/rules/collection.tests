import ./timetable { Hop, Timetable }

test "a book is shelved where it's returned, and not where it came from" {
  var collection = Collection.new(_ => :highgate)
  expect collection.lend(7, 1, :highgate)
  collection.take_back(7, 1, :wharf)
  expect collection.places[7] == :cart(:wharf, :returns)
  collection.shelve(7)
  expect collection.places[7] == :shelf(:wharf)
}

test "a book can't be lent twice, or from another branch" {
  var collection = Collection.new(_ => :highgate)
  expect not collection.lend(7, 1, :wharf)
  expect collection.lend(7, 1, :highgate)
  expect not collection.lend(7, 2, :highgate)
  expect collection.places[7] == :reader(1)
}

test "a book can only be returned by the reader who has it" {
  var collection = Collection.new(_ => :highgate)
  expect collection.lend(7, 1, :highgate)
  collection.take_back(7, 2, :wharf)
  collection.take_back(8, 1, :wharf)
  expect collection.places[7..9] == [:reader(1), :shelf(:highgate)]
}

// Austen and Borges are leaving Central for Highgate, and get there at ticks 10 and 20. Christie is
// leaving it for the Foundry, and so is Dumas.
fn forecast() -> Forecast {
  hops = [
    Hop { van: :austen, from: :central, to: :highgate, leaves: 0, arrives: 10 },
    Hop { van: :borges, from: :central, to: :highgate, leaves: 0, arrives: 20 },
    Hop { van: :christie, from: :central, to: :foundry, leaves: 0, arrives: 10 },
    Hop { van: :dumas, from: :central, to: :foundry, leaves: 0, arrives: 10 },
  ]

  Forecast(Timetable(hops), 0, hops)
}

// Books 6 to 11 are the copies of title 1. The first reader's copy is book 6, which has to come
// from Central, and the second's is book 7, which is at their branch already.
fn with_two_waiting() -> Collection {
  var collection = Collection.new(book => if book % 2 == 0 { :central } else { :wharf })
  collection.request(1, Request { reader: 10, pickup: :highgate, asked: 0 })
  collection.request(1, Request { reader: 20, pickup: :wharf, asked: 0 })
  collection.pull_for(1, forecast())
  collection
}

fn Collection.bring_first_copy(edit self) {
  expect @load_requested(6, :austen, forecast())
  @unload(6, :highgate)
  @pull_for(1, forecast())
}

test "a later request waits its turn, even if its copy is there first" {
  var collection = with_two_waiting()
  expect collection.places[7] == :cart(:wharf, :pulled)
  expect collection.fill(1) is none

  collection.bring_first_copy()
  expect collection.fill(1)?.reader == 10
  expect collection.fill(1)?.reader == 20
  expect collection.places[6..8] == [:cart(:highgate, :held(10)), :cart(:wharf, :held(20))]
  expect collection.lines[1].is_empty()
}

test "the line moves up when its first reader gives up, which takes five days" {
  var collection = with_two_waiting()
  expect collection.give_up(1, 5 * ticks_per_day - 1) is none
  expect collection.give_up(1, 5 * ticks_per_day)?.reader == 10
  expect collection.places[6] == :cart(:central, :returns)
  expect collection.fill(1)?.reader == 20
}

test "a held book is lent only to its reader" {
  var collection = with_two_waiting()
  collection.bring_first_copy()
  _ = collection.fill(1)
  expect not collection.lend(6, 20, :highgate)
  expect collection.lend(6, 10, :highgate)
}

test "a title can't be borrowed off the shelf while anyone waits for it" {
  var collection = with_two_waiting()
  expect not collection.lend(8, 30, :central)
  expect collection.lend(12, 30, :central)
}

test "a book is pulled only if somebody waits for its title" {
  var collection = with_two_waiting()
  collection.pull_for(2, forecast())
  expect copies_of(2).all(book => collection.places[book] is :shelf(_))
}

test "one reader's request can't be used to carry off every copy" {
  var collection = Collection.new(_ => :central)
  collection.request(0, Request { reader: 1, pickup: :highgate, asked: 0 })
  for book in copies_of(0) {
    collection.pull_for(0, forecast())
    for van in Van.all.reversed() { _ = collection.load_requested(book, van, forecast()) }
  }

  expect collection.places[0] == :van(:austen)
  expect collection.places[1..6].all(place => place == :shelf(:central))
}

test "a pulled copy goes back into stock when a nearer one is returned" {
  var collection = Collection.new(_ => :central)
  expect collection.lend(5, 9, :central)
  collection.request(0, Request { reader: 1, pickup: :highgate, asked: 0 })
  collection.pull_for(0, forecast())
  expect collection.places[0] == :cart(:central, :pulled)

  collection.take_back(5, 9, :highgate)
  collection.pull_for(0, forecast())
  expect collection.places[0] == :cart(:central, :returns)
  expect collection.places[5] == :cart(:highgate, :pulled)
}

// Highgate has the first copy of every title, and so overflows. Books 61 and 62 are its duplicates.
fn with_highgate_overflowing() -> Collection {
  Collection.new(book => if book % 6 == 0 or book is 61 | 62 { :highgate } else { :central })
}

// The lowest numbers have the least appeal.
const by_number: List<Int> = List.filled_by(book_count, book => book)

test "duplicates are sent before last copies, however much they appeal" {
  var collection = with_highgate_overflowing()
  sent = List.filled_by(4, _ => collection.send_spare(:highgate, :austen, by_number) else -1)
  expect sent == [60, 61, 0, 6]
}

test "a duplicate that's waiting to be shelved counts" {
  var collection = Collection.new(book => if book % 6 == 0 { :highgate } else { :central })
  expect collection.lend(601, 1, :central)
  collection.take_back(601, 1, :highgate)
  expect collection.send_spare(:highgate, :austen, by_number) == 600
}

test "a branch that's exactly full sends nothing" {
  var collection = Collection.new(book => if book <= Branch.wharf.room { :wharf } else { :central })
  expect collection.send_spare(:wharf, :austen, by_number) == 0
  expect collection.send_spare(:wharf, :austen, by_number) is none
}

test "a full van takes neither a spare nor a pulled book" {
  var collection = with_highgate_overflowing()
  while collection.send_spare(:highgate, :dumas, by_number) is not none {}
  expect collection.load_of(:dumas) == 60

  // None of those spares is a copy of title 100, so book 601 is pulled for this.
  collection.request(100, Request { reader: 1, pickup: :foundry, asked: 0 })
  collection.pull_for(100, forecast())
  expect not collection.load_requested(601, :dumas, forecast())
  expect collection.load_requested(601, :christie, forecast())
  collection.unload(601, :wharf)
  expect collection.places[601] == :cart(:wharf, :returns)
}
