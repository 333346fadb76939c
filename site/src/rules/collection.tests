test "a book is shelved where it's returned, and not where it came from" {
  var collection = Collection.new(_ => :highgate)
  expect collection.lend(7, 1, :highgate)
  collection.take_back(7, 1, :wharf)
  expect collection.places[7] == :cart(:wharf, :returns)
  collection.shelve(7)
  expect collection.places[7] == :shelf(:wharf)
}

test "a book can't be lent twice, or from another branch" {
  var collection = Collection.new(_ => :highgate)
  expect not collection.lend(7, 1, :wharf)
  expect collection.lend(7, 1, :highgate)
  expect not collection.lend(7, 2, :highgate)
  expect collection.places[7] == :reader(1)
}

test "a book can only be returned by the reader who has it" {
  var collection = Collection.new(_ => :highgate)
  expect collection.lend(7, 1, :highgate)
  collection.take_back(7, 2, :wharf)
  collection.take_back(8, 1, :wharf)
  expect collection.places[7..9] == [:reader(1), :shelf(:highgate)]
}

// Books 6 to 11 are the copies of title 1.
fn with_two_waiting() -> Collection {
  var collection = Collection.new(book => if book % 2 == 0 { :highgate } else { :wharf })
  collection.request(1, Request { reader: 10, pickup: :highgate, asked: 0 })
  collection.request(1, Request { reader: 20, pickup: :wharf, asked: 0 })
  collection
}

test "a later request waits its turn, even if its copy is there first" {
  var collection = with_two_waiting()
  collection.pull(7)
  expect collection.fill(7) is none

  collection.pull(6)
  expect collection.fill(6)?.reader == 10
  expect collection.fill(7)?.reader == 20
  expect collection.lines[1].is_empty()
}

test "the line moves up when its first reader gives up, which takes five days" {
  var collection = with_two_waiting()
  collection.pull(7)
  expect collection.give_up(1, 5 * ticks_per_day - 1) is none
  expect collection.give_up(1, 5 * ticks_per_day)?.reader == 10
  expect collection.fill(7)?.reader == 20
}

test "a held book is lent only to its reader" {
  var collection = with_two_waiting()
  collection.pull(6)
  _ = collection.fill(6)
  expect not collection.lend(6, 20, :highgate)
  expect collection.lend(6, 10, :highgate)
}

test "a title can't be borrowed off the shelf while anyone waits for it" {
  var collection = with_two_waiting()
  expect not collection.lend(8, 30, :highgate)
  expect collection.lend(12, 30, :highgate)
}

test "a book is pulled only if somebody waits for its title" {
  var collection = with_two_waiting()
  collection.pull(12)
  expect collection.places[12] == :shelf(:highgate)
}

// Highgate has the first copy of every title, and so overflows. Books 61 and 62 are its duplicates.
fn with_highgate_overflowing() -> Collection {
  Collection.new(book => if book % 6 == 0 or book is 61 | 62 { :highgate } else { :central })
}

// The lowest numbers have the least appeal.
const by_number: List<Int> = List.filled_by(book_count, book => book)

test "duplicates are sent before last copies, however much they appeal" {
  var collection = with_highgate_overflowing()
  sent = List.filled_by(4, _ => collection.send_spare(:highgate, :austen, by_number) else -1)
  expect sent == [60, 61, 0, 6]
}

test "a duplicate that's waiting to be shelved counts" {
  var collection = Collection.new(book => if book % 6 == 0 { :highgate } else { :central })
  expect collection.lend(601, 1, :central)
  collection.take_back(601, 1, :highgate)
  expect collection.send_spare(:highgate, :austen, by_number) == 600
}

test "a branch that's exactly full sends nothing" {
  var collection = Collection.new(book => if book <= Branch.wharf.room { :wharf } else { :central })
  expect collection.send_spare(:wharf, :austen, by_number) == 0
  expect collection.send_spare(:wharf, :austen, by_number) is none
}

test "a full van takes neither a spare nor a pulled book" {
  var collection = with_highgate_overflowing()
  while collection.send_spare(:highgate, :austen, by_number) is not none {}
  expect collection.load_of(:austen) == 60

  collection.request(0, Request { reader: 1, pickup: :wharf, asked: 0 })
  collection.pull(1)
  expect not collection.load(1, :austen)
  expect collection.load(1, :borges)
  collection.unload(1, :wharf)
  expect collection.places[1] == :cart(:wharf, :returns)
}
