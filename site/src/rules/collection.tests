test "a book is shelved where it's returned, and not where it came from" {
  var collection = Collection.new(_ => :highgate)
  expect collection.lend(7, 1, :highgate)
  collection.take_back(7, :wharf)
  expect collection.places[7] == :cart(:wharf, :returns)
  collection.shelve(7)
  expect collection.places[7] == :shelf(:wharf)
}

test "a book can't be lent twice, or from another branch" {
  var collection = Collection.new(_ => :highgate)
  expect not collection.lend(7, 1, :wharf)
  expect collection.lend(7, 1, :highgate)
  expect not collection.lend(7, 2, :highgate)
  expect collection.places[7] == :reader(1)
}

// Books 6 to 11 are the copies of title 1.
fn with_two_waiting() -> Collection {
  var collection = Collection.new(book => if book % 2 == 0 { :highgate } else { :wharf })
  collection.request(1, Request { reader: 10, pickup: :highgate, asked: 0 })
  collection.request(1, Request { reader: 20, pickup: :wharf, asked: 0 })
  collection
}

test "a later request waits its turn, even if its copy is there first" {
  var collection = with_two_waiting()
  collection.pull(7)
  expect collection.fill(7) is none

  collection.pull(6)
  expect collection.fill(6)?.reader == 10
  expect collection.fill(7)?.reader == 20
  expect collection.lines[1].is_empty()
}

test "the line moves up when its first reader gives up" {
  var collection = with_two_waiting()
  collection.pull(7)
  collection.give_up(1)
  expect collection.fill(7)?.reader == 20
}

test "a held book is lent only to its reader" {
  var collection = with_two_waiting()
  collection.pull(6)
  _ = collection.fill(6)
  expect not collection.lend(6, 20, :highgate)
  expect collection.lend(6, 10, :highgate)
}

test "a title can't be borrowed off the shelf while anyone waits for it" {
  var collection = with_two_waiting()
  expect not collection.lend(8, 30, :highgate)
  expect collection.lend(12, 30, :highgate)
}

test "a book is pulled only if somebody waits for its title" {
  var collection = with_two_waiting()
  collection.pull(12)
  expect collection.places[12] == :shelf(:highgate)
}
