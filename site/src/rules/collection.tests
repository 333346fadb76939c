test "a book is shelved where it's returned, and not where it came from" {
  var collection = Collection.new(_ => :highgate)
  expect collection.lend(7, 1, :highgate)
  collection.take_back(7, :wharf)
  expect collection.places[7] == :cart(:wharf, :returns)
  collection.shelve(7)
  expect collection.places[7] == :shelf(:wharf)
}

test "a book can't be lent twice, or from another branch" {
  var collection = Collection.new(_ => :highgate)
  expect not collection.lend(7, 1, :wharf)
  expect collection.lend(7, 1, :highgate)
  expect not collection.lend(7, 2, :highgate)
  expect collection.places[7] == :reader(1)
}
