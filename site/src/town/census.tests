fn likeness(stock: List<Int>, tastes: List<Int>) -> Int {
  Profile { stock: stock + [0; 6], tastes: tastes + [0; 6], waiting: 0 }.likeness()
}

test "likeness compares proportions, and not sizes" {
  expect likeness([30, 10], [3, 1]) == 100
  expect likeness([30, 10], [1, 3]) == 50
  expect likeness([30, 0], [0, 5]) == 0
  expect likeness([0, 0], [1, 1]) == 0
}

expect percent(2, 3) == 67 and percent(1, 3) == 33

test "a subject is scarce from the 649th household that reads it, wherever they live" {
  tastes: List<List<Int>> = [[600, 600], [48, 0], [0, 49]]
  expect scarcity_of(:romance, tastes) is none
  expect scarcity_of(:cookery, tastes) == Scarcity { subject: :cookery, households: 649 }
}

test "each kind of place is counted, and so is a book that has strayed" {
  town = Town(1, _ => :poetry)
  expect of_town(town) == Tally { on_shelves: 2592, in_stock: 2592 }

  var collection = copy town.library.collection
  elsewhere = if town.homes[0] == :wharf { Branch.central } else { :wharf }
  for book in 0..3 { expect collection.lend(book, 1, town.homes[book]) }

  collection.take_back(0, 1, elsewhere)
  expect count_books(collection, town.homes)
    == Tally { on_shelves: 2589, on_carts: 1, with_readers: 2, in_stock: 2590, strays: 1 }
}
