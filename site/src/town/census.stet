// Counts of where the books are, for showing.
import ../rules/catalog { Subject, books_per_subject, subject_count }
import ../rules/collection { Collection }
import ../rules/network { Branch }
import ./chronicle { Survey }
import ./town { Town }

// A stray is a book that's in stock at some branch other than the one that bought it.
pub data Tally {
  on_shelves: Int = 0,
  on_carts: Int = 0,
  on_vans: Int = 0,
  with_readers: Int = 0,
  in_stock: Int = 0,
  strays: Int = 0,
}

pub fn of_town(town: Town) -> Tally { count_books(town.library.collection, town.homes) }

fn count_books(collection: Collection, homes: [Branch]) -> Tally {
  var tally = Tally {}
  for book, place in collection.places {
    match place {
      :shelf(_) => tally.on_shelves += 1
      :cart(_, _) => tally.on_carts += 1
      :van(_) => tally.on_vans += 1
      :reader(_) => tally.with_readers += 1
    }

    branch = place.stocked_at() else continue
    tally.in_stock += 1
    if branch != homes[book] { tally.strays += 1 }
  }

  tally
}

// `stock` counts books by subject, and `tastes` counts households. `waiting` is the number of
// requests that are to be collected here.
pub data Profile { stock: List<Int>, tastes: List<Int>, waiting: Int }

pub fn of_branch(town: Town, branch: Branch) -> Profile {
  collection = town.library.collection
  stock = Survey(collection).at(branch)
  waiting = collection.lines.sum(line => line.count(request => request.pickup == branch))
  Profile { stock, tastes: town.tastes[Int(branch)], waiting }
}

// The percentage of the stock that could stay, if it had to be in the same proportions as the
// neighborhood's tastes.
pub fn Profile.likeness(self) -> Int {
  (books, households) = (@stock.sum(), @tastes.sum())
  var shared = 0
  for k in 0..subject_count { shared += min(@stock[k] * households, @tastes[k] * books) }
  percent(shared, books * households)
}

// A subject that more than two households read for each of its books.
pub data Scarcity { subject: Subject, households: Int }

// `tastes` counts the households around each branch that like each subject.
pub fn scarcity_of(subject: Subject, tastes: [List<Int>]) -> Scarcity? {
  households = tastes.sum(counts => counts[Int(subject)])
  if households > 2 * books_per_subject { Scarcity { subject, households } } else { none }
}

// This rounds to the nearest, and is 0 if there's no whole.
pub fn percent(part: Int, whole: Int) -> Int {
  if whole == 0 { 0 } else { (200 * part + whole) / (2 * whole) }
}
