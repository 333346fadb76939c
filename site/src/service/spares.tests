// The subject that a branch sends away first, in libraries where nobody borrows or returns.
import ../rules/catalog { Book, Subject, Title, subject_of, title_in, title_of, titles_of }
import ../rules/network { Branch }
import ./helpers { aboard, library_of, run_until }
import ./library { Library }

const s = title_in(:science, 20)
const p = title_in(:poetry, 20)

// Central has these copies, and one each of other titles, up to `books` in all. It has room
// for 420. The titles that it goes without are the first in shelf order.
fn central_with(books: Int, copies: [(Title, Int)]) -> Library {
  others = Subject.all.flat_map(titles_of).filter(title => copies.all(entry => entry.0 != title))

  singles = others.reversed()[..books - copies.sum(((_, count)) => count)].map(title => (title, 1))
  var library = library_of((singles + copies).map(((title, count)) => (title, :central, count)))
  library.set_round(:austen, [:central, :observatory])
  library
}

// Left to itself, Central would send science first, and then mysteries. It would keep its poetry
// longest, and part with the later titles sooner.
fn tastes(branch: Branch, book: Book) -> Int {
  match (branch, subject_of(title_of(book))) {
    (:central, :science) => -2
    (:central, :mystery) => -1
    (:central, :poetry) => 500 - title_of(book)
    else => 0
  }
}

// What Austen takes from Central on tick 1, in shelf order.
fn first_load(take library: Library, chosen: Subject?) -> List<Title> {
  library.set_first_to_go(:central, chosen)
  run_until(edit library, 1, appeal: tastes)
  aboard(library, :austen)
}

fn returns_at(library: Library, branch: Branch) -> List<Title> {
  places = library.collection.places
  catalog.books().filter(book => places[book] == :cart(branch, :returns)).map(title_of)
}

fn two_too_many() -> Library { central_with(422, [(s, 3), (p, 3)]) }

test "the chosen subject's duplicates go first, and join the returns at the next stop" {
  expect first_load(two_too_many(), none) == [s, s]

  var library = two_too_many()
  library.set_first_to_go(:central, :poetry)
  for tick in 1..62 {
    run_until(edit library, tick, appeal: tastes)
    expect aboard(library, :austen) == [p, p]
  }

  run_until(edit library, 62, appeal: tastes)
  expect returns_at(library, :observatory) == [p, p]
}

test "a choice that's taken back changes nothing" {
  var library = two_too_many()
  library.set_first_to_go(:central, :poetry)
  expect first_load(library, none) == [s, s]
}

test "a choice doesn't make a branch that's exactly full send anything" {
  expect first_load(central_with(420, [(s, 3), (p, 3)]), :poetry) == []
}

test "a transfer is loaded first, whatever is chosen" {
  var library = two_too_many()
  library.set_first_to_go(:central, :poetry)
  expect library.set_goal(:observatory, :science, 1)
  run_until(edit library, 1, appeal: tastes)
  expect aboard(library, :austen) == [s, p]
  expect library.collection.transfers.keys().map(title_of) == [s]
}

test "a branch that has none of its chosen subject sends what it would have" {
  titles = Subject.all[..7].flat_map(titles_of) + titles_of(:science)[..44]
  var library = library_of(titles.map(title => (title, :central, 1)))
  library.set_round(:austen, [:central, :observatory])
  library.set_first_to_go(:central, each(none, some(Subject.poetry)))
  run_until(edit library, 1, appeal: tastes)
  expect catalog.books().filter(book => library.collection.places[book] == :van(:austen))
    == titles_of(:science)[..2].map(title => title * 6)
}

test "with no duplicates, a last copy of the chosen subject goes first" {
  expect first_load(central_with(421, []), none).map(subject_of) == [:science]
  expect first_load(central_with(421, []), :poetry).map(subject_of) == [:poetry]
}

test "neither the next stop's choice, nor one that's made after a van leaves, changes its load" {
  var library = two_too_many()
  library.set_first_to_go(:observatory, :poetry)
  run_until(edit library, 1, appeal: tastes)
  library.set_first_to_go(:central, :poetry)
  for tick in 1..62 {
    run_until(edit library, tick, appeal: tastes)
    expect aboard(library, :austen) == [s, s]
  }

  run_until(edit library, 62, appeal: tastes)
  expect returns_at(library, :observatory) == [s, s]
}

test "a branch still receives the subject that it sends away first, and keeps it if there's room" {
  var library = two_too_many()
  for branch in Branch.all { library.set_first_to_go(branch, :poetry) }
  run_until(edit library, 600, appeal: tastes)
  expect library.collection.stock_at(:observatory).map(title_of) == [p, p]
}

test "the chosen subject's books go in the usual order, and so do the rest" {
  (later, mystery) = (p + 1, title_in(:mystery, 0))
  loads = [421, 422, 423, 424].map(books => {
    first_load(central_with(books, [(0, 2), (s, 2), (mystery, 2), (p, 2), (later, 2)]), :poetry)
  })

  expect loads == [[later], [p, later], [s, p, later], [s, mystery, p, later]]
}

test "another subject's duplicates go before the chosen subject's last copies" {
  expect first_load(central_with(422, [(s, 3), (p, 1)]), :poetry) == [s, s]
  expect first_load(central_with(422, [(s, 3), (p, 2)]), :poetry) == [s, p]
  expect first_load(central_with(423, [(s, 3), (p, 1)]), :poetry) == [s, s, title_in(:poetry, 53)]
}

test "the chosen subject's last copies stop going when it's down to its goal" {
  var library = central_with(423, [])
  expect library.set_goal(:central, :poetry, 53)
  expect first_load(library, :poetry).map(subject_of) == [:science, :science, :poetry]
}

test "requested books keep their places on a van that the chosen subject would fill" {
  var library = central_with(600, titles_of(:poetry).map(title => (title, 6)))
  library.request(s, 1, :observatory)
  load = first_load(library, :poetry)
  expect load[0] == s and load[1..].map(subject_of) == List.filled(59, :poetry)
}
