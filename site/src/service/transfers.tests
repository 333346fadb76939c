// Goals and transfers, in libraries where nobody borrows or returns.
import ../rules/catalog { Book, Subject, Title, subject_of, title_in, title_of }
import ../rules/network { Branch }
import ../views/wording
import ./helpers { aboard, borrower, library_of, run, run_until }
import ./holdings
import ./library { Library }

const a = title_in(:history, 20)
const b = title_in(:history, 10)
const c = title_in(:history, 30)

// History is what Central would rather send.
fn tastes(branch: Branch, book: Book) -> Int {
  Int(branch == :central and subject_of(title_of(book)) != :history)
}

// Central has room for 420 books. It has one copy each of this many titles, and `extra` more of A.
fn sent_under_goals(titles: Int, extra: Int, goals: [(Subject, Int)]) -> List<Title> {
  var library =
    library_of(List.filled_by(titles, title => (title, :central, 1)) + [(a, :central, extra)])
  for (subject, goal) in goals { expect library.set_goal(:central, subject, goal) }
  library.set_round(:austen, [:central, :observatory])
  run_until(edit library, 1, appeal: tastes)
  aboard(library, :austen)
}

test "a branch sends a last copy only of a subject that's above its goal, but any duplicate" {
  expect sent_under_goals(421, 0, [(:history, 54)]) is [other] and subject_of(other) != :history
  expect sent_under_goals(421, 0, [(:history, 53)]).map(subject_of) == [:history]
  expect sent_under_goals(420, 1, [(:history, 54)]) == [a]
}

test "last copies stop going when their subject is down to its goal" {
  expect sent_under_goals(424, 0, [(:history, 52)]).count(title => subject_of(title) == :history)
    == 2
}

test "a branch whose goals fill its room still sends what it has no room for" {
  goals = Subject.all.map(subject => (subject, if subject == :poetry { 42 } else { 54 }))
  expect sent_under_goals(423, 0, goals).map(subject_of) == [:poetry, :poetry, :poetry]
}

// The title of each transfer and where it's bound, with the oldest first.
fn on_the_way(library: Library) -> List<(Title, Branch)> {
  library.collection.transfers.map((book, to) => (title_of(book), to))
}

// What the cards say of the copies of A that aren't with readers.
fn copies_of_a(library: Library) -> List<Text> {
  words = catalog.copies_of(a).map(book => wording.whereabouts(library.collection, book))
  words.filter(text => text != "Out with a reader")
}

fn history_at(library: Library, branch: Branch) -> Text {
  wording.progress(holdings.of_branch(library, branch)[Int(Subject.history)])
}

test "a branch is sent one duplicate of each title that it lacks, and no last copy" {
  var library =
    library_of([(a, :central, 3), (b, :central, 2), (c, :central, 1), (b, :observatory, 1)])
  expect library.set_goal(:observatory, :history, 10)
  library.set_round(:austen, [:central, :observatory])
  expect history_at(library, :observatory) == "History: 1 of 10 titles"
  for tick in 1..=600 {
    run_until(edit library, tick)
    expect aboard(library, :austen) == if tick < 62 { [a] } else { [] }
    expect library.collection.copies_at(:observatory, a) == Int(tick >= 62)
    expect history_at(library, :observatory)
      == if tick < 62 {
        "History: 1 of 10 titles, 1 on the way, no duplicates within reach"
      } else {
        "History: 2 of 10 titles, no duplicates within reach"
      }
  }
}

// A duplicate of A has to go from Larkfield to Central with Borges, and then on with Austen.
fn with_a_change_of_vans() -> Library {
  var library = library_of([(a, :larkfield, 2)])
  expect library.set_goal(:observatory, :history, 10)
  library.set_round(:austen, [:central, :observatory, :highgate, :wharf])
  library.set_round(:borges, [:central, :larkfield])
  library
}

test "a transfer sets out as late as it can, and waits on a cart between vans" {
  var library = with_a_change_of_vans()
  for (until, words) in [
    (180, "On the shelf at Larkfield"),
    (240, "On the van Borges, bound for Observatory's shelves"),
    (317, "Waiting at Central, bound for Observatory's shelves"),
    (378, "On the van Austen, bound for Observatory's shelves"),
    (379, "Waiting to be shelved at Observatory"),
  ] {
    while library.now < until {
      run(edit library, 1)
      expect copies_of_a(library) == [words, "On the shelf at Larkfield"]
      expect history_at(library, :central) == "History: 0 titles"
    }
  }

  expect on_the_way(library) == []
}

test "a transfer that's between vans can't be borrowed" {
  var library = with_a_change_of_vans()
  run_until(edit library, 250)
  expect not catalog.copies_of(a).any(book => library.lend(book, 1, :central))
}

// One copy each of this many romances and cookery books.
fn singles(count: Int, branch: Branch) -> List<(Title, Branch, Int)> {
  List.filled_by(count, title => (title, branch, 1))
}

test "requests board first, and the rest of the room goes to the largest shortfalls" {
  var library = library_of([(a, :central, 5), (b, :central, 3)] + singles(58, :central))
  for title in 0..58 { library.request(title, title, :observatory) }
  expect library.set_goal(:observatory, :history, 11) and library.set_goal(:highgate, :history, 10)
  library.set_round(:austen, [:central, :observatory, :highgate])
  run_until(edit library, 1)
  expect aboard(library, :austen) == List.filled_by(58, title => title) + [a, a]
  expect on_the_way(library) == [(a, :observatory), (a, :highgate)]

  second = library.collection.transfers.key_at(1)
  for tick in 2..116 {
    run_until(edit library, tick)
    expect library.collection.places[second] == :van(:austen)
  }

  run_until(edit library, 116)
  expect library.collection.places[second] == :cart(:highgate, :returns)
}

test "equal shortfalls go by branch, then by subject, then to the title with most copies" {
  (romance, poem) = (title_in(:romance, 5), title_in(:poetry, 5))
  var library =
    library_of([(poem, :central, 6), (a, :central, 4), (b, :central, 3), (romance, :central, 2)])
  for (branch, subject) in [
    (Branch.observatory, Subject.romance),
    (:highgate, :poetry),
    (:highgate, :history),
  ] {
    expect library.set_goal(branch, subject, 2)
  }

  library.set_round(:austen, [:central, :observatory, :highgate])
  run_until(edit library, 1)
  expect on_the_way(library)
    == [(a, :highgate), (poem, :highgate), (romance, :observatory), (b, :highgate)]
}

test "a transfer takes the van that gets it there sooner, though another is loaded first" {
  var library = library_of([(a, :central, 2)])
  expect library.set_goal(:observatory, :history, 1)
  library.set_round(:austen, [:central, :wharf, :observatory])
  library.set_round(:dumas, [:central, :observatory])
  run_until(edit library, 1)
  expect aboard(library, :austen) == [] and aboard(library, :dumas) == [a]
}

test "at a later stop, requested books take the place of the newest transfers, which go before new ones" {
  poems = catalog.titles_of(:poetry)
  var library = library_of(
    [(a, :central, 3), (b, :central, 2), (poems[0], :observatory, 2)] + singles(59, :observatory)
  )
  expect library.set_goal(:highgate, :history, 2)
  library.set_round(:austen, [:central, :observatory, :highgate])
  run_until(edit library, 1)
  expect on_the_way(library) == [(a, :highgate), (b, :highgate)]

  for title in 0..59 { library.request(title, title, :highgate) }
  expect library.set_goal(:highgate, :poetry, 54)
  run_until(edit library, 62)
  expect aboard(library, :austen) == List.filled_by(59, title => title) + [a]
  expect library.collection.places[b * 6] == :cart(:observatory, :in_transit)
}

test "transfers board before spares, and join the returns at a branch that's overflowing" {
  var library = library_of(
    List.filled_by(100, title => (title, :central, 5))
      + List.filled_by(50, k => (200 + k, :observatory, 6))
      + [(a, :central, 2)]
  )
  expect library.set_goal(:observatory, :romance, 54)
    and library.set_goal(:observatory, :history, 1)
  library.set_round(:austen, [:central, :observatory])
  run_until(edit library, 1, appeal: tastes)
  expect library.collection.transfers.size == 55 and library.collection.load_of(:austen) == 60

  run_until(edit library, 62, appeal: tastes)
  expect library.collection.titles_at(:observatory, :romance) == 54 and on_the_way(library) == []
}

// ## How a transfer ends

test "a request takes a transfer that's waiting at its branch, and the last copy stays" {
  var library = with_a_change_of_vans()
  run_until(edit library, 250)
  library.request(a, 1, :central)
  for tick in 251..900 {
    run_until(edit library, tick)
    expect copies_of_a(library) == ["Held for a reader at Central", "On the shelf at Larkfield"]
    expect history_at(library, :observatory)
      == "History: 0 of 10 titles, no duplicates within reach"
  }
}

test "a request takes a transfer that's on a van, which then goes to its reader" {
  var library = with_a_change_of_vans()
  run_until(edit library, 200)
  library.request(a, 1, :highgate)
  run_until(edit library, 201)
  expect copies_of_a(library) == ["On the van Borges", "On the shelf at Larkfield"]

  run_until(edit library, 500)
  expect copies_of_a(library) == ["Held for a reader at Highgate", "On the shelf at Larkfield"]
}

test "a transfer goes on if a request has a sooner copy, or if it's no longer needed" {
  var library = with_a_change_of_vans()
  run_until(edit library, 250)
  library.request(a, 1, :larkfield)
  for book in [a * 6 + 5, b * 6] { library.take_back(book, borrower, :observatory) }
  expect library.set_goal(:observatory, :history, 1)
  run_until(edit library, 379)
  expect copies_of_a(library) == [
    "Waiting to be shelved at Observatory",
    "Held for a reader at Larkfield",
    "On the shelf at Observatory",
  ]
}

test "a transfer that the timetable can't get there joins the stock where it waits" {
  var library = with_a_change_of_vans()
  run_until(edit library, 250)
  library.set_round(:austen, [])
  run_until(edit library, 251)
  expect library.collection.stock_at(:central) == [a * 6] and on_the_way(library) == []
}

test "a transfer that ends on a van joins the stock at its next stop" {
  var library = with_a_change_of_vans()
  run_until(edit library, 200)
  if each(true, false) {
    expect library.set_goal(:observatory, :history, 0)
  } else {
    library.set_round(:austen, [])
  }

  for tick in 201..241 {
    run_until(edit library, tick)
    expect copies_of_a(library)[0] == "On the van Borges"
  }

  run_until(edit library, 241)
  expect library.collection.stock_at(:central) == [a * 6]
}

test "a transfer outlasts a goal or a round that's taken away and put back between ticks" {
  var library = with_a_change_of_vans()
  run_until(edit library, 250)
  for goal in [0, 1] { expect library.set_goal(:observatory, :history, goal) }
  library.set_round(:austen, [])
  library.set_round(:austen, [:central, :observatory, :highgate, :wharf])
  run_until(edit library, 379)
  expect library.collection.stock_at(:observatory) == [a * 6]
}

// ## What's within reach

test "duplicates are within reach only while a van that hasn't left yet can bring them" {
  var library = library_of([(a, :central, 2), (b, :central, 2)])
  expect library.set_goal(:observatory, :history, 1)
  expect history_at(library, :observatory) == "History: 0 of 1 title, no duplicates within reach"
  library.set_round(:austen, [:central, :observatory])
  expect history_at(library, :observatory) == "History: 0 of 1 title"

  run_until(edit library, 1)
  expect library.set_goal(:observatory, :history, 2)
  expect history_at(library, :observatory) == "History: 0 of 2 titles, 1 on the way"
  library.set_round(:austen, [])
  expect history_at(library, :observatory)
    == "History: 0 of 2 titles, 1 on the way, no duplicates within reach"

  // With no shortfall, nothing is out of reach. A transfer is counted until a tick ends it.
  expect library.set_goal(:observatory, :history, 1)
  expect history_at(library, :observatory) == "History: 0 of 1 title, 1 on the way"
  expect library.set_goal(:observatory, :history, 0)
  expect history_at(library, :observatory) == "History: 0 titles, 1 on the way"
}

test "a copy that's pulled for a request doesn't count as stock, or make another a duplicate" {
  var library = library_of([(a, :larkfield, 2)])
  expect library.set_goal(:central, :history, 1)
  library.set_round(:borges, [:central, :larkfield])
  library.request(a, 1, :central)
  run_until(edit library, 1)
  expect history_at(library, :larkfield) == "History: 1 title"
  expect history_at(library, :central) == "History: 0 of 1 title, no duplicates within reach"
}
