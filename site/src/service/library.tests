import ../rules/network { ticks_per_day }
import ./helpers { Copies, borrower, library_of, other_books, run }

fn Library.ask(edit self, reader: Size, pickup: Branch, title: Title = 0) {
  @request(title, reader, pickup)
}

test "a request takes the farther copy, if its van comes sooner" {
  var library = library_of([(0, :old_market, 1), (0, :larkfield, 5)])
  library.set_round(:austen, [:larkfield, :wharf, :highgate, :old_market])
  library.ask(1, :wharf)
  run(edit library, 600)
  expect library.collection.places[0] == :shelf(:old_market)
  expect library.collection.places[1] == :cart(:wharf, :held(1))
}

// When a lone request is first said to be due, and when it's really filled.
fn time_to_fill(copies: [Copies], pickup: Branch, rounds: [List<Branch>]) -> (Tick?, Tick?) {
  var library = library_of(copies)
  for k, round in rounds { library.set_round(Van.all[k], round) }
  library.ask(1, pickup)
  if run(edit library, 1) is [(_, at, _)] { return (at, at) }

  // A copy that's due after its reader has given up never sets out.
  due = library.errands.first()?.arrival
  foretold = if due is some(at) and at < patience { due } else { none }
  for _ in 1..patience - 1 {
    if run(edit library, 1) is [(_, at, true)] { return (foretold, at) }

    // The forecast doesn't waver while the copy waits, rides or changes vans.
    if foretold is not none { expect library.errands.first()?.arrival == foretold }
  }

  (foretold, none)
}

test "a request is filled when foretold, and as soon as either copy alone could fill it" (
  here: Branch,
  there: Branch,
  pickup: Branch,
  rounds: [[Branch; 3]; 3],
) {
  set_time_limit(120s)
  lists = rounds.map(round => List.filled_by(3, k => round[k]))
  (foretold, filled) = time_to_fill([(0, here, 1), (0, there, 5)], pickup, lists)
  alone = [here, there].filter_map(branch => time_to_fill([(0, branch, 6)], pickup, lists).1)
  expect filled == foretold and filled == alone.min()
}

test "a book changes vans, and a later request nearby waits for it to arrive" {
  var library = library_of([(0, :highgate, 6)])
  library.set_round(:austen, [:central, :highgate])
  library.set_round(:borges, [:central, :foundry])
  library.ask(1, :foundry)
  library.ask(2, :highgate)
  [(first, at, true), (second, also_at, true)] =
    run(edit library, 800) else panic("two should be filled")
  expect (first, second) == (1, 2) and at == also_at
}

// Book 1 is at this branch, and the other copies of its title are with the borrower.
fn with_one_copy_at(branch: Branch) -> Library {
  var library = library_of([(0, branch, 2)])
  expect library.lend(0, borrower, branch)
  library
}

test "a copy rides on past each stop, though another along the way would arrive with it" {
  var library = with_one_copy_at(:highgate)
  library.set_round(:austen, [:highgate, :observatory, :foundry, :wharf])
  library.ask(1, :wharf)
  while library.collection.load_of(:austen) == 0 { run(edit library, 1) }
  library.take_back(0, borrower, :foundry)
  run(edit library, 800)
  expect library.collection.places[..2] == [:shelf(:foundry), :cart(:wharf, :held(1))]
}

test "a request doesn't take a later one's copy, when its own would arrive as soon" {
  var library = with_one_copy_at(:observatory)
  library.set_round(:austen, [:highgate, :observatory, :wharf])
  library.ask(1, :wharf)
  run(edit library, 1)
  library.take_back(0, borrower, :highgate)
  library.ask(2, :highgate)
  [(first, at, true), (second, also_at, true)] =
    run(edit library, 800) else panic("two should be filled")
  expect (first, second) == (1, 2) and at == also_at
}

test "a reader whom no van can reach gives up after five days, and the line moves on" {
  var library = library_of([(0, :highgate, 6)])
  library.ask(1, :foundry)
  run(edit library, 10)
  library.ask(2, :highgate)
  five_days = 5 * ticks_per_day
  expect run(edit library, 6 * ticks_per_day) == [(1, five_days, false), (2, five_days, true)]
}

test "a request that a van can now reach takes the only copy from a later one" {
  var library = with_one_copy_at(:highgate)
  library.set_round(:austen, [:highgate, :observatory])
  library.ask(1, :foundry)
  library.ask(2, :observatory)
  expect run(edit library, ticks_per_day) == []
  expect library.collection.places[1] == :cart(:observatory, :pulled)

  library.set_round(:austen, [:highgate, :observatory, :foundry])
  run(edit library, 1)
  expect library.collection.allotted[0] == [1, none]
  expect run(edit library, 3 * ticks_per_day) is [(1, _, true)]
  expect library.collection.places[1] == :cart(:foundry, :held(1))
}

test "requests that get their copies in any order are filled in order, on one tick" {
  var library = library_of([(0, :highgate, 1), (0, :wharf, 5)])
  library.set_round(:austen, [:highgate, :observatory])
  for reader, pickup in [Branch.foundry, :observatory, :wharf] { library.ask(reader, pickup) }
  expect run(edit library, ticks_per_day) == []

  library.set_round(:borges, [:wharf, :foundry])
  log = run(edit library, 3 * ticks_per_day)
  expect log == [(0, log[0].1, true), (1, log[0].1, true), (2, log[0].1, true)]
}

test "readers who asked together give up together" {
  var library = library_of([(0, :highgate, 6)])
  for reader in 1..=2 { library.ask(reader, :foundry) }
  five_days = 5 * ticks_per_day
  expect run(edit library, 6 * ticks_per_day) == [(1, five_days, false), (2, five_days, false)]
}

test "a pulled copy goes back on the shelf when its round is rubbed out" {
  var library = library_of([(0, :highgate, 6)])
  library.set_round(:austen, [:wharf, :highgate])
  library.ask(1, :wharf)
  run(edit library, 5)
  expect library.collection.places[0] == :cart(:highgate, :pulled)

  library.set_round(:austen, [])
  run(edit library, 50)
  expect library.collection.places[0] == :shelf(:highgate)
}

test "spare room on a van relieves an overflowing branch, and no more than that" {
  var library = library_of([(0, :central, 6)] + other_books(Branch.highgate.room + 100, :highgate))
  library.set_round(:austen, [:highgate, :wharf])
  run(edit library, 1000)
  expect library.collection.room_at(:highgate) == 0
  expect library.collection.stock_at(:wharf).size == 100
}

test "requested books board before spares" {
  var library = library_of([(0, :highgate, 6)] + other_books(500, :highgate))
  library.set_round(:austen, [:highgate, :wharf])
  library.ask(1, :wharf, title: 80)
  while library.collection.load_of(:austen) == 0 { run(edit library, 1) }
  expect library.collection.load_of(:austen) == 60
  expect library.collection.places[480] == :van(:austen)
}

test "when a van can't take every request, the oldest go first and the rest take the next" {
  var library = library_of([(0, :highgate, 6)] + other_books(600, :highgate))
  library.set_round(:austen, [:highgate, :wharf])
  for title in reverse 0..62 {
    library.ask(title, :wharf, title: title)
    run(edit library, 1)
  }

  log = run(edit library, 600)
  expect log.size == 62 and log.all(((_, _, is_filled)) => is_filled)
  expect log.filter(((_, at, _)) => at > log[0].1).map(((reader, _, _)) => reader) == [0, 1]
}

test "a van has no room for copies whose readers will have given up before it arrives" {
  var library = library_of([(0, :highgate, 6)] + other_books(600, :highgate))
  for title in 0..60 { library.ask(title, :wharf, title: title) }
  run(edit library, 2 * ticks_per_day)
  library.ask(60, :wharf, title: 60)

  // The van calls at Highgate in time for all of them, but reaches the Wharf only for the last.
  run(edit library, 2 * ticks_per_day)
  library.set_round(:austen, [:highgate, :foundry, :wharf, :larkfield])
  log = run(edit library, 4 * ticks_per_day)
  expect log.size == 61 and log.filter(((_, _, is_filled)) => is_filled).map(end => end.0) == [60]
}

test "the spares that go are those that the next stop would like" {
  var library = library_of([(0, :central, 6)] + other_books(Branch.highgate.room + 2, :highgate))
  library.set_round(:austen, [:highgate, :wharf])
  run(edit library, 400, appeal: (branch, book) => Int(branch == :wharf and book is 100 | 200))
  expect library.collection.stock_at(:wharf) == [100, 200]
}
