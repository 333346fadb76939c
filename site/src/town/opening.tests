import ../rules/network { Branch, Van }
import ./census
import ./helpers { spares_on }

fn likenesses(town: Town) -> List<Int> {
  Branch.all.map(branch => census.of_branch(town, branch).likeness())
}

test "a household joins a title's line only if fewer than six are in it" {
  var busy = town(), longest = 0
  for _ in 0..10 * ticks_per_day {
    busy.tick()
    for line in busy.library.collection.lines { longest = max(longest, line.size) }
  }

  expect longest == 6
}

test "left alone, every branch grows more like its streets" {
  var growing = town()
  before = likenesses(growing)
  growing.run(20 * ticks_per_day)
  for k, after in likenesses(growing) {
    // Commuters keep bringing Central the tastes of other neighborhoods.
    expect after > before[k] + (if Branch.all[k] == :central { 5 } else { 15 })
  }
}

test "a van that's given a round takes the requested books, and every duplicate that's needed" {
  var opened = town()
  opened.set_round(:dumas, [:central, :observatory])
  expect opened.set_goal(:observatory, :poetry, 54)
  opened.tick()
  collection = opened.library.collection
  load = catalog.books().filter(book => collection.places[book] == :van(:dumas))
  expect load.count(book => collection.request_for(book) is not none) == 4
  expect load.count(book => collection.transfers.has(book)) == 14 and load.size == 18
}

// Central's history titles in stock, and those that it hasn't, but another branch has duplicates
// of.
fn history_on_day_44(goal: Int) -> (Int, Int) {
  var grown = town()
  expect grown.set_goal(:central, :history, goal)
  grown.run(40 * ticks_per_day)
  collection = grown.library.collection
  spare = catalog.titles_of(:history).count(title => {
    collection.copies_at(:central, title) == 0
      and Branch.all.any(branch => collection.copies_at(branch, title) > 1)
  })

  (collection.titles_at(:central, :history), spare)
}

test "Central is down to 24 history titles by Day 44, unless a goal draws in the duplicates" {
  set_time_limit(120s)
  expect history_on_day_44(0) == (24, 24)
  (stocked, elsewhere) = history_on_day_44(54)
  expect stocked > 36 and elsewhere < 8
}

test "a van takes the same requested books and as many spares, but of the chosen subject" {
  var plain = town()
  plain.set_round(:dumas, [:central, :observatory])
  var chosen = copy plain
  chosen.set_first_to_go(:central, :poetry)
  plain.tick()
  chosen.tick()
  expect spares_on(plain, :dumas) == [:science, :science]
  expect spares_on(chosen, :dumas) == [:poetry, :poetry]

  [before, after] = [plain, chosen].map(one => {
    requested = one.library.errands.map(errand => errand.book)
    requested.filter(book => one.library.collection.places[book] == :van(:dumas))
  }) else panic("there are two towns")

  expect before.size == 4 and after == before
}

// The subjects of the spares that Central sends in forty days, and of its stock on Day 44.
fn central_by_day_44(chosen: Subject?) -> (List<Subject>, List<Subject>) {
  var grown = town(), sent = List<Subject>()
  grown.set_first_to_go(:central, chosen)
  for _ in 0..40 * ticks_per_day {
    grown.tick()
    for van in Van.all {
      hop = grown.library.fleet.duty(van).hop
      if hop.from == :central and hop.leaves == grown.now() { sent.extend(spares_on(grown, van)) }
    }
  }

  stock = grown.library.collection.stock_at(:central)
  (sent, stock.map(book => catalog.subject_of(catalog.title_of(book))))
}

test "with no subject chosen, Central sends no poetry, and it piles up" {
  set_time_limit(120s)
  (sent, stock) = central_by_day_44(none)
  expect [Subject.poetry, :history].map(subject => stock.count(one => one == subject)) == [137, 37]
  expect [Subject.poetry, :history].map(subject => sent.count(one => one == subject)) == [0, 14]
  expect sent.size == 163
}

test "with Poetry chosen, Central sends nothing else, and its pile is smaller" {
  set_time_limit(120s)
  (sent, stock) = central_by_day_44(:poetry)
  expect not sent.is_empty() and sent.all(subject => subject == :poetry)
  expect stock.count(subject => subject == :poetry) < 137
}
