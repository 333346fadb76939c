import ../rules/network { Branch }
import ./census

fn likenesses(town: Town) -> List<Int> {
  Branch.all.map(branch => census.of_branch(town, branch).likeness())
}

test "a household joins a title's line only if fewer than six are in it" {
  var busy = town(), longest = 0
  for _ in 0..10 * ticks_per_day {
    busy.tick()
    for line in busy.library.collection.lines { longest = max(longest, line.size) }
  }

  expect longest == 6
}

test "left alone, every branch grows more like its streets" {
  var growing = town()
  before = likenesses(growing)
  growing.run(20 * ticks_per_day)
  for k, after in likenesses(growing) {
    // Commuters keep bringing Central the tastes of other neighborhoods.
    expect after > before[k] + (if Branch.all[k] == :central { 5 } else { 15 })
  }
}

test "a van that's given a round takes the requested books, and every duplicate that's needed" {
  var opened = town()
  opened.set_round(:dumas, [:central, :observatory])
  expect opened.set_goal(:observatory, :poetry, 54)
  opened.tick()
  collection = opened.library.collection
  load = catalog.books().filter(book => collection.places[book] == :van(:dumas))
  expect load.count(book => collection.request_for(book) is not none) == 4
  expect load.count(book => collection.transfers.has(book)) == 14 and load.size == 18
}

// Central's history titles in stock, and those that it hasn't, but another branch has duplicates
// of.
fn history_on_day_44(goal: Int) -> (Int, Int) {
  var grown = town()
  expect grown.set_goal(:central, :history, goal)
  grown.run(40 * ticks_per_day)
  collection = grown.library.collection
  spare = catalog.titles_of(:history).count(title => {
    collection.copies_at(:central, title) == 0
      and Branch.all.any(branch => collection.copies_at(branch, title) > 1)
  })

  (collection.titles_at(:central, :history), spare)
}

test "with no goals Central drifts as it always did, and with one it draws in the duplicates" {
  set_time_limit(120s)
  expect history_on_day_44(0) == (24, 24)
  (stocked, elsewhere) = history_on_day_44(54)
  expect stocked > 36 and elsewhere < 8
}
