import ../rules/network { Branch }
import ./census

fn likenesses(town: Town) -> List<Int> {
  Branch.all.map(branch => census.of_branch(town, branch).likeness())
}

test "a household joins a title's line only if fewer than six are in it" {
  var busy = town(), longest = 0
  for _ in 0..10 * ticks_per_day {
    busy.tick()
    for line in busy.library.collection.lines { longest = max(longest, line.size) }
  }

  expect longest == 6
}

test "left alone, every branch grows more like its streets" {
  var growing = town()
  before = likenesses(growing)
  growing.run(20 * ticks_per_day)
  for k, after in likenesses(growing) {
    // Commuters keep bringing Central the tastes of other neighborhoods.
    expect after > before[k] + (if Branch.all[k] == :central { 5 } else { 15 })
  }
}
