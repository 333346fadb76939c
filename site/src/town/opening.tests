import ../rules/network { Branch }
import ./census

fn likenesses(town: Town) -> List<Int> {
  Branch.all.map(branch => census.of_branch(town, branch).likeness())
}

test "left alone, every branch grows more like its streets" {
  var growing = town()
  before = likenesses(growing)
  growing.run(20 * ticks_per_day)
  for k, after in likenesses(growing) {
    // Commuters keep bringing Central the tastes of other neighborhoods.
    expect after > before[k] + (if Branch.all[k] == :central { 5 } else { 15 })
  }
}
