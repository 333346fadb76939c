import ../city/plan
import ../layout/layout { Layout }
import ../town/opening

test "a request's thread runs from its copy to the branch where it's wanted" {
  town = opening.town()
  poses = Layout(town, 0).books
  threads = of_requests(town, :everything, book => poses[book].at)
  expect threads.size == town.library.errands.size > 50
  for k, errand in town.library.errands {
    expect threads[k].from == poses[errand.book].at
    expect plan.branch_under(threads[k].to) == errand.request.pickup
  }
}
