import test_tabs
import ../city/plan
import ../helpers { brightness, color_on_map, open_town, skip_ahead }
import ../layout/layout { Layout }
import ../town/opening

test "a request's thread runs from its copy to the branch where it's wanted" {
  town = opening.town()
  poses = Layout(town, 0).books
  threads = of_requests(town, :everything, book => poses[book].at)
  expect threads.size == town.library.errands.size > 50
  for k, errand in town.library.errands {
    expect threads[k].from == poses[errand.book].at
    expect plan.branch_under(threads[k].to) == errand.request.pickup
  }
}

test "the threads of a subject that's watched light up along their curves" with test_tabs {
  set_time_limit(300s)
  tab = open_town()
  tab.click("Pause")
  var town = opening.town()
  town.tick()
  poses = Layout(town, 0).books
  lens = Lens {
    camera: shading.Camera2d { top_left: vec2(0, 0), size: vec2(1, 1) },
    pixel: 1,
    seconds: 0,
  }

  // Roofs and books change with the subject too, so this looks only where threads cross the river.
  var crossings = List<Vec2>()
  for k, thread in of_requests(town, :everything, book => poses[book].at) {
    if subject_of(title_of(town.library.errands[k].book)) != :history { continue }
    curve = List.filled_by(100, step => thread.edge(F32(step) / 100, 0, lens).0)
    if curve.first_where(at => plan.distance_to_river(at) < -20) is some(at) { crossings.push(at) }
  }

  expect crossings.size >= 3
  tab.click("Nature")
  skip_ahead(tab, 1s)
  unlit = crossings[..3].map(at => brightness(color_on_map(tab, at)))
  tab.click("History")
  skip_ahead(tab, 60ms)
  for k in 0..3 {
    expect brightness(color_on_map(tab, crossings[k])) > unlit[k] + 30
  }
}
