import test_tabs
import ../city/plan
import ../helpers {
  brightness, color_on_map, followed, laptop, open_page, play, skip_ahead, stroke,
  supply_from_central,
}
import ../layout/layout { Layout }
import ../town/opening

const plain_lens = Lens {
  camera: shading.Camera2d { top_left: vec2(0, 0), size: vec2(1, 1) },
  pixel: 1,
  seconds: 0,
}

test "a request's thread runs from its copy to the branch where it's wanted" {
  town = opening.town()
  poses = Layout(town, 0).books
  threads = of_requests(town, :everything, book => poses[book].at)
  expect threads.size == town.library.errands.size > 50
  for k, errand in town.library.errands {
    expect threads[k].from == poses[errand.book].at
    expect plan.branch_under(threads[k].to) == errand.request.pickup
  }
}

test "the threads of a subject that's watched light up along their curves" with test_tabs {
  set_time_limit(300s)
  tab = open_page(laptop, :playing)
  tab.click("Pause")
  var town = opening.town()
  town.tick()
  poses = Layout(town, 0).books

  // Roofs and books change with the subject too, so this looks only where threads cross the river.
  var crossings = List<Vec2>()
  for k, thread in of_requests(town, :everything, book => poses[book].at) {
    if subject_of(title_of(town.library.errands[k].book)) != :history { continue }
    curve = List.filled_by(100, step => thread.edge(F32(step) / 100, 0, plain_lens).0)
    if curve.first_where(at => plan.distance_to_river(at) < -20) is some(at) { crossings.push(at) }
  }

  expect crossings.size >= 3
  tab.click("Nature")
  skip_ahead(tab, 1s)
  unlit = crossings[..3].map(at => brightness(color_on_map(tab, at)))
  tab.click("History")
  skip_ahead(tab, 60ms)
  for k in 0..3 {
    expect brightness(color_on_map(tab, crossings[k])) > unlit[k] + 30
  }
}

// Dumas has just left Central with the one poem that brings Old Market up to its goal.
fn with_one_transfer() -> Town {
  var town = opening.town()
  town.set_round(:dumas, [:central, :old_market])

  // The new round has requests pull some of its poems, so the goal goes by what a tick will leave.
  var ahead = copy town
  ahead.tick()
  expect town.set_goal(
    :old_market,
    :poetry,
    ahead.library.collection.titles_at(:old_market, :poetry) + 1,
  )
  town.tick()
  town
}

// How many of a hundred places along a thread are dark.
fn gaps_in(thread: Thread) -> Int {
  List
    .filled_by(100, step => thread.color_at(F32(step) / 100, 0, plain_lens))
    .count(color => color.a < 0.1)
}

test "a transfer's thread runs to its branch and is dashed, where a request's is unbroken" {
  town = with_one_transfer()
  poses = Layout(town, 0).books
  [thread] = of_transfers(town, :everything, book => poses[book].at) else panic("one was sent")
  expect thread.from == poses[town.library.collection.transfers.key_at(0)].at
  expect plan.branch_under(thread.to) == :old_market and 30 < gaps_in(thread) < 60
  expect of_requests(town, :everything, book => poses[book].at).all(other => gaps_in(other) == 0)
}

test "a transfer's dashes are drawn across the river, and its card says where it's bound"
    with test_tabs {
  set_time_limit(300s)
  (tab, town) = (open_page(laptop, :paused), with_one_transfer())
  supply_from_central(
    tab,
    :old_market,
    :poetry,
    town.library.collection.goals.at(:old_market, :poetry),
  )
  play(tab, 1)
  poses = Layout(town, 0).books
  [thread] = of_transfers(town, :everything, book => poses[book].at) else panic("one was sent")
  curve = List.filled_by(200, step => thread.edge(F32(step) / 200, 0, plain_lens).0)
  crossing = curve.filter(at => plan.distance_to_river(at) < 0)[4..12]

  // Pink on the water has far more red in it than the water has.
  tab.click("Poetry")
  skip_ahead(tab, 2s)
  reds = crossing.map(at => color_on_map(tab, at).r)
  expect reds.any(red => red > 110) and reds.any(red => red < 50)

  stroke(tab, [thread.from])
  expect followed(tab) is [line]
    and line.ends_with("On the van Dumas, bound for Old Market's shelves")
}
