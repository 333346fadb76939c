import shading { Vec2, vec2 }
import test_tabs { TestColor, css, wait }
import ./city/plan
import ./layout/layout { Layout }
import ./layout/rack { cart_stance }
import ./rules/catalog { Subject, subject_of, title_of }
import ./rules/network { Branch }
import ./city/streets { gate_of }
import ./layout/traffic { lane_of }
import ./helpers {
  brightness, color_on_map, desktop, drag, is_blue, is_green, is_red, laptop, on_name, open_page,
  play, stops, tab_to, tap_map,
}
import ./town/opening

with test_tabs

test "a browser with no GPU is told so" {
  expect open_page(desktop, :without_gpu).is_visible("This page needs a browser that has WebGPU.")
}

test "no run of clicks and keys breaks the page" {
  set_time_limit(300s)
  open_page(desktop, :without_gpu).run_random_steps(40)
}

test "the river, a bridge and a tree are drawn where they are" {
  set_time_limit(300s)
  (tab, town) = (open_page(laptop, :playing), opening.town())
  expect not tab.is_visible("This page needs a browser that has WebGPU.")
  expect is_blue(color_on_map(tab, vec2(500, plan.river_level + plan.river_bend(500))))

  bridge = town.map.streets.filter(street => street.kind == :bridge)[2]
  deck = color_on_map(tab, town.map.places[bridge.from].mix(town.map.places[bridge.to], 0.5))
  expect not is_blue(deck) and brightness(deck) > 160

  tree = town.trees.first_where(tree => tree.radius > 8 and plan.remoteness(tree.at) < 0.7)
  foliage = color_on_map(tab, tree?.at else panic("there's no large tree"))
  expect foliage.g > Int(foliage.r) + 15 and foliage.g >= foliage.b
}

test "roofs have the colors of their households' tastes" {
  set_time_limit(300s)
  (tab, town) = (open_page(laptop, :playing), opening.town())
  homes = town.households.filter(home => plan.remoteness(home.house.at) < 0.75)
  for home in homes.filter(home => home.taste == :romance)[..3] {
    expect is_red(color_on_map(tab, home.house.at))
  }

  for home in homes.filter(home => home.taste == :nature)[..3] {
    expect is_green(color_on_map(tab, home.house.at))
  }
}

test "each fan has its red books on the left, and its green and blue ones further round" {
  set_time_limit(300s)
  (tab, town) = (open_page(laptop, :playing), opening.town())
  poses = Layout(town, 0).books
  for branch in Branch.all {
    var colors = List<TestColor>(), places = List<Vec2>()
    for subject in [Subject.romance, Subject.nature, Subject.science] {
      wedge = catalog.books().filter(book => {
        is_in_outer_tier = book % 6 >= 3
        is_shelved = town.library.collection.places[book] == :shelf(branch)
        is_shelved and is_in_outer_tier and subject_of(title_of(book)) == subject
      })

      places.push(poses[wedge[wedge.size / 2]].at)
      colors.push(color_on_map(tab, poses[wedge[wedge.size / 2]].at))
    }

    expect is_red(colors[0]) and is_green(colors[1]) and is_blue(colors[2])
    expect places[0].x < places[1].x < places[2].x
    expect plan.branch_under(places[0]) == branch
    expect brightness(color_on_map(tab, plan.circus(branch).center)) > 600
  }
}

test "a cart that has books on it is bright, and an empty one is dark" {
  set_time_limit(300s)
  (tab, town) = (open_page(laptop, :playing), opening.town())
  counts = Branch.all.map(
    branch => town.library.collection.places.count(place => place == :cart(branch, :pulled))
  )
  fullest = Branch.all.max_by(branch => counts[Int(branch)]) else :central
  emptiest = Branch.all.min_by(branch => counts[Int(branch)]) else :central
  expect counts[Int(fullest)] > 10 and counts[Int(emptiest)] < 5
  expect brightness(color_on_map(tab, cart_stance(fullest, 2).at + vec2(6, 0))) > 220
  expect brightness(color_on_map(tab, cart_stance(emptiest, 2).at + vec2(6, 0))) < 100
}

// The page has run for about one tick when these look at it.
test "a van and its load are drawn on the road" {
  set_time_limit(300s)
  tab = open_page(laptop, :playing)
  convoy =
    Layout(opening.town(), 1).convoys.max_by(convoy => convoy.trailers.size) else panic("no vans")
  expect brightness(color_on_map(tab, convoy.cab.at - convoy.cab.heading * 3)) > 550
  expect brightness(color_on_map(tab, convoy.trailers[0].at)) > 250
}

test "readers are seen in the streets, and lamps are lit where they read" {
  set_time_limit(300s)
  (tab, town) = (open_page(laptop, :playing), opening.town())
  walkers = Layout(town, 1).walkers.filter(walker => plan.remoteness(walker.at) < 0.7)[..8]
  expect walkers.count(walker => brightness(color_on_map(tab, walker.at)) > 250) >= 6

  homes =
    town.households.filter(home => home.doing is :at_home and plan.remoteness(home.house.at) < 0.7)
  for home in homes.filter(home => not home.bag.is_empty())[..2]
      + homes.filter(home => home.bag.is_empty())[..2] {
    window = color_on_map(tab, home.house.at.mix(home.house.doorstep, 0.4))
    expect (brightness(window) > 350) == not home.bag.is_empty()
  }
}

test "a bridge that a round crosses has a line along it, and one that none crosses doesn't" {
  set_time_limit(300s)
  (tab, town) = (open_page(laptop, :playing), opening.town())
  route = town.map.route(gate_of(:foundry), :central)
  steps = List.filled_by(200, k => route.stance(route.length * F32(k) / 200, lane_of(:borges)).at)
  on_round = steps.min_by(at => plan.distance_to_river(at)) else panic("the route is empty")
  bridge = town.map.streets.filter(street => street.kind == :bridge)[0]
  unused = town.map.places[bridge.from].mix(town.map.places[bridge.to], 0.5)
  expect brightness(color_on_map(tab, on_round)) > brightness(color_on_map(tab, unused)) + 60
}

// A visitor takes a while to press Pause, so this does too.
test "the example in README.md works as shown" {
  set_time_limit(300s)
  tab = open_page(laptop, :paused)
  play(tab, 50)
  tab.click("Draw rounds")
  drag(tab, :mouse, [on_name(tab, "Central"), on_name(tab, "Foundry")])
  expect stops(tab) == ["Central stop 1", "Foundry stop 2"]
  expect tab.has_text("Dumas", "2 stops")

  tab.click("Paint tastes")
  tab_to(tab, "Foundry")
  tab.press("enter")
  tab.click("Look")
  tap_map(tab, :mouse, on_name(tab, "Foundry"))
  shares = css(".inspector h3 small", showing: "%")
  expect tab.texts(shares) is [books, "48% poetry"] and not books.ends_with("poetry")

  tab.set_frame_rate(5)
  tab.click("Sixteen times as fast")
  wait(30s)
  expect tab.is_visible("Day 24") and tab.texts(shares) == ["30% poetry", "48% poetry"]
}
