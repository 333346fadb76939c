import shading { vec2 }
import test_tabs { css }
import ../city/plan { circus }
import ../helpers {
  Screen, brightness, color_on_map, desktop, heading, laptop, map, on_name, open_page, skip_ahead,
  stroke, tap_map,
}
import ../town/opening

test "a branch's card describes it, and follows a change of taste" with test_tabs {
  tab = open_page(desktop, :without_gpu)
  tab.press_in("The Wharf", "enter")
  town = opening.town()
  stock = town.library.collection.stock_at(:wharf).size
  waiting =
    town.library.collection.lines.flat_map(line => line).count(request => request.pickup == :wharf)
  expect heading(tab) == ["The Wharf"]
  expect tab.texts(css(".summary"))
    == ["{stock} books in stock, room for 280, and {waiting} requests to fill."]
  expect tab.texts(css(".likeness")) == ["{census.of_branch(town, :wharf).likeness()}% alike"]
  expect tab.texts(css(".inspector small"))[1].ends_with("% travel")
  expect tab.count(css(".history path")) == 9

  tab.click("Paint tastes")
  tab.press_in("The Wharf", "enter")
  tab.click("Look")
  expect tab.texts(css(".inspector small"))[1].ends_with("% poetry")

  tab.click("Close")
  expect tab.count(css(".inspector")) == 0
}

test "tapping a garden picks out its branch, and tapping the river lets it go" with test_tabs {
  set_time_limit(300s)
  tab = open_page(laptop, :playing)
  ring = circus(:larkfield).center + vec2(-90, 90)
  expect brightness(color_on_map(tab, ring)) < 350

  stroke(tab, [circus(:larkfield).center])
  skip_ahead(tab, 60ms)
  expect heading(tab) == ["Larkfield"]
  expect tab.bounding_box(css(".inspector")).x < 100.0
  expect brightness(color_on_map(tab, ring)) > 400

  stroke(tab, [vec2(1300, 540)])
  expect tab.count(css(".inspector")) == 0
}

test "on a phone that's held sideways, a branch's name opens its card" with test_tabs {
  set_time_limit(300s)
  tab = open_page(Screen { width: 667, height: 320 }, :without_gpu)
  tab.press_in("Observatory", "enter")
  by_key = heading(tab)
  tab.press("escape")
  tap_map(tab, :mouse, on_name(tab, "Highgate", share: 0.05))
  expect by_key + heading(tab) == ["Observatory", "Highgate"]
}

test "every part of every name opens its branch's card, however small the map" with test_tabs {
  set_time_limit(300s)
  width = each(390, 1000)
  tab = open_page(Screen { width, height: 760 }, :without_gpu)
  for _ in 0..10 { tab.scroll_by(map, 0.0, 200.0) }

  // On a phone, this moves the names clear of the notice that there is no GPU.
  if width == 390 { tab.press("up") }
  for branch in Branch.all {
    tab.press_in(branch.label, "enter")
    expect heading(tab) == ["{branch.label}"]
    for share in [0.05, 0.5, 0.95] {
      tab.press("escape")
      tap_map(tab, :mouse, on_name(tab, branch.label, share: share))
      expect heading(tab) == ["{branch.label}"]
    }
  }
}
