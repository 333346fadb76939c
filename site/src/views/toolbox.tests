import shading { Vec2, vec2 }
import test_tabs { BrowserTab, css, wait }
import ../city/plan { circus }
import ../helpers {
  brightness, color_on_map, drag, is_blue, is_green, is_red, laptop, map, open_page, play_two_days,
  skip_ahead, stops, stroke,
}
import ../city/streets { gate_of }
import ../layout/layout { Layout }
import ../layout/traffic { lane_of }
import ../town/opening
import ../town/town { Town }

with test_tabs

fn house_near(town: Town, at: Vec2) -> Vec2 {
  town.households.min_by(home => (home.house.at - at).length())?.house.at else panic("no houses")
}

test "a stroke paints the roofs along it, and the rim of their branch" {
  set_time_limit(300s)
  (tab, town) = (open_page(laptop, :playing), opening.town())
  (painted, spared) = (house_near(town, vec2(250, 120)), house_near(town, vec2(330, 490)))
  top_of_rim = circus(:highgate).center + shading.direction(-2.0) * 121
  expect is_red(color_on_map(tab, painted)) and is_red(color_on_map(tab, top_of_rim))

  tab.click("Paint tastes")
  tab.click("Nature")
  stroke(tab, [vec2(60, 130), vec2(440, 130)])
  skip_ahead(tab, 60ms)
  expect is_green(color_on_map(tab, painted)) and is_red(color_on_map(tab, spared))
  expect is_green(color_on_map(tab, top_of_rim))
  expect brightness(color_on_map(tab, vec2(525, 130))) > 350  // The brush's ring is here.
}

test "a quick stroke paints a roof that it crosses, even with the finest brush" {
  set_time_limit(300s)
  (tab, house) = (open_page(laptop, :playing), house_near(opening.town(), vec2(1068, 570)))
  tab.set_gpu_drawing(false)
  tab.press("right")
  for _ in 0..4 { tab.click("Zoom in") }

  tab.click("Paint tastes")
  tab.click("Nature")
  skip_ahead(tab, 60ms)

  // The map is now at eight times its size, with (1068, 570) in the middle.
  (x, y) = (420.0 + F64(house.x - 1068) * 8.0, 299.0 + F64(house.y - 570) * 8.0)
  expect not is_green(tab.color_at(map, x, y))

  tab.set_gpu_drawing(false)
  drag(tab, :mouse, [(x - 150.0, y), (x + 150.0, y)])
  skip_ahead(tab, 60ms)
  expect is_green(tab.color_at(map, x, y))
}

test "painted commutes light up, and fill their branch until it overflows" {
  set_time_limit(300s)
  (tab, town) = (open_page(laptop, :playing), opening.town())
  home = house_near(town, vec2(1200, 700))
  tab.click("Paint commutes")
  tab.click("To Larkfield")
  skip_ahead(tab, 60ms)
  before = brightness(color_on_map(tab, home))
  edge_of_garden = circus(:larkfield).center + vec2(-70, 102)
  expect not is_red(color_on_map(tab, edge_of_garden))

  for y in [150, 300, 450, 600, 700, 850] { stroke(tab, [vec2(100, F32(y)), vec2(1600, F32(y))]) }
  tab.click("Sixteen times as fast")
  tab.set_frame_rate(5)
  tab.set_gpu_drawing(false)
  wait(4s)
  tab.set_frame_rate(20)
  skip_ahead(tab, 300ms)
  expect brightness(color_on_map(tab, home)) > before + 100
  expect tab.has_text(css(".nameplate", showing: "Larkfield"), "too many")
  expect is_red(color_on_map(tab, edge_of_garden))
}

test "watching a subject dims the books of the others" {
  set_time_limit(300s)
  tab = open_page(laptop, :playing)
  (red, blue) = (circus(:central).center + vec2(-120, 10), circus(:central).center + vec2(80, -90))
  tab.click("Pause")
  (red_before, blue_before) = (color_on_map(tab, red), color_on_map(tab, blue))
  expect is_red(red_before) and is_blue(blue_before)

  tab.click("Science")
  skip_ahead(tab, 60ms)
  expect brightness(color_on_map(tab, red)) < brightness(red_before) / 2
  expect brightness(color_on_map(tab, blue)) > brightness(blue_before) - 60
}

test "a drag draws a van's round, and taps and the eraser change it" {
  set_time_limit(300s)
  tab = open_page(laptop, :without_gpu)
  tab.click("Draw rounds")
  expect tab.texts(css(".choice small")) == ["4 stops", "3 stops", "4 stops", "parked"]

  stroke(tab, [Branch.foundry, :old_market, :observatory].map(branch => circus(branch).center))
  expect stops(tab) == ["Observatory stop 3", "Old Market stop 2", "Foundry stop 1"]

  stroke(tab, [circus(:old_market).center])
  stroke(tab, [circus(:highgate).center])
  expect stops(tab) == ["Highgate stop 3", "Observatory stop 2", "Foundry stop 1"]

  // A drag that stays inside one garden leaves the round alone.
  stroke(tab, [circus(:wharf).center, circus(:wharf).center + vec2(40, 0)])
  expect stops(tab).size == 3

  tab.click("Borges")
  tab.click("Park Borges")
  expect tab.texts(css(".choice small")) == ["4 stops", "parked", "4 stops", "3 stops"]
  expect tab.texts(css(".nameplate", showing: "no van")) == ["Larkfield no van calls"]
}

test "a new round is drawn on the streets, and its van sets off" {
  set_time_limit(300s)
  (tab, town) = (open_page(laptop, :playing), opening.town())
  route = town.map.route(gate_of(:observatory), :wharf)
  on_round = route.stance(route.length * 0.3, lane_of(:dumas)).at
  parked = Layout(town, 1).convoys[Int(Van.dumas)].cab.at - vec2(3, 0)
  expect brightness(color_on_map(tab, on_round)) < 450
    and brightness(color_on_map(tab, parked)) > 600

  tab.click("Draw rounds")
  stroke(tab, [circus(:observatory).center, circus(:wharf).center])
  skip_ahead(tab, 5s)
  expect brightness(color_on_map(tab, on_round)) > 450 and is_green(color_on_map(tab, on_round))
  expect brightness(color_on_map(tab, parked)) < 500
}

fn summary_of(tab: BrowserTab, name: Str) -> Text {
  tab.click("Look")
  tab.press_in(name, "enter")
  tab.texts(css(".summary")).join("")
}

test "a commute that's painted on a name moves books, unless it's rubbed out first" {
  set_time_limit(300s)
  (choices, at_larkfield, at_central) =
    each(("To Larkfield", 263, 382), ("To Larkfield,Rub out", 251, 404), ("", 251, 404))

  tab = open_page(laptop, :paused)
  tab.click("Paint commutes")
  for choice in choices.split(',') {
    if choice == "" { continue }
    tab.click(choice)
    tab.press_in("Central", "enter")
  }

  play_two_days(tab)
  expect summary_of(tab, "Larkfield").starts_with("{at_larkfield} books in stock")
  expect summary_of(tab, "Central").starts_with("{at_central} books in stock")
}

test "a round, a taste, a goal and a subject to send away all count, two days on" {
  set_time_limit(300s)
  tab = open_page(laptop, :paused)
  tab.click("Draw rounds")
  for stop in ["Central", "Observatory"] { tab.press_in(stop, "enter") }
  for control in ["Paint tastes", "Poetry"] { tab.click(control) }
  tab.press_in("Foundry", "enter")
  tab.click("Look")
  tab.press_in("Central", "enter")
  tab.type("History goal", "45")
  tab.press("enter")
  tab.type("Send away first", "poetry")

  play_two_days(tab)
  expect tab.texts(css(".books dd")) == ["2,008", "161", "72", "351"]
  expect summary_of(tab, "Central").starts_with("416 books in stock")
  expect tab.is_visible("History: 39 of 45 titles, 5 on the way")
}
