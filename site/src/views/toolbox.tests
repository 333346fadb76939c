import shading { Vec2, vec2 }
import test_tabs { css, wait }
import ../city/plan { circus }
import ../helpers {
  brightness, color_on_map, is_blue, is_green, is_red, open_town, skip_ahead, stroke,
}
import ../town/opening
import ../town/town { Town }

with test_tabs

fn house_near(town: Town, at: Vec2) -> Vec2 {
  town.households.min_by(home => (home.house.at - at).length())?.house.at else panic("no houses")
}

test "a stroke paints the roofs along it, and the rim of their branch" {
  set_time_limit(120s)
  (tab, town) = (open_town(), opening.town())
  (painted, spared) = (house_near(town, vec2(250, 120)), house_near(town, vec2(330, 490)))
  top_of_rim = circus(:highgate).center + shading.direction(-2.0) * 121
  expect is_red(color_on_map(tab, painted)) and is_red(color_on_map(tab, top_of_rim))

  tab.click("Paint tastes")
  tab.click("Nature")
  stroke(tab, [vec2(60, 130), vec2(440, 130)])
  skip_ahead(tab, 60ms)
  expect is_green(color_on_map(tab, painted)) and is_red(color_on_map(tab, spared))
  expect is_green(color_on_map(tab, top_of_rim))
  expect brightness(color_on_map(tab, vec2(525, 130))) > 350  // The brush's ring is here.
}

test "painted commutes light up, and fill their branch until it overflows" {
  set_time_limit(180s)
  (tab, town) = (open_town(), opening.town())
  home = house_near(town, vec2(1200, 700))
  tab.click("Paint commutes")
  tab.click("To Larkfield")
  skip_ahead(tab, 60ms)
  before = brightness(color_on_map(tab, home))
  edge_of_garden = circus(:larkfield).center + vec2(-70, 102)
  expect not is_red(color_on_map(tab, edge_of_garden))

  for y in [150, 300, 450, 600, 700, 850] { stroke(tab, [vec2(100, F32(y)), vec2(1600, F32(y))]) }
  tab.click("Sixteen times as fast")
  tab.set_frame_rate(5)
  tab.set_gpu_drawing(false)
  wait(4s)
  tab.set_frame_rate(20)
  skip_ahead(tab, 300ms)
  expect brightness(color_on_map(tab, home)) > before + 100
  expect tab.has_text(css(".nameplate", showing: "Larkfield"), "too many")
  expect is_red(color_on_map(tab, edge_of_garden))
}

test "watching a subject dims the books of the others" {
  set_time_limit(120s)
  tab = open_town()
  (red, blue) = (circus(:central).center + vec2(-120, 10), circus(:central).center + vec2(80, -90))
  tab.click("Pause")
  (red_before, blue_before) = (color_on_map(tab, red), color_on_map(tab, blue))
  expect is_red(red_before) and is_blue(blue_before)

  tab.click("Science")
  skip_ahead(tab, 60ms)
  expect brightness(color_on_map(tab, red)) < brightness(red_before) / 2
  expect brightness(color_on_map(tab, blue)) > brightness(blue_before) - 60
}
