import shading { vec2 }
import test_tabs { open_tab }
import ./city/plan
import ./helpers { brightness, color_on_map, is_blue, is_green, is_red, open_town }
import ./town/opening

with test_tabs

test "a browser with no GPU is told so" {
  expect open_tab("/").is_visible("This page needs a browser that has WebGPU.")
}

test "the river, a bridge and a tree are drawn where they are" {
  set_time_limit(120s)
  (tab, town) = (open_town(), opening.town())
  expect not tab.is_visible("This page needs a browser that has WebGPU.")
  expect is_blue(color_on_map(tab, vec2(500, plan.river_level + plan.river_bend(500))))

  bridge = town.map.streets.filter(street => street.kind == :bridge)[2]
  deck = color_on_map(tab, town.map.places[bridge.from].mix(town.map.places[bridge.to], 0.5))
  expect not is_blue(deck) and brightness(deck) > 160

  tree = town.trees.first_where(tree => tree.radius > 8 and plan.remoteness(tree.at) < 0.7)
  foliage = color_on_map(tab, tree?.at else panic("there's no large tree"))
  expect foliage.g > Int(foliage.r) + 15 and foliage.g >= foliage.b
}

test "roofs have the colors of their households' tastes" {
  set_time_limit(120s)
  (tab, town) = (open_town(), opening.town())
  homes = town.households.filter(home => plan.remoteness(home.house.at) < 0.75)
  for home in homes.filter(home => home.taste == :romance)[..3] {
    expect is_red(color_on_map(tab, home.house.at))
  }

  for home in homes.filter(home => home.taste == :nature)[..3] {
    expect is_green(color_on_map(tab, home.house.at))
  }
}
