import test_tabs
import ../helpers { brightness, drag, in_window, laptop, map, on_name, open_page, skip_ahead }

with test_tabs

test "each name is under its fan, and both move when the map is dragged" {
  set_time_limit(300s)
  tab = open_page(laptop, :playing)
  for branch in Branch.all {
    ((x, y), (lantern_x, lantern_y)) =
      (on_name(tab, branch.label), in_window(circus(branch).center))
    expect (x - lantern_x).abs() < 1.0 and 15.0 < y - lantern_y < 35.0
  }

  tab.set_gpu_drawing(false)
  drag(tab, :mouse, [(300.0, 300.0), (400.0, 320.0)])
  skip_ahead(tab, 100ms)
  expect (on_name(tab, "Highgate").0 - 195.0).abs() < 1.0
  expect brightness(tab.color_at(map, 195.0, 184.0)) > 600
}

test "zooming in spreads the map out, and Show all brings it back" {
  set_time_limit(300s)
  tab = open_page(laptop, :without_gpu)
  tab.click("Zoom in")
  expect (on_name(tab, "Central").0 - 595.0).abs() < 1.0
  tab.click("Show all")
  expect (on_name(tab, "Central").0 - 507.5).abs() < 1.0
}

test "the city can't be pushed out of the window" {
  set_time_limit(300s)
  tab = open_page(laptop, :without_gpu)
  for _ in 0..30 { tab.press("right") }
  expect 250.0 < on_name(tab, "Larkfield").0 < 420.0
}
