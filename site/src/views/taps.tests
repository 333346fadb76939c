// A tap on the map acts once, on what was seen there.
import random
import test_tabs { css }
import ../helpers {
  Hand, Screen, followed, heading, map, move_map, on_name, open_page, phone, tap_map,
}

with test_tabs

test "a finger's tap follows its own copy, and the next tap presses the row that opened under it" {
  set_time_limit(300s)
  tab = open_page(phone, :paused)
  move_map(tab, :finger, (100.0, 200.0), (100.0, 352.0))
  tap_map(tab, :finger, (210.0, 560.0))
  expect heading(tab) == ["Walking to Zanzibar"]
  expect followed(tab) == ["6 On the shelf at Old Market"]

  second_row = css(".copies li:nth-child(2) button")
  row = tab.bounding_box(second_row)
  tab.finger_down(second_row, 210.0 - row.x, 560.0 - row.y)
  tab.finger_up()
  expect followed(tab) == ["2 On the shelf at Central"]
}

test "a card stays open though its Close comes under the finger that opened it" {
  set_time_limit(300s)
  tab = open_page(phone, :paused)
  move_map(tab, :finger, (100.0, 200.0), (170.0, 370.0))
  tap_map(tab, :finger, (354.0, 413.0))
  expect heading(tab) == ["Central"]
}

test "Send away first isn't pressed by the finger that opened its card" {
  set_time_limit(300s)
  tab = open_page(Screen { ..phone, height: 844 }, :paused)
  move_map(tab, :finger, (100.0, 200.0), (190.0, 320.0))
  tap_map(tab, :finger, (287.0, 665.0))
  expect heading(tab) == ["Old Market"]
  expect not tab.is_focused("Send away first") and tab.count(css("select:open")) == 0
}

// What the page shows after each of some taps on a name or a fan, where a card or the tools may
// then open, whether the map has the keys, and whether its cross shows.
fn outcomes(hand: Hand, tool: Str, width: Int, height: Int) -> List<(Text, Bool, Bool)> {
  tab = open_page(Screen { width, height, has_touch: true }, :paused)
  var rng = random.new(width + height), seen = List<(Text, Bool, Bool)>()
  for _ in 0..if tool == "Look" { 16 } else { 4 } {
    (x, y) = (F64(rng.between(30, width - 30)), F64(rng.between(height / 2, height - 200)))
    (across, down) = if rng.chance(0.5) { (0, 0) } else { (rng.between(-25, 25), 60) }

    // This brings Old Market's name to that point, or its fan.
    name = on_name(tab, "Old Market")
    to = (x + F64(across), (300.0 + y + F64(down) - name.1).round())
    move_map(tab, :mouse, (name.0, 300.0), to)
    tab.click(tool)
    tap_map(tab, hand, (x, y))
    shows_cross = tab.count(css("canvas:focus-visible")) > 0
    seen.push((tab.screen(), tab.is_focused(map), shows_cross))
    if tab.is_visible("Close") { tab.click("Close") } else { tab.click("Look") }
  }

  tab.close()
  seen
}

test "wherever it lands, and with any tool, a finger's tap does just what a click does" {
  set_time_limit(600s)
  (tool, width, height) = each(
    ("Look", 390, 760),
    ("Look", 600, 760),
    ("Draw rounds", 390, 760),
    ("Paint tastes", 390, 760),
  )

  by_mouse = outcomes(:mouse, tool, width, height)
  for (shown, has_keys, shows_cross) in by_mouse {
    expect shown.contains("[Close]") == (tool == "Look") and has_keys and not shows_cross
  }

  for k, outcome in outcomes(:finger, tool, width, height) { expect outcome == by_mouse[k] }
}
