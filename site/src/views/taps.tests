// A tap on the map acts once, on what was seen there.
import test_tabs { BrowserTab, css }
import ../helpers { open_phone, tap_map }

with test_tabs

fn drag_map(tab: BrowserTab, across: F64, down: F64) {
  tab.finger_down(css("canvas"), 100.0, 200.0)
  tab.finger_move(css("canvas"), 100.0 + across, 200.0 + down)
  tab.finger_up()
}

fn heading(tab: BrowserTab) -> List<Text> { tab.texts(css(".inspector h2")) }

fn followed(tab: BrowserTab) -> List<Text> { tab.texts(css(".copies [aria-pressed=true]")) }

test "a finger's tap follows its own copy, and the next tap presses the row that opened under it" {
  set_time_limit(300s)
  tab = open_phone()
  drag_map(tab, 0.0, 152.0)
  tap_map(tab, :finger, (210.0, 560.0))
  expect heading(tab) == ["Walking to Zanzibar"]
  expect followed(tab) == ["6 On the shelf at Old Market"]

  second_row = css(".copies li:nth-child(2) button")
  row = tab.bounding_box(second_row)
  tab.finger_down(second_row, 210.0 - row.x, 560.0 - row.y)
  tab.finger_up()
  expect followed(tab) == ["2 On the shelf at Central"]
}

test "a card stays open though its Close comes under the finger that opened it" {
  set_time_limit(300s)
  tab = open_phone()
  drag_map(tab, 70.0, 170.0)
  tap_map(tab, :finger, (354.0, 413.0))
  expect heading(tab) == ["Central"]
}

test "Send away first isn't pressed by the finger that opened its card" {
  set_time_limit(300s)
  tab = open_phone(height: 844)
  drag_map(tab, 90.0, 120.0)
  tap_map(tab, :finger, (287.0, 665.0))
  expect heading(tab) == ["Old Market"]
  expect not tab.is_focused("Send away first") and tab.count(css("select:open")) == 0
}
