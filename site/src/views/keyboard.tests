// The map for somebody who has no mouse. None of this needs a GPU.
import test_tabs { BrowserTab, css, open_tab }

with test_tabs

// The map is at half scale, and (900, 570) is in the middle of the window.
fn open_window() -> BrowserTab {
  tab = open_tab("/")
  tab.resize(840, 598)
  tab
}

fn tab_to_map(tab: BrowserTab) {
  for _ in 0..60 {
    tab.press("tab")
    if tab.is_focused(css("canvas")) { return }
  }

  panic("Tab never reaches the map")
}

test "after a control has been used, the keys can still move the map, and request a book on it" {
  set_time_limit(300s)
  tab = open_window()
  tab.press_in("Pause", "enter")
  tab_to_map(tab)
  before = tab.bounding_box("Central").x
  tab.press("right")
  expect (before - tab.bounding_box("Central").x - 84.0).abs() < 1.0

  // This brings the middle of the window to the top of Central's fan.
  for _ in 0..3 { tab.press("up") }
  tab.press("enter")
  expect tab.count(css(".copies li")) == 6
  waiting = tab.count(css(".line li"))
  tab.press_in("Request it at", "enter")
  expect tab.count(css(".line li")) == waiting + 1
}
