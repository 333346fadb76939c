// The keys, and the map for somebody who has no mouse.
import shading { vec2 }
import test_tabs { BrowserTab, css }
import ../helpers { chosen, desktop, laptop, map, open_page, stroke, tab_to }
import ../rules/network { Branch }

with test_tabs

test "the keys pick up a tool, put it down, and pause" {
  tab = open_page(desktop, :without_gpu)
  tab.press("2")
  expect tab.is_visible("Park Dumas")
  tab.press("escape")
  expect not tab.is_visible("Park Dumas")
  tab.press("p")
  expect tab.attribute("Pause", "aria-pressed") == "true"
}

test "a subject takes a card's place, and Escape puts down the tool before the subject" {
  tab = open_page(desktop, :without_gpu)
  tab.press_in("Central", "enter")
  expect chosen(tab) == ["Look", "Central"]
  tab.click("Science")
  expect chosen(tab) == ["Look", "Science"]
  tab.click("Science")
  expect chosen(tab) == ["Look"]

  tab.click("Poetry")
  tab.press("4")
  expect chosen(tab) == ["Paint commutes", "To Central"]
  tab.press("escape")
  expect chosen(tab) == ["Look", "Poetry"]
  tab.press("escape")
  expect chosen(tab) == ["Look"]
}

test "P pauses a hurried clock and then plays it, and ? opens About until Escape" {
  tab = open_page(desktop, :without_gpu)
  tab.click("Sixteen times as fast")
  for pace in ["Pause", "Play"] {
    tab.press("p")
    expect tab.attribute(pace, "aria-pressed") == "true"
  }

  tab.press("?")
  expect tab.is_visible("Back to the city")
  tab.press("escape")
  expect not tab.is_visible("Back to the city")
}

test "after a control has been used, the keys can still move the map, and request a book on it" {
  set_time_limit(300s)
  tab = open_page(laptop, :without_gpu)
  tab.press_in("Pause", "enter")
  tab_to(tab, map)
  before = tab.bounding_box("Central").x
  tab.press("right")
  expect (before - tab.bounding_box("Central").x - 84.0).abs() < 1.0

  // This brings the middle of the window to the top of Central's fan.
  for _ in 0..3 { tab.press("up") }
  tab.press("enter")
  expect tab.count(css(".copies li")) == 6
  waiting = tab.count(css(".line li"))
  tab.press_in("Request it at", "enter")
  expect tab.count(css(".line li")) == waiting + 1
}

// What a tap has done: the card that's open, the rounds, and the tastes around a branch.
fn outcome(tab: BrowserTab, branch: Branch) -> List<Text> {
  shown = tab.texts(css(".inspector h2, .copies [aria-pressed=true], .nameplate"))
  tab.click("Look")
  tab.press_in(branch.label, "enter")
  shown + tab.texts(css(".inspector h3, .likeness"))
}

test "with any tool, Enter on the map does what a tap in the middle of the window does" {
  set_time_limit(300s)

  // These are a spine, a garden's path, a garden, and streets that are far from any garden.
  (tool, keys, at, branch) = each(
    ("Look", "right up up up shift+right shift+right", vec2(1084, 211.2), Branch.central),
    (
      "Look",
      "right up up shift+down shift+down shift+down shift+down",
      vec2(1068, 362.8),
      Branch.central,
    ),
    ("Draw rounds", "down shift+left", vec2(892, 689.6), Branch.old_market),
    ("Paint tastes", "left left left left shift+up", vec2(228, 562), Branch.wharf),
  )

  tabs = List.filled_by(3, _ => open_page(laptop, :without_gpu))
  (typed, tapped, untouched) = (tabs[0], tabs[1], tabs[2])
  for tab in tabs { tab.click(tool) }

  tab_to(typed, map)
  for key in keys.split(' ') { typed.press(key) }
  typed.press("enter")
  stroke(tapped, [at])
  by_tapping = outcome(tapped, branch)
  expect outcome(typed, branch) == by_tapping and by_tapping != outcome(untouched, branch)
}
