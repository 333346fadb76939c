// The controls and the cards fit the window, and keep clear of each other.
import shading { vec2 }
import test_tabs { BrowserTab, css }
import ../helpers { Screen, desktop, open_page, phone, stroke }

with test_tabs

test "on a phone, everything stays inside the window" {
  set_time_limit(300s)
  tab = open_page(Screen { ..phone, has_touch: false }, :without_gpu)
  tab.press_in("Central", "enter")
  for part in [".masthead h1", ".clock", ".toolbox", ".inspector", "[role=tablist]"] {
    box = tab.bounding_box(css(part))
    expect box.x >= 0.0 and box.x + box.width <= 390.0 and box.y + box.height <= 760.0
  }

  expect not tab.overflows_horizontally(css("[role=tablist]"))
}

// This measures each button, since the box around them has no size of its own.
fn is_clear_of_zoom(tab: BrowserTab, target: Str) -> Bool {
  (buttons, box) = (tab.bounding_boxes(css(".zoom button")), tab.bounding_box(target))
  expect buttons.size == 3 and buttons.all(button => button.width > 0.0 and button.height > 0.0)
  not buttons.any(button => button.overlaps(box))
}

test "in a narrow window, the eraser for commutes is in sight, and a card's request is uncovered" {
  set_time_limit(300s)
  tab = open_page(Screen { width: 700, height: 598 }, :without_gpu)
  stroke(tab, [vec2(240, 250)])
  expect is_clear_of_zoom(tab, "Pickup branch")
  tab.click("Paint commutes")
  eraser = tab.bounding_box("Rub out")
  expect eraser.x + eraser.width <= 700.0
}

test "at any width, every choice is in sight, and nothing lies over the tools or a card" {
  set_time_limit(300s)
  tab = open_page(desktop, :without_gpu)

  // These are the narrowest widths for each of the style sheet's layouts, one in between, and two
  // phones on their sides.
  for (width, height) in [
    (561, 598), (667, 375), (700, 598), (821, 598), (844, 390), (901, 598), (1081, 598),
    (1201, 598),
  ] {
    tab.resize(width, height)
    for tool in ["Paint commutes", "Paint tastes", "Draw rounds", "Look"] {
      tab.press_in(tool, "enter")
      expect not tab.overflows_horizontally(css(".choices"))
      expect is_clear_of_zoom(tab, css(".toolbox"))
    }

    for name in ["Highgate", "Larkfield"] {
      tab.press_in(name, "enter")
      expect [".inspector", ".toolbox"].all(part => is_clear_of_zoom(tab, css(part)))
      expect not tab.bounding_box(css(".toolbox")).overlaps(tab.bounding_box(css(".inspector")))
    }
  }
}
