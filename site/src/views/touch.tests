// The map under fingers. The nameplates show where it is, so none of this needs a GPU.
import shading { Vec2, vec2 }
import test_tabs { BrowserTab, css }
import ../city/plan { circus }
import ../helpers {
  Screen, heading, in_window, lift, map, open_page, put_down, slide, stops, tablet, tap_map,
}
import ../rules/network { Branch }

with test_tabs

// Whether the map has been scaled about a place, and then moved by `shift`.
fn has_moved(tab: BrowserTab, shift: Vec2, scale: F32 = 1, about: Vec2 = vec2(0, 0)) -> Bool {
  [Branch.highgate, :foundry].all(branch => {
    name = circus(branch).center + vec2(0, circus(branch).radius * 0.39)
    (x, y) = in_window(about + (name - about) * scale + shift)
    box = tab.bounding_box(css(".nameplate b", text: branch.label))
    (box.x + box.width / 2.0 - x).abs() < 1.0 and box.y < y < box.y + box.height
  })
}

// How many times larger the map is than at first.
fn scale_of(tab: BrowserTab) -> F32 {
  (left, right) = (tab.bounding_box("Highgate"), tab.bounding_box("Larkfield"))
  at_first = in_window(circus(:larkfield).center).0 - in_window(circus(:highgate).center).0
  F32((right.x + right.width / 2.0 - left.x - left.width / 2.0) / at_first)
}

fn is_unmoved(tab: BrowserTab) -> Bool { has_moved(tab, vec2(0, 0)) }

// This is clear of the notice that there is no GPU.
const pivot = vec2(800, 250)

test "a finger drags the map, and a tap opens a card" {
  set_time_limit(300s)
  tab = open_page(tablet, :without_gpu)
  expect is_unmoved(tab)

  // This ends on the branch that it began on, and still isn't a tap.
  wharf = circus(:wharf).center
  put_down(tab, :finger, in_window(wharf))
  slide(tab, :finger, in_window(wharf + vec2(200, -120)))
  lift(tab, :finger)
  expect has_moved(tab, vec2(200, -120)) and tab.count(css(".inspector")) == 0

  tap_map(tab, :finger, in_window(wharf + vec2(200, -120)))
  expect heading(tab) == ["The Wharf"]
}

test "a pinch zooms in and out, and keeps what's under each finger there" {
  set_time_limit(300s)
  tab = open_page(tablet, :without_gpu)
  put_down(tab, :finger, in_window(pivot))
  put_down(tab, :second_finger, in_window(pivot + vec2(200, 0)))
  slide(tab, :second_finger, in_window(pivot + vec2(400, 0)))
  expect has_moved(tab, vec2(0, 0), scale: 2, about: pivot)

  slide(tab, :second_finger, in_window(pivot + vec2(300, 0)))
  lift(tab, :second_finger)
  lift(tab, :finger)
  expect has_moved(tab, vec2(0, 0), scale: 1.5, about: pivot)
  expect tab.count(css(".inspector")) == 0

  tab.tap("Show all")
  expect is_unmoved(tab)
}

test "a pinch can't shrink the city to a speck" {
  set_time_limit(300s)
  tab = open_page(tablet, :without_gpu)
  put_down(tab, :finger, in_window(pivot))
  put_down(tab, :second_finger, in_window(pivot + vec2(600, 0)))
  slide(tab, :second_finger, in_window(pivot + vec2(60, 0)))
  expect (scale_of(tab) - 0.8).abs() < 0.002
}

test "one finger draws a round and leaves the map still, and a tap adds a stop" {
  set_time_limit(300s)
  tab = open_page(tablet, :without_gpu)
  tab.tap("Draw rounds")
  put_down(tab, :finger, in_window(circus(:foundry).center))
  slide(tab, :finger, in_window(circus(:old_market).center))
  lift(tab, :finger)
  tap_map(tab, :finger, in_window(circus(:highgate).center))
  expect stops(tab) == ["Highgate stop 3", "Old Market stop 2", "Foundry stop 1"]
  expect is_unmoved(tab)
}

test "with a tool in hand, two fingers move the map, and so does the one that's left" {
  set_time_limit(300s)
  tab = open_page(tablet, :without_gpu)
  tab.tap("Draw rounds")
  (start, step) = (circus(:old_market).center, vec2(-160, 0))
  put_down(tab, :finger, in_window(start))
  put_down(tab, :second_finger, in_window(circus(:foundry).center))
  slide(tab, :finger, in_window(start + step))
  slide(tab, :second_finger, in_window(circus(:foundry).center + step))
  lift(tab, :second_finger)
  expect has_moved(tab, step)

  slide(tab, :finger, in_window(start + step * 3))
  lift(tab, :finger)
  expect has_moved(tab, step * 3) and stops(tab) == []

  // The tool works again once both are lifted.
  tap_map(tab, :finger, in_window(start + step * 3))
  expect stops(tab) == ["Old Market stop 1"]
}

test "a touch that's interrupted is over, and the next stroke starts a new round" {
  set_time_limit(300s)
  tab = open_page(tablet, :without_gpu)
  tab.tap("Draw rounds")
  put_down(tab, :finger, in_window(circus(:foundry).center))
  slide(tab, :finger, in_window(circus(:old_market).center))
  tab.cancel_touch()

  put_down(tab, :second_finger, in_window(circus(:highgate).center))
  slide(tab, :second_finger, in_window(circus(:observatory).center))
  lift(tab, :second_finger)
  expect stops(tab) == ["Highgate stop 1", "Observatory stop 2"] and is_unmoved(tab)
}

test "the wheel zooms about the pointer" {
  set_time_limit(300s)
  tab = open_page(tablet, :without_gpu)
  tab.scroll_by(map, 0.0, -100.0)
  scale = scale_of(tab)
  expect scale > 1.05 and has_moved(tab, vec2(0, 0), scale: scale, about: vec2(900, 570))
}

// The branches whose names are wholly inside a window of this width.
fn names_within(tab: BrowserTab, width: Int) -> List<Branch> {
  Branch.all.filter(branch => {
    box = tab.bounding_box(css(".nameplate b", text: branch.label))
    box.x >= 0.0 and box.x + box.width <= F64(width)
  })
}

test "a phone opens on three branches, and Show all brings in all seven" {
  set_time_limit(300s)
  (width, height) = each((390, 760), (320, 568), (768, 1024))
  tab = open_page(Screen { width, height, has_touch: true }, :without_gpu)
  expect names_within(tab, width) == [:observatory, :central, :old_market]

  // The button stays clear of everything else, with a card on either side.
  for name in ["Observatory", "Central"] {
    tab.press_in(name, "enter")
    button = tab.bounding_box("Show all")
    expect button.x >= 0.0 and button.x + button.width <= F64(width)
    expect not tab.bounding_boxes(css(".clock, .help, .toolbox, .inspector"))
      .any(box => box.overlaps(button))
  }

  tab.tap("Show all")
  expect names_within(tab, width) == Branch.all and tab.is_disabled("Show all")
}
