// What the page tests share.
import shading { Vec2 }
import test_tabs { BrowserTab, TestColor, css, open_blank_tab, wait }
import ./rules/catalog { Subject }
import ./rules/network { Branch }

pub const map = css("canvas")

// ## Opening the page, and its clock

pub data Screen { width: Int, height: Int, has_touch: Bool = false }

// On these two, the map is drawn at half scale, with (900, 570) in the middle of the window.
pub const laptop = Screen { width: 840, height: 598 }
pub const tablet = Screen { ..laptop, has_touch: true }

pub const desktop = Screen { width: 1280, height: 800 }
pub const phone = Screen { width: 390, height: 760, has_touch: true }

// `without_gpu` is the quickest, and its clock never moves. `paused` is before the clock has moved,
// just as a frame is due, and draws nothing until it's asked to. `playing` has run for about one
// tick, and has been drawn.
pub type Start = without_gpu | paused | playing

pub fn open_page(screen: Screen, start: Start) -> BrowserTab {
  tab = open_blank_tab()
  tab.resize(screen.width, screen.height)
  if screen.has_touch { tab.add_touch_screen() }
  if start != :without_gpu {
    tab.add_gpu()
    tab.set_frame_rate(20)
  }

  tab.visit("/")
  match start {
    :without_gpu => {}
    :paused => {
      tab.click("Pause")
      tab.set_gpu_drawing(false)
      wait(150ms)
    }
    :playing => skip_ahead(tab, 120ms)
  }

  tab
}

// At Play, 100 ms is a tick.
pub fn play(tab: BrowserTab, ticks: Int) {
  tab.click("Play")
  wait(100ms * ticks)
  tab.click("Pause")
}

// This is 480 ticks.
pub fn play_two_days(tab: BrowserTab) {
  tab.click("Sixteen times as fast")
  wait(3s)
  tab.click("Pause")
}

// Lets time pass without drawing, which is slow on a GPU that's made of software.
pub fn skip_ahead(tab: BrowserTab, time: Duration) {
  tab.set_gpu_drawing(false)
  wait(time - 50ms)
  tab.set_gpu_drawing(true)
  wait(50ms)
}

// ## Pressing

// `Int(hand)` is the number that the browser knows a finger by.
pub type Hand = mouse | finger | second_finger

// A point of the window, in pixels from its top left.
pub type Point = (F64, F64)

// Where a place on the map is on a `laptop` or a `tablet`, before the map has been moved.
pub fn in_window(at: Vec2) -> Point { (F64(at.x) / 2.0 - 30.0, F64(at.y) / 2.0 + 14.0) }

// The point that's this share of the way along a branch's name.
pub fn on_name(tab: BrowserTab, name: Str, share: F64 = 0.5) -> Point {
  box = tab.bounding_box(css(".nameplate b", text: name))
  (box.x + box.width * share, box.y + box.height / 2.0)
}

pub fn put_down(tab: BrowserTab, hand: Hand, point: Point) {
  if hand == :mouse {
    tab.point_at(map, point.0, point.1)
    tab.pointer_down()
  } else {
    tab.finger_down(map, point.0, point.1, finger: Int(hand))
  }
}

pub fn slide(tab: BrowserTab, hand: Hand, to: Point) {
  if hand == :mouse {
    tab.point_at(map, to.0, to.1)
  } else {
    tab.finger_move(map, to.0, to.1, finger: Int(hand))
  }
}

pub fn lift(tab: BrowserTab, hand: Hand) {
  if hand == :mouse { tab.pointer_up() } else { tab.finger_up(finger: Int(hand)) }
}

pub fn drag(tab: BrowserTab, hand: Hand, points: [Point]) {
  put_down(tab, hand, points[0])
  for point in points[1..] { slide(tab, hand, point) }
  lift(tab, hand)
}

pub fn tap_map(tab: BrowserTab, hand: Hand, point: Point) { drag(tab, hand, [point]) }

// This starts with a jog, so that a short drag isn't taken for a tap.
pub fn move_map(tab: BrowserTab, hand: Hand, from: Point, to: Point) {
  drag(tab, hand, [from, (from.0 + 15.0, from.1), to])
}

// Drags the mouse through these places on the map, or clicks if there's just one. The page draws
// nothing until it's next asked to.
pub fn stroke(tab: BrowserTab, places: [Vec2]) {
  tab.set_gpu_drawing(false)
  drag(tab, :mouse, places.map(in_window))
}

pub fn tab_to(tab: BrowserTab, target: Str) {
  for _ in 0..60 {
    tab.press("tab")
    if tab.is_focused(target) { return }
  }

  panic("Tab never reaches it")
}

// Gives Dumas a round from Central to this branch, and the branch a goal. Its card is left open.
pub fn supply_from_central(tab: BrowserTab, branch: Branch, subject: Subject, goal: Int) {
  tab.click("Draw rounds")
  for stop in [Branch.central, branch] { tab.press_in(stop.label, "enter") }
  tab.click("Look")
  tab.press_in(branch.label, "enter")
  tab.type("{subject.label} goal", "{goal}")
  tab.press("enter")
}

// ## Reading the page

// The title of the card that's open, if one is.
pub fn heading(tab: BrowserTab) -> List<Text> { tab.texts(css(".inspector h2")) }

// The row of the copy that a book's card follows.
pub fn followed(tab: BrowserTab) -> List<Text> { tab.texts(css(".copies [aria-pressed=true]")) }

// The names on the map that are on the chosen van's round, each with its number.
pub fn stops(tab: BrowserTab) -> List<Text> { tab.texts(css(".nameplate", showing: "stop")) }

// The chosen tool, what's chosen under it, and the card that's open.
pub fn chosen(tab: BrowserTab) -> List<Text> {
  tab.texts(css(".inspector h2, [aria-selected=true], .choice[aria-pressed=true]"))
}

// Whether the whole of something in a panel can be seen without scrolling.
pub fn is_in_sight(tab: BrowserTab, part: Str, panel: Str = css(".inspector")) -> Bool {
  (inner, outer) = (tab.bounding_box(part), tab.bounding_box(panel))
  0.0 <= outer.y < inner.y < inner.y + inner.height < outer.y + outer.height
    and outer.y + outer.height <= tab.bounding_box(map).height
    and not tab.overflows_horizontally(part)
    and not tab.overflows_horizontally(panel)
}

pub fn color_on_map(tab: BrowserTab, at: Vec2) -> TestColor {
  (x, y) = in_window(at)
  tab.color_at(map, x, y)
}

pub fn brightness(color: TestColor) -> Int { Int(color.r) + color.g + color.b }

pub fn is_red(color: TestColor) -> Bool { color.r > Int(color.g) + 15 and color.r > Int(color.b) }
pub fn is_green(color: TestColor) -> Bool { color.g > Int(color.r) + 8 and color.g > Int(color.b) }

pub fn is_blue(color: TestColor) -> Bool {
  color.b > Int(color.g) + 15 and color.g > Int(color.r) + 15
}
