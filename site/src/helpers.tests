// What the page tests share.
import shading { Vec2 }
import test_tabs { BrowserTab, TestColor, css, open_blank_tab, wait }
import ./rules/catalog { Subject }
import ./rules/network { Branch }

pub data Screen { width: Int, height: Int, has_touch: Bool = false }

// On these two, the map is drawn at half scale, with (900, 570) in the middle of the window.
pub const laptop = Screen { width: 840, height: 598 }
pub const tablet = Screen { ..laptop, has_touch: true }

pub const desktop = Screen { width: 1280, height: 800 }
pub const phone = Screen { width: 390, height: 760, has_touch: true }

// `without_gpu` is the quickest, and its clock never moves. `paused` is before the clock has moved,
// just as a frame is due, and draws nothing until it's asked to. `playing` has run for about one
// tick, and has been drawn.
pub type Start = without_gpu | paused | playing

pub fn open_page(screen: Screen, start: Start) -> BrowserTab {
  tab = open_blank_tab()
  tab.resize(screen.width, screen.height)
  if screen.has_touch { tab.add_touch_screen() }
  if start != :without_gpu {
    tab.add_gpu()
    tab.set_frame_rate(20)
  }

  tab.visit("/")
  match start {
    :without_gpu => {}
    :paused => {
      tab.click("Pause")
      tab.set_gpu_drawing(false)
      wait(150ms)
    }
    :playing => skip_ahead(tab, 120ms)
  }

  tab
}

// At Play, 100 ms is a tick.
pub fn play(tab: BrowserTab, ticks: Int) {
  tab.click("Play")
  wait(100ms * ticks)
  tab.click("Pause")
}

pub fn in_window(at: Vec2) -> (F64, F64) { (F64(at.x) / 2.0 - 30.0, F64(at.y) / 2.0 + 14.0) }

pub fn color_on_map(tab: BrowserTab, at: Vec2) -> TestColor {
  (x, y) = in_window(at)
  tab.color_at(css("canvas"), x, y)
}

pub fn brightness(color: TestColor) -> Int { Int(color.r) + color.g + color.b }

pub fn is_red(color: TestColor) -> Bool { color.r > Int(color.g) + 15 and color.r > Int(color.b) }
pub fn is_green(color: TestColor) -> Bool { color.g > Int(color.r) + 8 and color.g > Int(color.b) }

pub fn is_blue(color: TestColor) -> Bool {
  color.b > Int(color.g) + 15 and color.g > Int(color.r) + 15
}

// Lets time pass without drawing, which is slow on a GPU that's made of software.
pub fn skip_ahead(tab: BrowserTab, time: Duration) {
  tab.set_gpu_drawing(false)
  wait(time - 50ms)
  tab.set_gpu_drawing(true)
  wait(50ms)
}

// Drags the pointer through these places on the map, or taps if there's just one.
pub fn stroke(tab: BrowserTab, places: [Vec2]) {
  tab.set_gpu_drawing(false)
  for k, at in places {
    (x, y) = in_window(at)
    tab.point_at(css("canvas"), x, y)
    if k == 0 { tab.pointer_down() }
  }

  tab.pointer_up()
}

pub type Hand = mouse | finger

// Taps or clicks the map at a point of the window.
pub fn tap_map(tab: BrowserTab, hand: Hand, point: (F64, F64)) {
  match hand {
    :mouse => {
      tab.point_at(css("canvas"), point.0, point.1)
      tab.pointer_down()
      tab.pointer_up()
    }
    :finger => {
      tab.finger_down(css("canvas"), point.0, point.1)
      tab.finger_up()
    }
  }
}

pub fn middle_of_name(tab: BrowserTab, name: Str) -> (F64, F64) {
  box = tab.bounding_box(css(".nameplate b", text: name))
  (box.x + box.width / 2.0, box.y + box.height / 2.0)
}

// Gives Dumas a round from Central to this branch, and the branch a goal. Its card is left open.
pub fn supply_from_central(tab: BrowserTab, branch: Branch, subject: Subject, goal: Int) {
  tab.click("Draw rounds")
  for stop in [Branch.central, branch] { tab.press_in(stop.label, "enter") }
  tab.click("Look")
  tab.press_in(branch.label, "enter")
  tab.type("{subject.label} goal", "{goal}")
  tab.press("enter")
}
