// What a mouse or a finger does on the map: moving it, tapping it, and drawing on it.
import random { Rng }
import shading { Vec2, vec2 }
import test_tabs { BrowserTab, css, wait }
import ../city/plan { circus }
import ../helpers {
  Hand, Screen, brightness, drag, followed, heading, in_window, laptop, lift, map, move_map,
  on_name, open_page, phone, play_two_days, put_down, skip_ahead, slide, stops, tablet, tap_map,
}
import ../rules/network { Branch }

with test_tabs

// ## Moving and zooming

test "each name is under its fan, and both move when the map is dragged" {
  set_time_limit(300s)
  tab = open_page(laptop, :playing)
  for branch in Branch.all {
    ((x, y), (lantern_x, lantern_y)) =
      (on_name(tab, branch.label), in_window(circus(branch).center))
    expect (x - lantern_x).abs() < 1.0 and 15.0 < y - lantern_y < 35.0
  }

  tab.set_gpu_drawing(false)
  drag(tab, :mouse, [(300.0, 300.0), (400.0, 320.0)])
  skip_ahead(tab, 100ms)
  expect (on_name(tab, "Highgate").0 - 195.0).abs() < 1.0
  expect brightness(tab.color_at(map, 195.0, 184.0)) > 600
}

test "zooming in spreads the map out, and Show all brings it back" {
  set_time_limit(300s)
  tab = open_page(laptop, :without_gpu)
  tab.click("Zoom in")
  expect (on_name(tab, "Central").0 - 595.0).abs() < 1.0
  tab.click("Show all")
  expect (on_name(tab, "Central").0 - 507.5).abs() < 1.0
}

test "the city can't be pushed out of the window" {
  set_time_limit(300s)
  tab = open_page(laptop, :without_gpu)
  for _ in 0..30 { tab.press("right") }
  expect 250.0 < on_name(tab, "Larkfield").0 < 420.0
}

// Whether the names show that the map has been scaled about a place, and then moved by `shift`.
fn has_moved(tab: BrowserTab, shift: Vec2, scale: F32 = 1, about: Vec2 = vec2(0, 0)) -> Bool {
  [Branch.highgate, :foundry].all(branch => {
    name = circus(branch).center + vec2(0, circus(branch).radius * 0.39)
    (x, y) = in_window(about + (name - about) * scale + shift)
    box = tab.bounding_box(css(".nameplate b", text: branch.label))
    (box.x + box.width / 2.0 - x).abs() < 1.0 and box.y < y < box.y + box.height
  })
}

// How many times larger the map is than at first.
fn scale_of(tab: BrowserTab) -> F32 {
  (left, right) = (tab.bounding_box("Highgate"), tab.bounding_box("Larkfield"))
  at_first = in_window(circus(:larkfield).center).0 - in_window(circus(:highgate).center).0
  F32((right.x + right.width / 2.0 - left.x - left.width / 2.0) / at_first)
}

fn is_unmoved(tab: BrowserTab) -> Bool { has_moved(tab, vec2(0, 0)) }

// This is clear of the notice that there is no GPU.
const pivot = vec2(800, 250)

test "a finger drags the map, and a tap opens a card" {
  set_time_limit(300s)
  tab = open_page(tablet, :without_gpu)
  expect is_unmoved(tab)

  // This ends on the branch that it began on, and still isn't a tap.
  wharf = circus(:wharf).center
  put_down(tab, :finger, in_window(wharf))
  slide(tab, :finger, in_window(wharf + vec2(200, -120)))
  lift(tab, :finger)
  expect has_moved(tab, vec2(200, -120)) and tab.count(css(".inspector")) == 0

  tap_map(tab, :finger, in_window(wharf + vec2(200, -120)))
  expect heading(tab) == ["The Wharf"]
}

test "a pinch zooms in and out, and keeps what's under each finger there" {
  set_time_limit(300s)
  tab = open_page(tablet, :without_gpu)
  put_down(tab, :finger, in_window(pivot))
  put_down(tab, :second_finger, in_window(pivot + vec2(200, 0)))
  slide(tab, :second_finger, in_window(pivot + vec2(400, 0)))
  expect has_moved(tab, vec2(0, 0), scale: 2, about: pivot)

  slide(tab, :second_finger, in_window(pivot + vec2(300, 0)))
  lift(tab, :second_finger)
  lift(tab, :finger)
  expect has_moved(tab, vec2(0, 0), scale: 1.5, about: pivot)
  expect tab.count(css(".inspector")) == 0

  tab.tap("Show all")
  expect is_unmoved(tab)
}

test "a pinch can't shrink the city to a speck" {
  set_time_limit(300s)
  tab = open_page(tablet, :without_gpu)
  put_down(tab, :finger, in_window(pivot))
  put_down(tab, :second_finger, in_window(pivot + vec2(600, 0)))
  slide(tab, :second_finger, in_window(pivot + vec2(60, 0)))
  expect (scale_of(tab) - 0.8).abs() < 0.002
}

test "the wheel zooms about the pointer" {
  set_time_limit(300s)
  tab = open_page(tablet, :without_gpu)
  tab.scroll_by(map, 0.0, -100.0)
  scale = scale_of(tab)
  expect scale > 1.05 and has_moved(tab, vec2(0, 0), scale: scale, about: vec2(900, 570))
}

// The branches whose names are wholly inside a window of this width.
fn names_within(tab: BrowserTab, width: Int) -> List<Branch> {
  Branch.all.filter(branch => {
    box = tab.bounding_box(css(".nameplate b", text: branch.label))
    box.x >= 0.0 and box.x + box.width <= F64(width)
  })
}

test "a phone opens on three branches, and Show all brings in all seven" {
  set_time_limit(300s)
  (width, height) = each((390, 760), (320, 568), (768, 1024))
  tab = open_page(Screen { width, height, has_touch: true }, :without_gpu)
  expect names_within(tab, width) == [:observatory, :central, :old_market]

  // The button stays clear of everything else, with a card on either side.
  for name in ["Observatory", "Central"] {
    tab.press_in(name, "enter")
    button = tab.bounding_box("Show all")
    expect button.x >= 0.0 and button.x + button.width <= F64(width)
    expect not tab.bounding_boxes(css(".clock, .help, .toolbox, .inspector"))
      .any(box => box.overlaps(button))
  }

  tab.tap("Show all")
  expect names_within(tab, width) == Branch.all and tab.is_disabled("Show all")
}

// ## A tap acts once, on what was seen there

test "a finger's tap follows its own copy, and the next tap presses the row that opened under it" {
  set_time_limit(300s)
  tab = open_page(phone, :paused)
  move_map(tab, :finger, (100.0, 200.0), (100.0, 352.0))
  tap_map(tab, :finger, (210.0, 560.0))
  expect heading(tab) == ["Walking to Zanzibar"]
  expect followed(tab) == ["6 On the shelf at Old Market"]

  second_row = css(".copies li:nth-child(2) button")
  row = tab.bounding_box(second_row)
  tab.finger_down(second_row, 210.0 - row.x, 560.0 - row.y)
  tab.finger_up()
  expect followed(tab) == ["2 On the shelf at Central"]
}

test "a card stays open though its Close comes under the finger that opened it" {
  set_time_limit(300s)
  tab = open_page(phone, :paused)
  move_map(tab, :finger, (100.0, 200.0), (170.0, 370.0))
  tap_map(tab, :finger, (354.0, 413.0))
  expect heading(tab) == ["Central"]
}

test "Send away first isn't pressed by the finger that opened its card" {
  set_time_limit(300s)
  tab = open_page(Screen { ..phone, height: 844 }, :paused)
  move_map(tab, :finger, (100.0, 200.0), (190.0, 320.0))
  tap_map(tab, :finger, (287.0, 665.0))
  expect heading(tab) == ["Old Market"]
  expect not tab.is_focused("Send away first") and tab.count(css("select:open")) == 0
}

// What the page shows after each of some taps on a name or a fan, where a card or the tools may
// then open, whether the map has the keys, and whether its cross shows.
fn outcomes(hand: Hand, tool: Str, width: Int, height: Int) -> List<(Text, Bool, Bool)> {
  tab = open_page(Screen { width, height, has_touch: true }, :paused)
  var rng = random.new(width + height), seen = List<(Text, Bool, Bool)>()
  for _ in 0..if tool == "Look" { 16 } else { 4 } {
    (x, y) = (F64(rng.between(30, width - 30)), F64(rng.between(height / 2, height - 200)))
    (across, down) = if rng.chance(0.5) { (0, 0) } else { (rng.between(-25, 25), 60) }

    // This brings Old Market's name to that point, or its fan.
    name = on_name(tab, "Old Market")
    to = (x + F64(across), (300.0 + y + F64(down) - name.1).round())
    move_map(tab, :mouse, (name.0, 300.0), to)
    tab.click(tool)
    tap_map(tab, hand, (x, y))
    shows_cross = tab.count(css("canvas:focus-visible")) > 0
    seen.push((tab.screen(), tab.is_focused(map), shows_cross))
    if tab.is_visible("Close") { tab.click("Close") } else { tab.click("Look") }
  }

  tab.close()
  seen
}

test "wherever it lands, and with any tool, a finger's tap does just what a click does" {
  set_time_limit(600s)
  (tool, width, height) = each(
    ("Look", 390, 760),
    ("Look", 600, 760),
    ("Draw rounds", 390, 760),
    ("Paint tastes", 390, 760),
  )

  by_mouse = outcomes(:mouse, tool, width, height)
  for (shown, has_keys, shows_cross) in by_mouse {
    expect shown.contains("[Close]") == (tool == "Look") and has_keys and not shows_cross
  }

  for k, outcome in outcomes(:finger, tool, width, height) { expect outcome == by_mouse[k] }
}

// ## A stroke counts in full, and a pinch never changes the town

// With Dumas in hand, this goes from Foundry's name to Old Market's, and doesn't lift.
fn start_round(hand: Hand) -> BrowserTab {
  tab = open_page(if hand == :mouse { laptop } else { tablet }, :paused)
  for control in ["Draw rounds", "Dumas"] { tab.click(control) }
  put_down(tab, hand, on_name(tab, "Foundry"))
  slide(tab, hand, on_name(tab, "Old Market"))
  tab
}

fn size_of_round(tab: BrowserTab) -> List<Text> { tab.texts(css("[aria-label=Dumas] small")) }

test "a mouse's stroke counts at once, while its button is still down" {
  set_time_limit(300s)
  tab = start_round(:mouse)
  expect stops(tab) == ["Old Market stop 2", "Foundry stop 1"] and size_of_round(tab) == ["2 stops"]
}

test "a finger's stroke that's being held back counts as soon as it's interrupted" {
  set_time_limit(300s)
  tab = start_round(:finger)
  wait(50ms)
  expect stops(tab) == [] and size_of_round(tab) == ["parked"]
  tab.cancel_touch()
  expect stops(tab) == ["Old Market stop 2", "Foundry stop 1"] and size_of_round(tab) == ["2 stops"]
}

test "one finger draws a round and leaves the map still, and a tap adds a stop" {
  set_time_limit(300s)
  tab = open_page(tablet, :without_gpu)
  tab.tap("Draw rounds")
  put_down(tab, :finger, in_window(circus(:foundry).center))
  slide(tab, :finger, in_window(circus(:old_market).center))
  lift(tab, :finger)
  tap_map(tab, :finger, in_window(circus(:highgate).center))
  expect stops(tab) == ["Highgate stop 3", "Old Market stop 2", "Foundry stop 1"]
  expect is_unmoved(tab)
}

test "with a tool in hand, two fingers move the map, and so does the one that's left" {
  set_time_limit(300s)
  tab = open_page(tablet, :without_gpu)
  tab.tap("Draw rounds")
  (start, step) = (circus(:old_market).center, vec2(-160, 0))
  put_down(tab, :finger, in_window(start))
  put_down(tab, :second_finger, in_window(circus(:foundry).center))
  slide(tab, :finger, in_window(start + step))
  slide(tab, :second_finger, in_window(circus(:foundry).center + step))
  lift(tab, :second_finger)
  expect has_moved(tab, step)

  slide(tab, :finger, in_window(start + step * 3))
  lift(tab, :finger)
  expect has_moved(tab, step * 3) and stops(tab) == []

  // The tool works again once both are lifted.
  tap_map(tab, :finger, in_window(start + step * 3))
  expect stops(tab) == ["Old Market stop 1"]
}

test "a touch that's interrupted is over, and the next stroke starts a new round" {
  set_time_limit(300s)
  tab = open_page(tablet, :without_gpu)
  tab.tap("Draw rounds")
  put_down(tab, :finger, in_window(circus(:foundry).center))
  slide(tab, :finger, in_window(circus(:old_market).center))
  tab.cancel_touch()

  put_down(tab, :second_finger, in_window(circus(:highgate).center))
  slide(tab, :second_finger, in_window(circus(:observatory).center))
  lift(tab, :second_finger)
  expect stops(tab) == ["Highgate stop 1", "Observatory stop 2"] and is_unmoved(tab)
}

fn start_stroke(tool: Str) -> BrowserTab {
  tab = open_page(phone, :paused)
  tab.click(tool)
  put_down(tab, :finger, (120.0, 400.0))
  slide(tab, :finger, (108.0, 400.0))
  tab
}

fn add_second_finger(tab: BrowserTab) {
  before = tab.bounding_box("Central").width
  put_down(tab, :second_finger, (260.0, 400.0))
  slide(tab, :second_finger, (320.0, 400.0))
  lift(tab, :second_finger)
  lift(tab, :finger)
  wait(1s)
  expect tab.bounding_box("Central").width > before * 1.1
}

// A target's text on each of these branches' cards.
fn on_cards(tab: BrowserTab, branches: [Branch], target: Str) -> List<Text> {
  tab.click("Look")
  texts = branches.flat_map(branch => {
    tab.press_in(branch.label, "enter")
    tab.texts(target)
  })

  tab.press("escape")
  texts
}

fn streets(tab: BrowserTab) -> List<Text> {
  on_cards(tab, [:old_market, :observatory], css("h3:nth-of-type(2) small"))
}

test "a pinch zooms and paints nothing, though its first finger slid" {
  set_time_limit(300s)
  tab = start_stroke("Paint tastes")
  wait(each(50ms, 250ms))
  add_second_finger(tab)
  expect streets(tab) == ["51% cookery", "45% science"]
}

test "what the first finger painted stays if the second is late" {
  set_time_limit(300s)
  tab = start_stroke("Paint tastes")
  wait(each(251ms, 1s))
  add_second_finger(tab)
  expect streets(tab) == ["46% cookery", "42% science"]
}

test "a quick stroke counts as soon as its finger lifts" {
  set_time_limit(300s)
  tab = start_stroke("Paint tastes")
  wait(50ms)
  lift(tab, :finger)
  expect streets(tab) == ["46% cookery", "42% science"]
}

test "a stroke shows while its finger is still down, once it's too late for a pinch" {
  set_time_limit(300s)
  tab = open_page(tablet, :paused)
  tab.click("Draw rounds")
  put_down(tab, :finger, in_window(circus(:foundry).center))
  slide(tab, :finger, in_window(circus(:old_market).center))
  wait(250ms)
  expect stops(tab) == []
  wait(60ms)
  expect stops(tab) == ["Old Market stop 2", "Foundry stop 1"]
}

// No card shows commutes, but two days later the books are elsewhere.
fn after_two_days(tab: BrowserTab) -> List<Text> {
  play_two_days(tab)
  on_cards(tab, Branch.all, css(".inspector"))
}

fn after_pinch(tool: Str, delay: Duration) -> List<Text> {
  tab = start_stroke(tool)
  wait(delay)
  add_second_finger(tab)
  cards = after_two_days(tab)
  tab.close()
  cards
}

test "a pinch changes no commute" {
  set_time_limit(300s)
  untouched = after_pinch("Look", 50ms)
  expect after_pinch("Paint commutes", 50ms) == untouched
  expect after_pinch("Paint commutes", 1050ms) != untouched
}

type OtherFinger = next_on_map | next_on_tools | first_on_tools

// One finger slides from one garden to another, and another lands `gap` after or before it.
data Gesture { from: Branch, to: Branch, other: OtherFinger, gap: Duration }

fn Gesture.new(other: OtherFinger, gap: Duration, edit rng: Rng) -> Gesture {
  var branches = Branch.all.filter(_ => true)
  rng.shuffle(edit branches)
  Gesture { from: branches[0], to: branches[1], other, gap }
}

// If `is_plain`, this takes as long, but only does what should count.
fn Gesture.make(self, tab: BrowserTab, is_plain: Bool) {
  has_stroke = not is_plain or @gap > 250ms
  if @other == :first_on_tools {
    if not is_plain { tab.finger_down(css(".hint"), 5.0, 5.0, finger: 2) }
    wait(@gap)
  }

  if has_stroke {
    put_down(tab, :finger, in_window(circus(@from).center))
    slide(tab, :finger, in_window(circus(@to).center))
  }

  if @other != :first_on_tools {
    wait(@gap)
    if not is_plain {
      if @other == :next_on_map {
        put_down(tab, :second_finger, (420.0, 280.0))
      } else {
        tab.finger_down(css(".hint"), 5.0, 5.0, finger: 2)
      }
    }
  }

  wait(300ms)
  if not is_plain {
    if @gap <= 250ms { slide(tab, :finger, (500.0, 250.0)) }
    lift(tab, :second_finger)
  }

  if has_stroke { lift(tab, :finger) }
  tab.press_in(map, "0")
}

// The rounds after each gesture, and every card at the end. The clock runs all the while.
fn outcome(tool: Str, gestures: [Gesture], is_plain: Bool) -> List<Text> {
  tab = open_page(tablet, :paused)
  tab.click(tool)
  tab.click("Four times as fast")
  rounds = gestures.flat_map(gesture => {
    gesture.make(tab, is_plain)
    tab.texts(css(".nameplate"))
  })

  cards = after_two_days(tab)
  tab.close()
  rounds + cards
}

test "with any tool, the town runs as if there had been no pinches, but only the strokes" {
  set_time_limit(600s)
  tool = each("Draw rounds", "Paint tastes", "Paint commutes")
  var rng = random.new(tool.size), gestures = List<Gesture>()
  for other in OtherFinger.all {
    for gap in [50ms * rng.between(0, 4), 250ms, 50ms * rng.between(6, 12)] {
      gestures.push(Gesture(other, gap, edit rng))
    }
  }

  rng.shuffle(edit gestures)
  expect outcome(tool, gestures, false) == outcome(tool, gestures, true)
}
