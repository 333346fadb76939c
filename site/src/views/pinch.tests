// A pinch never changes the town, and a stroke by one finger counts in full.
import random { Rng }
import test_tabs { BrowserTab, css, wait }
import ../city/plan { circus }
import ../helpers { in_window, lift, map, open_page, phone, put_down, slide, stops, tablet }
import ../rules/network { Branch }

with test_tabs

fn start_stroke(tool: Str) -> BrowserTab {
  tab = open_page(phone, :paused)
  tab.click(tool)
  put_down(tab, :finger, (120.0, 400.0))
  slide(tab, :finger, (108.0, 400.0))
  tab
}

fn add_second_finger(tab: BrowserTab) {
  before = tab.bounding_box("Central").width
  put_down(tab, :second_finger, (260.0, 400.0))
  slide(tab, :second_finger, (320.0, 400.0))
  lift(tab, :second_finger)
  lift(tab, :finger)
  wait(1s)
  expect tab.bounding_box("Central").width > before * 1.1
}

// A target's text on each of these branches' cards.
fn on_cards(tab: BrowserTab, branches: [Branch], target: Str) -> List<Text> {
  tab.click("Look")
  texts = branches.flat_map(branch => {
    tab.press_in(branch.label, "enter")
    tab.texts(target)
  })

  tab.press("escape")
  texts
}

fn streets(tab: BrowserTab) -> List<Text> {
  on_cards(tab, [:old_market, :observatory], css("h3:nth-of-type(2) small"))
}

test "a pinch zooms and paints nothing, though its first finger slid" {
  set_time_limit(300s)
  tab = start_stroke("Paint tastes")
  wait(each(50ms, 250ms))
  add_second_finger(tab)
  expect streets(tab) == ["51% cookery", "45% science"]
}

test "what the first finger painted stays if the second is late" {
  set_time_limit(300s)
  tab = start_stroke("Paint tastes")
  wait(each(251ms, 1s))
  add_second_finger(tab)
  expect streets(tab) == ["46% cookery", "42% science"]
}

test "a quick stroke counts as soon as its finger lifts" {
  set_time_limit(300s)
  tab = start_stroke("Paint tastes")
  wait(50ms)
  lift(tab, :finger)
  expect streets(tab) == ["46% cookery", "42% science"]
}

test "a stroke shows while its finger is still down, once it's too late for a pinch" {
  set_time_limit(300s)
  tab = open_page(tablet, :paused)
  tab.click("Draw rounds")
  put_down(tab, :finger, in_window(circus(:foundry).center))
  slide(tab, :finger, in_window(circus(:old_market).center))
  wait(250ms)
  expect stops(tab) == []
  wait(60ms)
  expect stops(tab) == ["Old Market stop 2", "Foundry stop 1"]
}

// No card shows commutes, but two days later the books are elsewhere.
fn after_two_days(tab: BrowserTab) -> List<Text> {
  tab.click("Sixteen times as fast")
  wait(3s)
  tab.click("Pause")
  on_cards(tab, Branch.all, css(".inspector"))
}

fn after_pinch(tool: Str, delay: Duration) -> List<Text> {
  tab = start_stroke(tool)
  wait(delay)
  add_second_finger(tab)
  cards = after_two_days(tab)
  tab.close()
  cards
}

test "a pinch changes no commute" {
  set_time_limit(300s)
  untouched = after_pinch("Look", 50ms)
  expect after_pinch("Paint commutes", 50ms) == untouched
  expect after_pinch("Paint commutes", 1050ms) != untouched
}

type OtherFinger = next_on_map | next_on_tools | first_on_tools

// One finger slides from one garden to another, and another lands `gap` after or before it.
data Gesture { from: Branch, to: Branch, other: OtherFinger, gap: Duration }

fn Gesture.new(other: OtherFinger, gap: Duration, edit rng: Rng) -> Gesture {
  var branches = Branch.all.filter(_ => true)
  rng.shuffle(edit branches)
  Gesture { from: branches[0], to: branches[1], other, gap }
}

// If `is_plain`, this takes as long, but only does what should count.
fn Gesture.make(self, tab: BrowserTab, is_plain: Bool) {
  has_stroke = not is_plain or @gap > 250ms
  if @other == :first_on_tools {
    if not is_plain { tab.finger_down(css(".hint"), 5.0, 5.0, finger: 2) }
    wait(@gap)
  }

  if has_stroke {
    put_down(tab, :finger, in_window(circus(@from).center))
    slide(tab, :finger, in_window(circus(@to).center))
  }

  if @other != :first_on_tools {
    wait(@gap)
    if not is_plain {
      if @other == :next_on_map {
        put_down(tab, :second_finger, (420.0, 280.0))
      } else {
        tab.finger_down(css(".hint"), 5.0, 5.0, finger: 2)
      }
    }
  }

  wait(300ms)
  if not is_plain {
    if @gap <= 250ms { slide(tab, :finger, (500.0, 250.0)) }
    lift(tab, :second_finger)
  }

  if has_stroke { lift(tab, :finger) }
  tab.press_in(map, "0")
}

// The rounds after each gesture, and every card at the end. The clock runs all the while.
fn outcome(tool: Str, gestures: [Gesture], is_plain: Bool) -> List<Text> {
  tab = open_page(tablet, :paused)
  tab.click(tool)
  tab.click("Four times as fast")
  rounds = gestures.flat_map(gesture => {
    gesture.make(tab, is_plain)
    tab.texts(css(".nameplate"))
  })

  cards = after_two_days(tab)
  tab.close()
  rounds + cards
}

test "with any tool, the town runs as if there had been no pinches, but only the strokes" {
  set_time_limit(600s)
  tool = each("Draw rounds", "Paint tastes", "Paint commutes")
  var rng = random.new(tool.size), gestures = List<Gesture>()
  for other in OtherFinger.all {
    for gap in [50ms * rng.between(0, 4), 250ms, 50ms * rng.between(6, 12)] {
      gestures.push(Gesture(other, gap, edit rng))
    }
  }

  rng.shuffle(edit gestures)
  expect outcome(tool, gestures, false) == outcome(tool, gestures, true)
}
