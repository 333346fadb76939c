// A pinch never changes the town, and a stroke by one finger counts in full.
import test_tabs { BrowserTab, css, wait }
import ../helpers { open_phone }
import ../rules/network { Branch }

with test_tabs

const map = css("canvas")

fn start_stroke(tool: Str) -> BrowserTab {
  tab = open_phone()
  tab.click(tool)
  tab.finger_down(map, 120.0, 400.0)
  tab.finger_move(map, 108.0, 400.0)
  tab
}

fn add_second_finger(tab: BrowserTab) {
  before = tab.bounding_box("Central").width
  tab.finger_down(map, 260.0, 400.0, finger: 2)
  tab.finger_move(map, 320.0, 400.0, finger: 2)
  tab.finger_up(finger: 2)
  tab.finger_up()
  wait(1s)
  expect tab.bounding_box("Central").width > before * 1.1
}

// A target's text on each of these branches' cards.
fn on_cards(tab: BrowserTab, branches: [Branch], target: Str) -> List<Text> {
  tab.click("Look")
  texts = branches.flat_map(branch => {
    tab.press_in(branch.label, "enter")
    tab.texts(target)
  })

  tab.press("escape")
  texts
}

fn streets(tab: BrowserTab) -> List<Text> {
  on_cards(tab, [:old_market, :observatory], css("h3:nth-of-type(2) small"))
}

test "a pinch zooms and paints nothing, though its first finger slid" {
  set_time_limit(300s)
  tab = start_stroke("Paint tastes")
  wait(each(50ms, 250ms))
  add_second_finger(tab)
  expect streets(tab) == ["51% cookery", "45% science"]
}

test "what the first finger painted stays if the second is late" {
  set_time_limit(300s)
  tab = start_stroke("Paint tastes")
  wait(each(251ms, 1s))
  add_second_finger(tab)
  expect streets(tab) == ["46% cookery", "42% science"]
}

test "a quick stroke counts as soon as its finger lifts" {
  set_time_limit(300s)
  tab = start_stroke("Paint tastes")
  wait(50ms)
  tab.finger_up()
  expect streets(tab) == ["46% cookery", "42% science"]
}

// No card shows commutes, but two days later the books are elsewhere.
fn after_two_days(tab: BrowserTab) -> List<Text> {
  tab.click("Sixteen times as fast")
  wait(3s)
  tab.click("Pause")
  on_cards(tab, Branch.all, css(".inspector"))
}

fn after_pinch(tool: Str, delay: Duration) -> List<Text> {
  tab = start_stroke(tool)
  wait(delay)
  add_second_finger(tab)
  cards = after_two_days(tab)
  tab.close()
  cards
}

test "a pinch changes no commute" {
  set_time_limit(300s)
  untouched = after_pinch("Look", 50ms)
  expect after_pinch("Paint commutes", 50ms) == untouched
  expect after_pinch("Paint commutes", 1050ms) != untouched
}
