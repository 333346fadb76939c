import random
import test_tabs { BrowserTab, css, role, wait }
import ../helpers {
  Hand, Screen, chosen, desktop, drag, heading, is_in_sight, laptop, map, on_name, open_page, phone,
  play, skip_ahead, supply_from_central, tab_to, tap_map,
}
import ../rules/catalog { Subject, subject_of, title_of }
import ../town/opening

with test_tabs

fn line_for(tab: BrowserTab, subject: Subject) -> Text { tab.texts(css(".progress"))[Int(subject)] }

test "a branch's card counts the different titles of each subject in its stock" {
  tab = open_page(desktop, :without_gpu)
  tab.press_in("Central", "enter")
  titles = Set.of(opening.town().library.collection.stock_at(:central).map(title_of))
  expect line_for(tab, :history) == "History: 36 titles"
  expect tab.texts(css(".progress")) == Subject.all.map(subject => {
    "{subject.label}: {catalog.titles_of(subject).count(title => titles.has(title))} titles"
  })
}

fn enter(tab: BrowserTab, subject: Subject, entry: Str) {
  tab.type("{subject.label} goal", entry)
  tab.press("enter")
}

// What a screen reader is told.
fn refusals(tab: BrowserTab) -> List<Text> { tab.texts(role(:status)).filter(text => text != "") }

test "a goal from 0 to 54 is taken, and any other entry leaves the old one and says why" {
  tab = open_page(desktop, :without_gpu)
  tab.press_in("Central", "enter")
  expect tab.value("History goal") == "0"
  enter(tab, :history, "45")
  expect line_for(tab, :history) == "History: 36 of 45 titles" and refusals(tab) == []

  for entry in ["55", "-1", "2.5", "", "ten", "1e1", "4 5", "99999999999999999999"] {
    enter(tab, :history, entry)
    expect refusals(tab) == ["A goal is a whole number from 0 to 54."]
    expect line_for(tab, :history) == "History: 36 of 45 titles"
      and tab.value("History goal") == "45"
  }

  enter(tab, :history, " 54 ")
  expect line_for(tab, :history) == "History: 36 of 54 titles" and refusals(tab) == []
  enter(tab, :history, "0")
  expect line_for(tab, :history) == "History: 36 titles"
}

test "goals that add up to more than a branch's room are refused, on that branch's card alone" {
  tab = open_page(desktop, :without_gpu)
  tab.press_in("Highgate", "enter")
  for subject in Subject.all[..5] { enter(tab, subject, "54") }
  expect refusals(tab) == []
  enter(tab, :science, "11")
  expect refusals(tab) == ["Highgate has room for only 280 books."]
    and tab.value("Science goal") == "0"
  enter(tab, :science, "10")
  expect refusals(tab) == [] and line_for(tab, :science).contains(" of 10 titles")

  enter(tab, :poetry, "1")
  expect refusals(tab) == ["Highgate has room for only 280 books."]
  tab.press_in("Central", "enter")
  expect refusals(tab) == [] and tab.value("Science goal") == "0"
  tab.press_in("Highgate", "enter")
  expect Subject.all.map(subject => tab.value("{subject.label} goal"))
    == ["54", "54", "54", "54", "54", "10", "0", "0"]
}

test "goals can be set with keys alone, which then neither pick up tools nor move the map" {
  set_time_limit(300s)
  tab = open_page(desktop, :without_gpu)
  tab.press_in("Central", "enter")
  name = tab.bounding_box("Highgate")
  tab_to(tab, "Romance goal")
  for key in "2 0 tab - 1 tab 4 3 left right up enter".split(' ') { tab.press(key) }
  expect Subject.all[..3].map(subject => tab.value("{subject.label} goal")) == ["20", "0", "43"]
  expect line_for(tab, :history) == "History: 36 of 43 titles"
  expect tab.bounding_box("Highgate") == name
}

test "on a phone, a goal is set by touch, and a refusal is in sight" {
  set_time_limit(300s)
  tab = open_page(phone, :without_gpu)
  tab.press_in("Central", "enter")

  // What's typed after a tap replaces the 0, wherever in the field the finger landed.
  tab.tap("History goal")
  for key in ["4", "5", "enter"] { tab.press(key) }
  expect line_for(tab, :history) == "History: 36 of 45 titles"

  tab.tap("Poetry goal")
  enter(tab, :poetry, "55")
  expect is_in_sight(tab, css("#refusal-poetry"))

  // A phone's number pad may have no Enter, so leaving the field has to do.
  tab.type("Poetry goal", "50")
  tap_map(tab, :finger, on_name(tab, "Observatory", share: 0.93))
  expect heading(tab) == ["Observatory"] and tab.value("Poetry goal") == "0"
  tab.press_in("Central", "enter")
  expect line_for(tab, :poetry) == "Poetry: 41 of 50 titles"
}

test "a goal that's half typed is left alone while the town runs" {
  set_time_limit(300s)
  tab = open_page(laptop, :playing)
  tab.press_in("Central", "enter")
  before = tab.texts(css(".progress"))
  tab.type("History goal", "4")
  skip_ahead(tab, 3s)
  expect tab.texts(css(".progress")) != before and tab.value("History goal") == "4"
  expect not line_for(tab, :history).contains(" of ")
}

test "a tick after a goal is set, the card counts the transfers that are on the way" {
  set_time_limit(300s)
  (goal, words) = each(
    (54, "Poetry: 25 of 54 titles, 14 on the way"),
    (30, "Poetry: 25 of 30 titles, 5 on the way"),
  )
  tab = open_page(laptop, :paused)
  supply_from_central(tab, :observatory, :poetry, goal)
  play(tab, 1)
  expect line_for(tab, :poetry) == words
  tab.press_in("Central", "enter")
  expect line_for(tab, :poetry) == "Poetry: 41 titles"
}

const out_of_range = "A goal is a whole number from 0 to 54."

// This presses a branch's name on the map, or else a control.
fn press(tab: BrowserTab, hand: Hand, target: Str) {
  if Branch.all.any(branch => branch.label == target) {
    tap_map(tab, hand, on_name(tab, target))
  } else if hand == :mouse {
    tab.click(target)
  } else {
    tab.tap(target)
  }
}

test "a press that ends a refused entry leaves the card open, and the next works as usual" {
  set_time_limit(300s)
  target = each("Close", "Draw rounds", "Observatory")
  tab = open_page(desktop, :without_gpu)
  tab.press_in("Central", "enter")
  tab.type("History goal", "60")
  press(tab, :mouse, target)
  expect heading(tab) == ["Central"] and tab.value("History goal") == "0"
  expect refusals(tab) == [out_of_range]

  press(tab, :mouse, target)
  expect heading(tab) == if target == "Observatory" { ["Observatory"] } else { [] }
}

test "Play works at once though it ends a refused entry, and so does Close after it" {
  set_time_limit(300s)
  tab = open_page(laptop, :paused)
  tab.press_in("Central", "enter")
  before = tab.texts(css(".books dd"))
  tab.type("History goal", "60")
  tab.click("Play")
  expect tab.attribute("Play", "aria-pressed") == "true"
  wait(500ms)
  expect tab.texts(css(".books dd")) != before
  expect heading(tab) == ["Central"] and tab.value("History goal") == "0"
  expect refusals(tab) == [out_of_range]

  tab.click("Close")
  expect heading(tab) == []
}

test "Close takes a good entry at once, and Escape drops any" {
  tab = open_page(desktop, :without_gpu)
  tab.press_in("Central", "enter")
  tab.type("History goal", "45")
  tab.click("Close")
  expect heading(tab) == []

  for entry in ["60", "30"] {
    tab.press_in("Central", "enter")
    tab.type("History goal", entry)
    tab.press("escape")
    expect heading(tab) == []
  }

  tab.press_in("Central", "enter")
  expect line_for(tab, :history) == "History: 36 of 45 titles" and refusals(tab) == []
}

// Goes back to the Look tool, and to Highgate's card.
fn start_over(tab: BrowserTab) {
  tab.press_in(map, "1")
  tab.press("escape")
  tab.press_in("Highgate", "enter")
}

test "no press hides a refusal, and no other press is lost" {
  set_time_limit(600s)

  // On a phone, the card covers the tools.
  (hand, width, targets) = each(
    (Hand.mouse, 840, "Close,Paint tastes,Science,Observatory"),
    (Hand.finger, 840, "Close,Draw rounds,Paint commutes,Poetry,The Wharf"),
    (Hand.finger, 390, "Close,Central"),
  )

  var rng = random.new(width)
  tab = open_page(Screen { width, height: 640, has_touch: true }, :paused)
  start_over(tab)
  for subject in Subject.all[1..6] { enter(tab, subject, "54") }
  for target in targets.split(',') {
    start_over(tab)
    at_first = chosen(tab)
    press(tab, hand, target)
    as_usual = chosen(tab)
    expect as_usual != at_first

    for ending in ["", "enter", "tab", "good"] {
      start_over(tab)
      subject = [Subject.romance, :mystery, :poetry][rng.below(3)]
      (entry, reason) = [
        ("55", out_of_range),
        ("x", out_of_range),
        ("11", "Highgate has room for only 280 books."),
      ][rng.below(3)]

      field = "{subject.label} goal"
      goal = tab.value(field)
      tab.type(field, if ending == "good" { "{rng.between(1, 3)}" } else { entry })
      if ending is "enter" | "tab" { tab.press(ending) }
      if ending == "" {
        // The field may have been scrolled out of sight since.
        tab.scroll_by(css(".inspector"), 0.0, if subject == :romance { 999.0 } else { -999.0 })
        press(tab, hand, target)
        expect chosen(tab) == at_first and refusals(tab) == [reason] and tab.value(field) == goal
        expect is_in_sight(tab, field) and is_in_sight(tab, css("#refusal-{subject.name}"))
      }

      press(tab, hand, target)
      expect chosen(tab) == as_usual
    }
  }
}

test "a drag that ends a refused entry still moves the map, and the next press works" {
  set_time_limit(300s)
  tab = open_page(phone, :paused)
  tab.press_in("Central", "enter")
  tab.type("History goal", "60")
  before = tab.bounding_box("Central").x
  drag(tab, :finger, [(100.0, 200.0), (50.0, 200.0)])
  expect (before - tab.bounding_box("Central").x).round() == 50.0
    and refusals(tab) == [out_of_range]
  tab.tap("Close")
  expect heading(tab) == []
}
