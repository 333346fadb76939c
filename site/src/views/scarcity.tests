// The page says when too many households share a subject's books.
import random
import test_tabs { BrowserTab, css }
import ../city/plan { circus }
import ../helpers { desktop, heading, is_in_sight, open_page, phone }
import ../rules/catalog { Subject }
import ../rules/network { Branch }
import ../town/opening
import ../town/town { Brush, Town }

with test_tabs

const usual_hint = "Paint the streets, and watch the nearest fan slowly follow."

fn warning(subject: Subject, households: Str) -> Text {
  "{subject.label} is scarce: {households} households share 324 books, so its fans may shrink."
}

fn paint(tab: BrowserTab, subject: Subject, branches: [Branch]) {
  tab.click("Paint tastes")
  tab.click(subject.label)
  for branch in branches { tab.press_in(branch.label, "enter") }
}

fn hint_for(tab: BrowserTab, subject: Subject) -> Text {
  paint(tab, subject, [])
  tab.texts(css(".hint")).join("")
}

// What a branch's card says of scarcity.
fn on_card(tab: BrowserTab, branch: Branch) -> Text {
  tab.click("Look")
  tab.press_in(branch.label, "enter")
  expect heading(tab) == ["{branch.label}"]
  tab.texts(css(".inspector p", showing: "scarce")).join("")
}

test "the hint and the cards say when a painted subject is scarce, and stop when it no longer is" {
  set_time_limit(300s)
  tab = open_page(desktop, :without_gpu)
  tab.click("Pause")
  paint(tab, :poetry, [:central, :old_market])
  expect tab.texts(css(".hint")) == [usual_hint]

  tab.press_in("Observatory", "enter")
  poetry = warning(:poetry, "742")
  expect tab.texts(css(".hint")) == [poetry]
  for branch in [Branch.central, :old_market, :observatory] {
    expect on_card(tab, branch) == poetry
  }

  expect on_card(tab, :highgate) == "" and on_card(tab, :foundry) == ""

  paint(tab, :poetry, [:foundry])
  expect hint_for(tab, :poetry) == warning(:poetry, "911")
  expect on_card(tab, :foundry) == warning(:poetry, "911")
  expect hint_for(tab, :travel) == usual_hint

  paint(tab, :travel, [:foundry, :observatory])
  expect Subject.all.all(subject => hint_for(tab, subject) == usual_hint)
  expect Branch.all.all(branch => on_card(tab, branch) == "")

  paint(tab, :travel, [:old_market])
  expect hint_for(tab, :travel) == warning(:travel, "816")
  expect on_card(tab, :wharf) == warning(:travel, "816")
  expect on_card(tab, :central) == "" and tab.texts(css(".inspector small"))[1].ends_with("poetry")
}

test "on a phone, the whole sentence can be read in the hint, and under Its streets" {
  set_time_limit(300s)
  tab = open_page(phone, :paused)
  paint(tab, :poetry, [:central, :old_market, :observatory, :foundry])
  expect is_in_sight(tab, css(".hint", text: warning(:poetry, "911")), panel: css(".toolbox"))

  sentence = css(".inspector p", text: on_card(tab, :central))
  expect is_in_sight(tab, sentence)
  top = tab.bounding_box(sentence).y
  expect tab.bounding_box(css("h3", showing: "Its streets")).y < top
    and top < tab.bounding_box(css(".likeness")).y
}

// This counts the households one by one, and not by the town's own tally.
fn warning_in(town: Town, subject: Subject) -> Text? {
  households = town.households.count(household => household.taste == subject)
  if households > 648 { warning(subject, households.with_commas()) } else { none }
}

test "however the town is painted, every hint and card speaks of just the subjects that are scarce" {
  set_time_limit(300s)
  var rng = random.new(each(1, 2)), town = opening.town(), warnings = 0
  tab = open_page(desktop, :without_gpu)
  for _ in 0..6 {
    taste = Subject.all[rng.below(Subject.all.size)]
    branches = Branch.all.filter(_ => rng.chance(0.6))
    paint(tab, taste, branches)
    for garden in branches.map(circus) {
      town.paint_taste(Brush { center: garden.center, radius: garden.radius + 90 }, taste)
    }

    for subject in Subject.all {
      expect hint_for(tab, subject) == (warning_in(town, subject) else usual_hint)
    }

    for branch in Branch.all {
      said = on_card(tab, branch)
      streets = tab.texts(css(".inspector small"))[1]
      named =
        Subject.all.first_where(one => streets.ends_with(one.name)) else panic("none is named")
      expect said == (warning_in(town, named) else "")
      if said != "" { warnings += 1 }
    }
  }

  expect warnings > 10
}
