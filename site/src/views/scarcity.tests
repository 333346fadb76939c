// The page says when too many households share a subject's books.
import test_tabs { BrowserTab, css, open_tab }
import ../helpers { open_phone }
import ../rules/catalog { Subject }
import ../rules/network { Branch }

with test_tabs

const usual_hint = "Paint the streets, and watch the nearest fan slowly follow."

fn warning(subject: Subject, households: Str) -> Text {
  "{subject.label} is scarce: {households} households share 324 books, so its fans may shrink."
}

fn paint(tab: BrowserTab, subject: Subject, branches: [Branch]) {
  tab.click("Paint tastes")
  tab.click(subject.label)
  for branch in branches { tab.press_in(branch.label, "enter") }
}

fn hint_for(tab: BrowserTab, subject: Subject) -> Text {
  paint(tab, subject, [])
  tab.texts(css(".hint")).join("")
}

// What a branch's card says of scarcity.
fn on_card(tab: BrowserTab, branch: Branch) -> Text {
  tab.click("Look")
  tab.press_in(branch.label, "enter")
  expect tab.texts(css(".inspector h2")) == ["{branch.label}"]
  tab.texts(css(".inspector p", showing: "scarce")).join("")
}

test "the hint and the cards say when a painted subject is scarce, and stop when it no longer is" {
  set_time_limit(300s)
  tab = open_tab("/")
  tab.click("Pause")
  paint(tab, :poetry, [:central, :old_market])
  expect tab.texts(css(".hint")) == [usual_hint]

  tab.press_in("Observatory", "enter")
  poetry = warning(:poetry, "742")
  expect tab.texts(css(".hint")) == [poetry]
  for branch in [Branch.central, :old_market, :observatory] {
    expect on_card(tab, branch) == poetry
  }

  expect on_card(tab, :highgate) == "" and on_card(tab, :foundry) == ""

  paint(tab, :poetry, [:foundry])
  expect hint_for(tab, :poetry) == warning(:poetry, "911")
  expect on_card(tab, :foundry) == warning(:poetry, "911")
  expect hint_for(tab, :travel) == usual_hint

  paint(tab, :travel, [:foundry, :observatory])
  expect Subject.all.all(subject => hint_for(tab, subject) == usual_hint)
  expect Branch.all.all(branch => on_card(tab, branch) == "")

  paint(tab, :travel, [:old_market])
  expect hint_for(tab, :travel) == warning(:travel, "816")
  expect on_card(tab, :wharf) == warning(:travel, "816")
  expect on_card(tab, :central) == "" and tab.texts(css(".inspector small"))[1].ends_with("poetry")
}

fn is_wholly_inside(tab: BrowserTab, part: Str, panel: Str) -> Bool {
  (inner, outer) = (tab.bounding_box(part), tab.bounding_box(panel))
  0.0 <= outer.y <= inner.y
    and inner.y + inner.height <= outer.y + outer.height <= 760.0
    and not tab.overflows_horizontally(part)
    and not tab.overflows_horizontally(panel)
}

test "on a phone, the whole sentence can be read in the hint, and under Its streets" {
  set_time_limit(300s)
  tab = open_phone()
  paint(tab, :poetry, [:central, :old_market, :observatory, :foundry])
  expect is_wholly_inside(tab, css(".hint", text: warning(:poetry, "911")), css(".toolbox"))

  sentence = css(".inspector p", text: on_card(tab, :central))
  expect is_wholly_inside(tab, sentence, css(".inspector"))
  top = tab.bounding_box(sentence).y
  expect tab.bounding_box(css("h3", showing: "Its streets")).y < top
    and top < tab.bounding_box(css(".likeness")).y
}
