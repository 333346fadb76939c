// The choice on a branch's card of the subject to send away first.
import test_tabs { BrowserTab, css }
import ../helpers { desktop, is_in_sight, laptop, open_page, phone, play, skip_ahead, tab_to }
import ../rules/catalog { Subject }
import ../rules/network { Branch }

with test_tabs

const choice = "Send away first"

fn shown(tab: BrowserTab) -> List<Text> { tab.texts(css(".first-to-go option:checked")) }

fn shown_at(tab: BrowserTab, branch: Branch) -> List<Text> {
  tab.press_in(branch.label, "enter")
  shown(tab)
}

test "the choice offers no subject, and then the subjects as the tools list them" {
  tab = open_page(desktop, :without_gpu)
  subjects = tab.texts(css(".choices button"))
  tab.press_in("Central", "enter")
  expect subjects.size == 8 and tab.texts(css(".first-to-go option")) == ["No subject"] + subjects
}

test "every branch starts with no subject, and keeps its own choice until that's changed" {
  tab = open_page(desktop, :without_gpu)
  for branch in Branch.all { expect shown_at(tab, branch) == ["No subject"] }

  tab.press_in("Central", "enter")
  tab.type(choice, "poetry")
  expect shown_at(tab, :highgate) == ["No subject"]
  tab.click("Close")
  expect shown_at(tab, :central) == ["Poetry"]

  tab.type(choice, "")
  tab.click("Close")
  expect shown_at(tab, :central) == ["No subject"]
}

// How many books of a subject the card's bar shows in stock.
fn in_stock(tab: BrowserTab, subject: Subject) -> Int? {
  part = css("h3:first-of-type + .mix .swatch:nth-child({Int(subject) + 1})")
  style = try tab.attribute(part, "style")
  (try style.cut_text("flex-grow: ").1).cut(';').0.to_int()
}

test "a choice that's made while the clock is paused counts for the van that leaves next" {
  set_time_limit(300s)
  stocks = ["", "poetry"].map(chosen => {
    tab = open_page(laptop, :paused)
    tab.click("Draw rounds")
    for stop in ["Central", "Observatory"] { tab.press_in(stop, "enter") }
    tab.click("Look")
    tab.press_in("Central", "enter")
    tab.type(choice, chosen)
    play(tab, 1)
    stock = [Subject.science, :poetry].filter_map(subject => in_stock(tab, subject))
    tab.close()
    stock
  })

  expect stocks[1] == [stocks[0][0] + 2, stocks[0][1] - 2]
}

test "the choice is made with keys alone, which then neither pause the clock nor move the map" {
  set_time_limit(300s)
  tab = open_page(desktop, :without_gpu)
  tab.press_in("Central", "enter")
  name = tab.bounding_box("Highgate")
  tab_to(tab, choice)
  for key in ["down", "down", "down", "up"] { tab.press(key) }
  expect shown(tab) == ["Cookery"] and tab.bounding_box("Highgate") == name
  tab.press("p")
  expect shown(tab) == ["Poetry"] and tab.attribute("Pause", "aria-pressed") == "false"
  expect shown_at(tab, :highgate) == ["No subject"] and shown_at(tab, :central) == ["Poetry"]
}

test "on a phone, the choice is in sight as the card opens, and a finger reaches it" {
  set_time_limit(300s)
  tab = open_page(phone, :without_gpu)
  tab.press_in("Central", "enter")
  expect is_in_sight(tab, choice)

  tab.tap(choice)
  expect tab.is_focused(choice)
  tab.type(choice, "poetry")
  expect shown_at(tab, :highgate) == ["No subject"] and shown_at(tab, :central) == ["Poetry"]
}

test "a list that's open keeps its place while the town runs" {
  set_time_limit(300s)
  tab = open_page(laptop, :playing)
  tab.press_in("Central", "enter")
  before = tab.texts(css(".summary"))
  tab.click(choice)
  for key in ["down", "down"] { tab.press(key) }
  skip_ahead(tab, 3s)
  for key in ["down", "enter"] { tab.press(key) }
  expect tab.texts(css(".summary")) != before and shown_at(tab, :central) == ["History"]
}
