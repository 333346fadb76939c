import random
import test_tabs { BrowserTab, css, role, wait }
import ../helpers {
  Start, brightness, color_on_map, followed, heading, is_in_sight, laptop, open_page, play,
  skip_ahead, stroke,
}
import ../layout/layout { Layout }
import ../town/opening
import ../town/town { Town }

with test_tabs

// A book in the outer tier at Larkfield, which was bought for another branch and has no line.
fn stray(town: Town) -> Book {
  found = catalog.books().first_where(book => {
    is_here = town.library.collection.places[book] == :shelf(:larkfield)
    is_unwanted = town.library.collection.lines[book / 6].is_empty()
    is_here and is_unwanted and book % 6 == 3 and town.homes[book] != :larkfield
  })

  found else panic("nothing has strayed to Larkfield")
}

fn tap_book(tab: BrowserTab, town: Town, book: Book) {
  stroke(tab, [Layout(town, 0).books[book].at])
}

test "tapping a spine tells its story, and lists every copy of its title" {
  set_time_limit(300s)
  town = opening.town()
  book = stray(town)
  tab = open_page(laptop, :without_gpu)
  tap_book(tab, town, book)
  home = town.homes[book].label
  expect heading(tab) == [titles.name_of(book / 6)]
  expect tab.has_text(css(".summary"), "bought for {home}.")
  stamps = tab.texts(css(".stamps li")).map(stamp => stamp.lower_ascii())
  expect stamps.first() == home.lower_ascii() and stamps.last() == "larkfield"
  expect tab.count(css(".copies li")) == 6
  expect followed(tab) == ["4 On the shelf at Larkfield"]

  tab.click(css(".copies li:first-child button"))
  expect tab.has_text(css(".summary"), "bought for {town.homes[book - 3].label}.")
}

test "a followed book has a ring around it" {
  set_time_limit(300s)
  (tab, town) = (open_page(laptop, :playing), opening.town())
  tab.click("Pause")
  skip_ahead(tab, 1s)
  var later = copy town
  later.tick()
  pose = Layout(later, 0).books[stray(town)]
  stroke(tab, [pose.at])
  skip_ahead(tab, 60ms)
  sideways = pose.up.perpendicular()
  expect brightness(color_on_map(tab, pose.at + sideways * 22)) > 550
  expect brightness(color_on_map(tab, pose.at + sideways * 12)) < 400
}

test "requests join the line in order, and are told which copy is coming and when" {
  set_time_limit(300s)
  var town = opening.town()
  book = stray(town)
  tab = open_page(laptop, :playing)
  tab.click("Pause")
  town.tick()
  tap_book(tab, town, book)
  expect tab.is_visible("Nobody is waiting.")

  // A request at a branch that has a copy would be filled at once.
  stocked = copies_of(book / 6).filter_map(one => town.library.collection.places[one].stocked_at())
  pickups = Branch.all.filter(branch => not stocked.has(branch)).reversed()[..2]
  for branch in pickups {
    tab.type("Pickup branch", branch.name)
    tab.click("Request it at")
    expect town.request(book / 6, branch)
  }

  expect tab.texts(css(".line b")) == pickups.map(branch => "{branch.label}")
  expect not tab.is_visible("Nobody is waiting.")

  tab.click("Play")
  wait(100ms)
  town.tick()
  first = town.library.errands.first_where(errand => errand.book / 6 == book / 6) else {
    panic("the first request should have a copy to wait for")
  }

  hours = (first.arrival - town.now() + 9) / 10
  expect tab.texts(css(".line li"))[0]
    == "{pickups[0].label} gets copy {first.book % 6 + 1} in {hours} hours"
}

// "Among the Hares", whose copies are all on the shelves at the opening.
const hares = catalog.title_in(:nature, 38)

// The card for copy 2 of "Among the Hares", before the clock has moved.
fn card_of_hares(start: Start) -> BrowserTab {
  tab = open_page(laptop, start)
  tap_book(tab, opening.town(), copies_of(hares)[1])
  tab
}

fn request_at(tab: BrowserTab, pickup: Branch) {
  tab.type("Pickup branch", pickup.name)
  tab.click("Request it at")
}

test "the 370th request at the Wharf is refused in words, which go when the Foundry is chosen" {
  set_time_limit(1200s)
  tab = card_of_hares(:without_gpu)
  tab.click("Pause")
  for _ in 0..370 { tab.click("Request it at") }
  expect tab.count(css(".line li")) == 369
  expect tab.texts(role(:status)) == ["Every household near The Wharf already has a request."]
  expect is_in_sight(tab, role(:status))

  tab.type("Pickup branch", "foundry")
  expect not tab.has_text(css(".inspector"), "Every household")
  tab.click("Request it at")
  expect tab.texts(css(".line b"))[369..] == ["Foundry"]
}

type Step = press | choose_branch(Branch) | choose_copy(Int)

// Every household near Old Market is given a request, and few near the Foundry have one.
test "a press adds a request or says why not, until a press succeeds or another choice is made" {
  set_time_limit(1200s)
  tab = card_of_hares(:paused)
  refusal = "Every household near Old Market already has a request."
  request_at(tab, :old_market)
  for home in opening.town().households {
    if home.house.local == :old_market and home.awaited is none { tab.press("enter") }
  }

  expect tab.is_visible(refusal)

  var rng = random.new(1), pickup = Branch.old_market, followed = 2, is_refused = true
  for _ in 0..80 {
    waiting = tab.count(css(".line li"))
    steps: [Step; 6] = [
      :press, :press, :choose_branch(:old_market), :choose_branch(:foundry), :choose_copy(1),
      :choose_copy(2),
    ]

    match steps[rng.below(steps.size)] {
      :press => {
        tab.click("Request it at")
        is_refused = pickup == :old_market
        expect tab.count(css(".line li")) == waiting + (if is_refused { 0 } else { 1 })
      }
      :choose_branch(branch) => {
        tab.type("Pickup branch", branch.name)
        (is_refused, pickup) = (is_refused and branch == pickup, branch)
      }
      :choose_copy(number) => {
        tab.click(css(".copies li:nth-child({number}) button"))
        (is_refused, followed) = (is_refused and number == followed, number)
      }
    }

    expect tab.has_text(css(".inspector"), "Every household") == is_refused
    expect tab.texts(role(:status)).has(refusal) == is_refused
    expect tab.value("Pickup branch") == pickup.name
  }

  // Once a neighbor has collected a hold, they're free to ask again.
  tab.type("Pickup branch", "old_market")
  tab.click("Request it at")
  tab.click("Play")
  skip_ahead(tab, 10s)
  tab.click("Pause")
  expect tab.is_visible(refusal)
  waiting = tab.count(css(".line li"))
  tab.click("Request it at")
  expect tab.count(css(".line li")) == waiting + 1 and not tab.is_visible(refusal)
}

test "the card shows why a line is stuck, and who a pulled copy is for" {
  set_time_limit(300s)
  tab = card_of_hares(:paused)
  for control in ["Draw rounds", "Christie", "Park Christie", "Look"] { tab.click(control) }
  request_at(tab, :old_market)
  play(tab, 20)
  request_at(tab, :foundry)
  expect tab.texts(css(".line li"))
    == ["Old Market is cut off from the free copies", "Foundry has no copy coming yet"]

  play(tab, 1)
  expect tab.texts(css(".line li")) == [
    "Old Market is cut off from the free copies",
    "Foundry will have copy 2 in 10 hours, and then wait its turn",
  ]

  expect tab.texts(css(".copies li"))[1] == "2 Pulled at Larkfield, for a reader at Foundry"
}

test "with the opening rounds, Old Market gets its copy from Highgate" {
  set_time_limit(300s)
  tab = card_of_hares(:paused)
  request_at(tab, :old_market)
  play(tab, 1)
  expect tab.texts(css(".line li")) == ["Old Market gets copy 1 in 41 hours"]
  expect tab.texts(css(".copies li"))[0] == "1 Pulled at Highgate, for a reader at Old Market"
}

test "in the list of copies, a branch's name stays on one line, however narrow the card" {
  set_time_limit(300s)
  tab = card_of_hares(:paused)
  for pickup in [Branch.old_market, :wharf, :wharf] { request_at(tab, pickup) }
  play(tab, 1)
  expect tab.texts(css(".copies li"))[5] == "6 Pulled at The Wharf, for a reader at The Wharf"
  expect tab.texts(css(".copies .branch-name")).join(", ")
    == "Highgate, Old Market, Larkfield, The Wharf, Larkfield, Central, Observatory, The Wharf, The Wharf"

  for width in [840] + List.filled_by(10, k => 390 - 15 * k) {
    tab.resize(width, 760)
    line = tab.bounding_box(css(".copies li:first-child b")).height
    expect tab.bounding_boxes(css(".copies .branch-name")).all(name => name.height <= line)
    expect not tab.overflows_horizontally(css(".inspector"))
  }
}
