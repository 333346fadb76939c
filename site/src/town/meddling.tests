// A visitor meddles at random while the whole town runs, and these watch from the outside.
import ../city/plan
import ../rules/catalog { Subject, copies_of, subject_of }
import ../rules/collection { Collection, Place }
import ../rules/goals { Goal }
import ../rules/network { Branch, Van, ticks_per_day }
import ../rules/timetable { Hop }
import ../service/library { Library }
import ./helpers { around, spares_on }
import ./opening
import ./town { Town }
import ./transfer_model { expect_transfers_to_follow_the_rules }

type Meddling =
  | round(Van, List<Branch>)
  | taste(Branch, Subject)
  | commute(Branch, Branch?)
  | request(u8, Branch)
  | goal(Branch, Subject, Goal)
  | first_to_go(Branch, Subject?)

fn meddle(edit town: Town, meddling: Meddling) {
  match meddling {
    :round(van, stops) => town.set_round(van, stops)
    :taste(branch, subject) => town.paint_taste(around(branch), subject)
    :commute(branch, to) => town.paint_commute(around(branch), to)
    :request(title, pickup) => expect town.request(title % 3, pickup)
    :goal(branch, subject, goal) => _ = town.set_goal(branch, subject, goal)
    :first_to_go(branch, subject) => town.set_first_to_go(branch, subject)
  }
}

// A book only goes to or from a van that's calling, or a reader who is standing at the desk.
fn expect_carriers_to_be_present(before: Collection, town: Town) {
  for book, place in town.library.collection.places {
    was = before.places[book]
    if was == place { continue }
    if place is :van(van) { expect calling_at(town, van) is not none }

    // In one tick, a book may come off a van, go on hold and be lent, but all at the same branch.
    expect branch_of(was, town) is some(branch) and branch_of(place, town) == branch
  }
}

fn calling_at(town: Town, van: Van) -> Branch? {
  hop = town.library.fleet.duty(van).hop
  if hop.leaves == town.now() { hop.from } else { none }
}

// A reader who has just been served is setting off home from the desk.
fn visiting(town: Town, reader: Size) -> Branch? {
  :coming_home(walk) = town.households[reader].doing else return none
  if walk.began == town.now() { plan.branch_under(walk.route.at(0)) } else { none }
}

fn branch_of(place: Place, town: Town) -> Branch? {
  match place {
    :shelf(branch) | :cart(branch, _) => branch
    :van(van) => calling_at(town, van)
    :reader(reader) => visiting(town, reader)
  }
}

// A request leaves its line with a copy in hand or on hold, or else after the full wait.
fn expect_nobody_to_be_dropped(before: Collection, town: Town) {
  now = town.library.collection
  for title, line in before.lines {
    for turn, request in line {
      if now.lines[title].has(request) { continue }
      expect line[..turn].all(earlier => not now.lines[title].has(earlier))
      is_served = copies_of(title).any(book => {
        place = now.places[book]
        place == :cart(request.pickup, :held(request.reader)) or place == :reader(request.reader)
      })

      expect is_served or town.now() - request.asked == 5 * ticks_per_day
    }
  }
}

// Nobody at the front of a line is left waiting once their copy is there.
fn expect_arrivals_to_be_held(town: Town) {
  now = town.library.collection
  for title, line in now.lines {
    first = line.first() else continue
    book = now.allotted[title][0] else continue
    expect now.places[book] != :cart(first.pickup, :pulled)
  }
}

fn expect_nothing_to_be_stranded(town: Town) {
  for book, place in town.library.collection.places {
    if place is :cart(_, :pulled) {
      expect town.library.errands.any(errand => errand.book == book)
    }

    if place is :van(van) { expect not town.library.fleet.duty(van).is_parked() }
  }
}

// How many more households like each subject around a van's next stop than around this one.
fn gain_in_readers(town: Town, hop: Hop) -> List<Int> {
  Subject.all.map(subject => {
    fans = town.households.filter(home => home.taste == subject).map(home => home.house.local)
    fans.count(local => local == hop.to) - fans.count(local => local == hop.from)
  })
}

// No duplicate stays behind that would have found more readers than a spare that went, except that
// the subject that the branch sends away first outranks all the others.
fn expect_spares_to_follow_tastes(before: Collection, town: Town) {
  now = town.library.collection
  for van in Van.all {
    branch = calling_at(town, van) else continue
    gains = gain_in_readers(town, town.library.fleet.duty(van).hop)
    ranks = Subject.all.map(subject => (subject == now.first_to_go_at(branch), gains[Int(subject)]))
    lowest = spares_on(town, van).map(subject => ranks[Int(subject)]).min() else continue
    for title in 0..catalog.title_count {
      stayed = copies_of(title).count(book => {
        before.places[book].stocked_at() == branch and now.places[book].stocked_at() == branch
      })

      if stayed > 1 { expect ranks[Int(subject_of(title))] <= lowest }
    }
  }
}

// Each request that can have a copy has the soonest one, by the vans' timetable as it is now,
// whether or not those ahead have one. A copy only boards if waiting would have made it later.
fn expect_soonest_copies(before: Collection, town: Town) {
  library = town.library
  timetable = library.fleet.timetable(town.now() + 5 * ticks_per_day)
  from_branch = Branch.all.map(branch => timetable.arrivals(branch, town.now()))
  from_van = Van.all.map(van => {
    timetable.arrivals(library.fleet.duty(van).hop.to, library.fleet.duty(van).hop.arrives)
  })

  var checked = 0
  for title, line in library.collection.lines {
    // Readers come after the library's turn, so what they've just brought or asked for doesn't
    // count.
    var left = copies_of(title).filter(book => before.places[book] is not :reader(_))
    for request in line.filter(request => request.asked < town.now()) {
      offers = left.filter_map(book => match library.collection.places[book] {
        :reader(_) | :cart(_, :held(_)) => none
        :shelf(at) | :cart(at, _) => (try from_branch[Int(at)].at(request.pickup), book)
        :van(van) => (try from_van[Int(van)].at(request.pickup), book)
      })

      (soonest, _) = offers.min() else continue
      errand = library.errands.first_where(errand => errand.request == request) else {
        panic("a request has no copy, though one could reach it")
      }

      expect errand.arrival == soonest and offers.has((soonest, errand.book))
      if library.collection.places[errand.book] is :van(van) and calling_at(town, van) is some(at) {
        expect not timetable.arrivals(at, town.now() + 1).is_there_by(request.pickup, soonest)
      }

      left.retain(book => book != errand.book)
      checked += 1
    }
  }

  expect checked == library.errands.size
}

fn expect_bags_to_hold_the_loans(town: Town) {
  places = town.library.collection.places
  for household in town.households {
    for book in household.bag { expect places[book] == :reader(household.reader) }
  }

  expect places.count(place => place is :reader(_)) == town.households.sum(home => home.bag.size)
}

// Whatever is chosen, a tick leaves each van and branch with as many books as it would have with no
// choices, and with the same requested books and transfers.
fn expect_only_spares_to_differ(was: Library, next: Library) {
  if was.collection.first_to_go.all(chosen => chosen is none) { return }
  var plain = copy was
  for branch in Branch.all { plain.set_first_to_go(branch, none) }
  _ = plain.tick((_, _) => 0)

  (ours, theirs) = (next.collection, plain.collection)
  expect Van.all.all(van => ours.load_of(van) == theirs.load_of(van))
  expect Branch.all.all(branch => ours.room_at(branch) == theirs.room_at(branch))
  expect next.errands == plain.errands and ours.transfers == theirs.transfers
  for book in next.errands.map(errand => errand.book) + ours.transfers.keys() {
    expect ours.places[book] == theirs.places[book]
  }
}

// The library's turn is tried by itself, since readers change the stock straight after it.
fn expect_next_loads_to_be_right(town: Town) {
  var next = copy town.library
  _ = next.tick((_, _) => 0)
  expect_transfers_to_follow_the_rules(town.library, next)
  expect_only_spares_to_differ(town.library, next)
}

fn watch(edit town: Town, ticks: Int) {
  for _ in 0..ticks {
    expect_next_loads_to_be_right(town)
    before = copy town.library.collection
    town.tick()
    expect_carriers_to_be_present(before, town)
    expect_nobody_to_be_dropped(before, town)
    expect_arrivals_to_be_held(town)
    expect_nothing_to_be_stranded(town)
    expect_soonest_copies(before, town)
    expect_bags_to_hold_the_loans(town)
    expect_spares_to_follow_tastes(before, town)
  }
}

test "no meddling makes a book jump, strands one, or drops a request" (meddlings: [Meddling; 6]) {
  set_time_limit(300s)
  var town = opening.town()
  for meddling in meddlings {
    meddle(edit town, meddling)
    watch(edit town, 40)
  }
}

test "when every van is parked, they're emptied and the lines run out" {
  set_time_limit(300s)
  var town = opening.town()
  for van in Van.all { meddle(edit town, :round(van, [])) }
  watch(edit town, 5 * ticks_per_day + 1)
  expect town.library.collection.places.all(place => place is not :van(_) | :cart(_, :pulled))
  expect town.library.collection.lines.all(line => line.is_empty())
}

test "when the rounds are split in two and joined again, every line keeps moving" {
  set_time_limit(300s)
  var town = opening.town()
  town.set_round(:austen, [:observatory, :highgate, :wharf])
  town.set_round(:christie, [:old_market, :central, :foundry])
  watch(edit town, 5 * ticks_per_day + 1)
  expect town.library.collection.allotted.count(line => line is [none, some(_), ..]) > 0

  town.set_round(:dumas, [:wharf, :central])
  watch(edit town, ticks_per_day)
}

// Each branch's room is shared equally among the subjects.
fn town_full_of_goals() -> Town {
  var town = opening.town()
  for branch in Branch.all {
    for subject in Subject.all { expect town.set_goal(branch, subject, branch.room / 8) }
  }

  town
}

test "no meddling leads a transfer astray, in a town that's full of goals" (
  meddlings: [Meddling; 6],
) {
  set_time_limit(300s)
  var town = town_full_of_goals()
  for meddling in meddlings {
    meddle(edit town, meddling)
    watch(edit town, 40)
  }
}

test "transfers give way to requests on one crowded van, and none is stranded when it's parked" {
  set_time_limit(300s)
  var town = town_full_of_goals()
  watch(edit town, ticks_per_day)
  for van in Van.all {
    town.set_round(van, if van == :austen { Branch.all } else { [] })
  }

  var crowded = 0
  for _ in 0..12 {
    watch(edit town, 50)
    collection = town.library.collection
    is_left_behind = collection.places.any(place => place is :cart(_, :in_transit))
    if is_left_behind and collection.load_of(:austen) == 60 { crowded += 1 }
  }

  expect crowded > 3
  town.set_round(:austen, [])
  watch(edit town, ticks_per_day)
  expect town.library.collection.transfers.is_empty()
  expect town.library.collection.places.all(place => place is not :van(_) | :cart(_, :in_transit))
}

test "each branch's choice changes only which spares go, while commuters swell Central" {
  set_time_limit(300s)
  var town = opening.town()
  town.set_round(:dumas, [:central, :observatory])
  for branch in Branch.all {
    town.set_first_to_go(branch, Subject.all[Int(branch)])
    expect town.set_goal(branch, :poetry, 30)
    meddle(edit town, :commute(branch, :central))
  }

  var busiest = 0
  for _ in 0..3 * ticks_per_day {
    watch(edit town, 1)
    busiest = max(busiest, Van.all.sum(van => spares_on(town, van).size))
  }

  expect busiest > 40
}
