import ../city/plan
import ../rules/network { ticks_per_day }
import ./census
import ./helpers { around, spares_on }

// The subjects run in thin stripes, so that every branch has some of each taste. Nobody likes
// poetry until a test paints it, since branches that compete for a subject have to share it.
fn plain_town() -> Town {
  Town(1, at => Subject.all[(at.x / 10).to_int_clamped().floor_mod(7)])
}

fn town_with_one_round() -> Town {
  var town = plain_town()
  town.set_round(:austen, Branch.all)
  town
}

test "every branch starts with an even mix of subjects" {
  town = plain_town()
  for branch in Branch.all {
    stock = town.library.collection.stock_at(branch)
    counts = Subject.all.map(subject => stock.count(book => subject_of(title_of(book)) == subject))
    expect counts.min() == counts.max() and counts[0] > 30
  }
}

test "the books in readers' bags are just the ones that the collection says they have" {
  var town = town_with_one_round()
  for _ in 0..10 {
    town.run(ticks_per_day)
    places = town.library.collection.places
    for household in town.households {
      expect household.bag.all(book => places[book] == :reader(household.reader))
    }

    on_loan = places.count(place => place is :reader(_))
    expect on_loan > 100 and on_loan == town.households.sum(household => household.bag.size)
  }
}

test "every loan comes back, and every hold is collected" {
  var town = town_with_one_round()

  // A commuter may hear of a hold on the way to another branch, and still has to fetch it.
  if each(false, true) {
    town.paint_commute(Brush { center: plan.middle, radius: 2000 }, :central)
  }

  town.run(5 * ticks_per_day)
  out = copy town.library.collection.places
  var waiting = catalog.books().filter(book => out[book] is :reader(_) | :cart(_, :held(_)))
  expect waiting.any(book => out[book] is :cart(_, _))

  for _ in 0..50 {
    town.run(ticks_per_day / 10)
    waiting.retain(book => town.library.collection.places[book] == out[book])
  }

  expect waiting == []
}

test "with no vans and no commutes, every book goes home" {
  var town = plain_town()
  town.run(5 * ticks_per_day)
  for branch in Branch.all {
    expect town.library.collection.stock_at(branch).all(book => town.homes[book] == branch)
  }
}

test "a branch's shelves take on the taste that's painted around it" {
  var town = town_with_one_round()
  town.paint_taste(around(:wharf), :poetry)
  town.run(20 * ticks_per_day)
  counts = census.of_branch(town, :wharf).stock
  poetry = counts[Int(Subject.poetry)]
  expect counts.count(other => 2 * other > poetry) == 1
}

test "a commute drains one branch into another" {
  var town = plain_town()
  town.paint_commute(around(:wharf), :larkfield)
  town.run(15 * ticks_per_day)
  expect town.library.collection.room_at(:wharf) > 100
  expect town.library.collection.room_at(:larkfield) < -100
}

// Everybody reads history, apart from those around Larkfield and the Foundry. Commuters fill
// Larkfield with history, and then a van takes one load of spares from there to the Foundry.
fn spares_from_larkfield(at_larkfield: Subject, at_foundry: Subject) -> List<Subject> {
  var town = Town(1, _ => :history)
  town.paint_taste(around(:larkfield), at_larkfield)
  town.paint_taste(around(:foundry), at_foundry)
  town.paint_commute(around(:wharf), :larkfield)
  town.run(10 * ticks_per_day)
  town.set_round(:austen, [:larkfield, :foundry])
  while town.library.fleet.duty(:austen).hop.from != :larkfield { town.tick() }
  spares_on(town, :austen)
}

test "a branch keeps what its streets like, and sends what the next stop's streets like" {
  for (kept, sent) in [(Subject.poetry, Subject.travel), (:travel, :poetry)] {
    spares = spares_from_larkfield(kept, sent)
    expect spares.size > 30 and not spares.has(kept) and spares.has(sent)
  }
}

// The brush is 70 pixels in radius, so these reach across a window of 4,000.
test "a stroke of any length, with a brush of any size, covers every house that it crosses" {
  home = plain_town().households[0]
  for radius in [F32(8.75), 12, 17.5, 35, 85] {
    for tenths in 1..600 by 7 {
      span = shading.direction(F32(tenths)) * (radius * F32(tenths) / 10)
      for share in [F32(0), 0.13, 0.25, 0.5, 0.81, 1] {
        brush = Brush { center: home.house.at - span * share, radius }
        dabs = brush.dragged_to(brush.center + span)
        expect dabs.any(center => Brush { center, radius }.covers(home))
      }
    }
  }
}

test "a commute can be painted out, and none leads to a household's own branch" {
  var town = plain_town()
  town.paint_commute(around(:wharf), :wharf)
  expect town.households.all(home => home.commute != home.house.local)
  expect town.households.any(home => home.commute == :wharf)

  town.paint_commute(around(:wharf), none)
  expect town.households.all(home => home.commute is none)
}

test "requests that the visitor makes are collected, each by a different household" {
  var town = town_with_one_round()
  poem = catalog.title_in(:poetry, 40)
  for _ in 0..3 { expect town.request(poem, :foundry) }
  readers = town.library.collection.lines[poem].map(request => request.reader)
  expect Set.of(readers).size == 3

  var served = Set<Size>()
  for _ in 0..6 * ticks_per_day {
    town.tick()
    for reader in readers {
      if town.households[reader].bag.any(book => title_of(book) == poem) { served.add(reader) }
    }
  }

  expect served.size == 3 and readers.all(reader => town.households[reader].house.local == :foundry)
}

test "a reader who gives up has waited five days, and is free to ask again" {
  var town = plain_town()
  elsewhere = catalog.books().first_where(book => {
    catalog.copies_of(title_of(book)).all(one => town.homes[one] != :foundry)
  })

  title = title_of(elsewhere else panic("the Foundry has every title"))
  expect town.request(title, :foundry)
  reader = town.library.collection.lines[title][0].reader
  town.run(5 * ticks_per_day)
  expect town.library.collection.lines[title].is_empty()
  expect town.chronicle.days_per_request() == 5.0

  expect town.request(title, :foundry)
  expect town.library.collection.lines[title][0].reader == reader
}
