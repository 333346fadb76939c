import ../city/plan { circus }
import ../town/opening
import ./pose { book_near }

fn nearest_branch(at: Vec2) -> Branch {
  Branch.all.min_by(branch => circus(branch).distance_to(at)) else panic("there are no branches")
}

test "every book is drawn with whatever has it" {
  var town = opening.town()
  for _ in 0..8 {
    town.run(37)
    layout = Layout(town, 0.5)
    for book, place in town.library.collection.places {
      at = layout.books[book].at
      expect layout.books[book].length > 5 and layout.books[book].width > 0
      expect match place {
        :shelf(branch) => nearest_branch(at) == branch
        :cart(branch, cart) => (at - cart_stance(branch, cart_number(cart)).at).length() < 14
        :van(van) =>
          layout.convoys[Int(van)].trailers.any(trailer => (at - trailer.at).length() < 14)
        :reader(reader) => {
          home = town.households[reader]
          (at - (traffic.walker(town, home, 0.5)?.at else home.house.at)).length() < 10
        }
      }
    }
  }
}

test "a van is at the gate when it calls, and never jumps" {
  var town = opening.town()
  var before = traffic.convoy(town, :austen, 0).cab.at, calls = 0
  for _ in 0..600 {
    town.tick()
    (hop, at) = (town.library.fleet.duty(:austen).hop, traffic.convoy(town, :austen, 0).cab.at)
    expect (at - before).length() < 16
    if hop.leaves == town.now() {
      expect (at - circus(hop.from).gate()).length() < 8
      calls += 1
    }

    before = at
  }

  expect calls > 4
}

test "a reader walks from their house to the desk" {
  var town = opening.town()
  home = town.households.first_where(home => home.doing is :going(_, _)) else panic("nobody is out")
  :going(walk, branch) = home.doing else panic("they're not going")
  expect walk.route.at(0) == home.house.at
  while town.households[home.reader].doing is :going(_, _) { town.tick() }
  at = traffic.walker(town, town.households[home.reader], 0)?.at else panic("they've vanished")
  expect (at - circus(branch).desk()).length() < 5
}

test "a shelved book can be picked out from its neighbors" {
  town = opening.town()
  layout = Layout(town, 0)
  for book in 0..book_count by 13 {
    if town.library.collection.places[book] is not :shelf(_) { continue }
    pose = layout.books[book]
    expect book_near(layout.books, pose.at + pose.up * (pose.length / 4), 3) == book
  }

  expect book_near(layout.books, circus(:central).center, 3) is none
}
