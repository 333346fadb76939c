// Where everything that moves belongs in the picture.
import shading { Vec2, vec2 }
import ../city/route { Stance }
import ../rules/catalog { Book, book_count }
import ../rules/network { Branch, Van, branch_count }
import ../town/household { Household }
import ../town/town { Town }
import ./fan
import ./pose { Pose }
import ./rack { cart_number, cart_stance, carts_per_branch, in_rack }
import ./traffic { Convoy, books_per_trailer }

// `books` has a pose for each book, and `convoys` has one for each van.
pub data Layout { books: List<Pose>, convoys: List<Convoy>, walkers: List<Stance> = [] }

pub fn Layout.new(town: Town, part_tick: F32) -> Layout {
  var layout = Layout {
    books: List.filled(book_count, Pose { at: vec2(0, 0), up: vec2(0, -1), length: 0, width: 0 }),
    convoys: Van.all.map(van => traffic.convoy(town, van, part_tick)),
  }

  groups = group_books(town)
  for branch in Branch.all { layout.fill_shelves(branch, groups.shelves[Int(branch)]) }
  for van in Van.all { layout.fill_trailers(van, groups.vans[Int(van)]) }
  for number, books in groups.carts {
    layout.fill_rack(
      cart_stance(Branch.all[number / carts_per_branch], number % carts_per_branch),
      books,
    )
  }

  for household in town.households {
    walker = traffic.walker(town, household, part_tick)
    if walker is some(stance) { layout.walkers.push(stance) }
    layout.place_loans(household, walker)
  }

  layout
}

// The books on each branch's shelves, on each cart and on each van.
data Groups { shelves: List<List<Book>>, carts: List<List<Book>>, vans: List<List<Book>> }

fn group_books(town: Town) -> Groups {
  var groups = Groups {
    shelves: List.filled(branch_count, []),
    carts: List.filled(branch_count * carts_per_branch, []),
    vans: List.filled(Van.all.size, []),
  }

  for book, place in town.library.collection.places {
    match place {
      :shelf(branch) => groups.shelves[Int(branch)].push(book)
      :cart(branch, cart) =>
        groups.carts[Int(branch) * carts_per_branch + cart_number(cart)].push(book)
      :van(van) => groups.vans[Int(van)].push(book)
      :reader(_) => {}
    }
  }

  groups
}

fn Layout.fill_shelves(edit self, branch: Branch, books: [Book]) {
  for k, pose in fan.arrange(branch, books) { @books[books[k]] = pose }
}

fn Layout.fill_trailers(edit self, van: Van, books: [Book]) {
  for k, trailer in copy @convoys[Int(van)].trailers {
    @fill_rack(trailer, books[k * books_per_trailer..min((k + 1) * books_per_trailer, books.size)])
  }
}

fn Layout.fill_rack(edit self, rack: Stance, books: [Book]) {
  for k, book in books { @books[book] = in_rack(rack, book, k, books.size) }
}

// A reader carries books behind them in the street, and lays them on the roof at home.
fn Layout.place_loans(edit self, household: Household, walker: Stance?) {
  for k, book in household.bag {
    @books[book] = if walker is some(stance) {
      at = stance.at - stance.heading * (3.4 + F32(k) * 2.8)
      Pose { at, up: stance.heading.perpendicular(), length: 7.5, width: 2.5 }
    } else {
      at = household.house.at + vec2((F32(k) - F32(household.bag.size - 1) / 2) * 2.8, 0)
      Pose { at, up: vec2(0, -1), length: 7, width: 2.5 }
    }
  }
}
