// Where each book belongs in the picture.
import shading { vec2 }
import ../city/plan { circus }
import ../rules/catalog { Book, book_count }
import ../rules/network { Branch, branch_count }
import ../town/town { Town }
import ./fan
import ./pose { Pose }
import ./rack { carts_per_branch, cart_number, cart_stance, in_rack }

// A pose for each book, in the catalog's order.
pub fn poses(town: Town) -> List<Pose> {
  var poses = List.filled(book_count, Pose { at: vec2(0, 0), up: vec2(0, -1), length: 0, width: 0 })
  var shelves: List<List<Book>> = List.filled(branch_count, [])
  var carts: List<List<Book>> = List.filled(branch_count * carts_per_branch, [])
  for book, place in town.library.collection.places {
    match place {
      :shelf(branch) => shelves[Int(branch)].push(book)
      :cart(branch, cart) => carts[Int(branch) * carts_per_branch + cart_number(cart)].push(book)
      :van(van) => poses[book].at = circus(town.library.fleet.duty(van).hop.to).gate()
      :reader(reader) => poses[book].at = town.households[reader].house.at
    }
  }

  for branch in Branch.all {
    shelved = shelves[Int(branch)]
    for k, pose in fan.arrange(branch, shelved) { poses[shelved[k]] = pose }
  }

  for number, books in carts {
    stance = cart_stance(Branch.all[number / carts_per_branch], number % carts_per_branch)
    for k, book in books { poses[book] = in_rack(stance, book, k, books.size) }
  }

  poses
}
