// Carts and trailers both hold a straight row of books.
import shading { Vec2, random, vec2 }
import ../city/plan { circus }
import ../city/route { Stance }
import ../rules/catalog { Book, title_of }
import ../rules/collection { Cart }
import ../rules/network { Branch }
import ./pose { Pose }

pub const rack_size = vec2(30, 14)
pub const carts_per_branch = 3

// Which of a branch's carts this is, from left to right. Books that wait for a van share the last.
pub table cart_number(cart: Cart) -> Int {
  :returns               => 0
  :held(_)               => 1
  :pulled or :in_transit => 2
}

// The carts stand side by side, in the gap at the bottom of the fan.
pub fn cart_stance(branch: Branch, number: Int) -> Stance {
  offset = vec2(F32(number - 1) * (rack_size.x + 6), circus(branch).radius * 0.6)
  Stance { at: circus(branch).center + offset, heading: vec2(1, 0) }
}

// The pose of the book at `position` in a row of `count`, which is squeezed if it has to be.
pub fn in_rack(rack: Stance, book: Book, position: Int, count: Int) -> Pose {
  pitch = (rack_size.x - 3) / F32(max(count, 10))
  Pose {
    at: rack.at + rack.heading * (pitch * (F32(position) + 0.5) - (rack_size.x - 3) / 2),
    up: -rack.heading.perpendicular(),
    length: (rack_size.y - 2.5) * (0.82 + random(title_of(book)) * 0.18),
    width: pitch * 0.9,
  }
}
