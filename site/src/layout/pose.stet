import shading { Vec2, mix }
import ../rules/catalog { Book }

// Where a book's spine is, and its shape. `up` points from its foot to its head. In a fan, a spine
// is wider at its head than in its middle by the share `flare`.
pub data Pose { at: Vec2, up: Vec2, length: F32, width: F32, flare: F32 = 0 }

pub fn Pose.mix(self, other: Pose, t: F32) -> Pose {
  Pose {
    at: @at.mix(other.at, t),
    up: @up.mix(other.up, t).normalize() else other.up,
    length: mix(@length, other.length, t),
    width: mix(@width, other.width, t),
    flare: mix(@flare, other.flare, t),
  }
}

// How far a place is from the spine. It's negative on the spine itself.
pub fn Pose.distance_to(self, at: Vec2) -> F32 {
  along = (at - @at).dot(@up).abs() - @length / 2
  across = (at - @at).dot(@up.perpendicular()).abs() - @width / 2
  max(along, across)
}

// The book that's nearest to a place, if any is within reach. `spines` has a pose for each book.
pub fn book_near(spines: [Pose], at: Vec2, reach: F32) -> Book? {
  book = try catalog.books().min_by(book => spines[book].distance_to(at))
  if spines[book].distance_to(at) < reach { book } else { none }
}
