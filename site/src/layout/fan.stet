// A branch's shelves are a fan with three tiers. Each subject has a wedge of it, and the fan opens
// wider the more books it has.
import math { tau }
import shading { Vec2, direction, random }
import ../city/plan { Circus, circus }
import ../rules/catalog { Book, Subject, copies_per_title, subject_of, title_of }
import ../rules/network { Branch }
import ./pose { Pose }

// How wide the fan of a full branch is. One that overflows opens further, and then grows.
pub const full_opening: F32 = tau * 0.64
const widest_opening: F32 = tau * 0.76

// The edges of the tiers, as shares of the circus's radius.
pub const tier_edges: [F32; 4] = [0.18, 0.39, 0.62, 0.9]

// The outer tiers are longer, so they get more of each title's copies.
const tier_of_copy: [Int; copies_per_title] = [0, 1, 1, 2, 2, 2]

fn tier_of(book: Book) -> Int { tier_of_copy[book % copies_per_title] }

// `shelved` has to be in the catalog's order, and the poses are in the same order.
pub fn arrange(branch: Branch, shelved: [Book]) -> List<Pose> {
  natural_opening = full_opening * F32(shelved.size) / F32(branch.room)
  opening = min(natural_opening, widest_opening)
  swelling = min(max(natural_opening / widest_opening, 1).sqrt(), 1.8)
  outline = Circus { ..circus(branch), radius: circus(branch).radius * swelling }

  var poses = List<Pose>(), start = -tau / 4 - opening / 2
  for subject in Subject.all {
    books = shelved.filter(book => subject_of(title_of(book)) == subject)
    wedge = opening * F32(books.size) / F32(max(shelved.size, 1))
    poses.append(fill_wedge(outline, books, start, wedge))
    start += wedge
  }

  poses
}

fn fill_wedge(outline: Circus, books: [Book], start: F32, wedge: F32) -> List<Pose> {
  var counts = [0; 3], placed = [0; 3], poses = List<Pose>()
  for book in books { counts[tier_of(book)] += 1 }
  for book in books {
    tier = tier_of(book)
    slot = wedge / F32(counts[tier])
    poses.push(stand(outline, book, start + slot * (F32(placed[tier]) + 0.5), slot))
    placed[tier] += 1
  }

  poses
}

// A book stands on the inner edge of its tier, and takes up the angle `slot` if it's thick enough.
fn stand(outline: Circus, book: Book, angle: F32, slot: F32) -> Pose {
  (foot, ceiling) = (tier_edges[tier_of(book)], tier_edges[tier_of(book) + 1])
  length = (ceiling - foot) * outline.radius * (0.72 + random(title_of(book)) * 0.22)
  radius = foot * outline.radius + length / 2
  up = direction(angle)
  Pose {
    at: outline.center + up * radius,
    up,
    length,
    width: min(slot * radius * 0.92, 4.6),
    flare: length / 2 / radius,
  }
}
