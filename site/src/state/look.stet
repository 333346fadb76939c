// What the Look tool has picked out: a book or a branch, whose card is open, or else a subject.
import shading { Vec2 }
import ../city/plan { circus }
import ../draw/focus { Focus }
import ../layout/pose { Pose, book_near }
import ../rules/catalog { Subject }
import ../rules/network { Branch }
import ./camera

pub var watched = Focus.everything
pub var is_card_on_left = false

// A card keeps to the far side of the map from `place`, or else stays where it is.
pub fn watch(focus: Focus, place: Vec2? = none) {
  put_card_away(() => {
    @watched = focus
    if place is some(at) { @is_card_on_left = camera.is_on_right(at) }
  })
}

pub fn watch_branch(branch: Branch) { watch(:branch(branch), place: circus(branch).center) }

// Choosing the subject that's already watched goes back to watching them all.
pub fn toggle_subject(subject: Subject) {
  watch(if @watched == :subject(subject) { :everything } else { :subject(subject) })
}

// `spines` are the books as they were seen.
pub fn watch_place(at: Vec2, spines: [Pose]) {
  reach = F32(5.0 / camera.placement.scale)
  book = book_near(spines, at, reach)
  found: Focus = match (book, plan.branch_under(at)) {
    (some(near), _) => :book(near)
    (none, some(branch)) => :branch(branch)
    (none, none) => :everything
  }

  watch(found, place: at)
}

// ## Keeping a refusal in sight

// The press that ends a refused entry might take the card away, and the reason with it. So the card
// is pinned until the next press begins.
var is_card_pinned = false

pub fn pin_card() { @is_card_pinned = true }
pub fn unpin_card() { @is_card_pinned = false }

// Every change that takes a card away is made through this. A pinned card is unpinned instead,
// since a screen reader's next click may come with no press of a pointer or a key.
pub fn put_card_away(change: fn()) {
  if @is_card_pinned { unpin_card() } else { change() }
}
