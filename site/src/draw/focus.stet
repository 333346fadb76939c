import shading { Vec2 }
import ../rules/catalog { Book, Subject, subject_of, title_of }
import ../rules/network { Branch, Van }
import ../town/town { Brush }

// What the visitor is attending to, which the picture brings out. While a round is being drawn,
// `pen` has its latest stop and the pointer.
pub type Focus =
  | everything
  | subject(Subject)
  | branch(Branch)
  | round(Van, pen: (Branch, Vec2)?)
  | tastes(Brush?)
  | commutes(Brush?)

// Whether this book should fade back.
pub fn Focus.passes_over(self, book: Book) -> Bool {
  self is :subject(chosen) and chosen != subject_of(title_of(book))
}
