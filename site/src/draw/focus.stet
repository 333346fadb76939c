import shading { Vec2 }
import ../rules/catalog { Book, Subject, subject_of, title_of }
import ../rules/network { Branch, Van }
import ../town/town { Brush }

// What the visitor is attending to, which the picture brings out. While a round is being drawn,
// `pen` has its latest stop and the pointer.
pub type Focus =
  | everything
  | subject(Subject)
  | branch(Branch)
  | book(Book)
  | round(Van, pen: (Branch, Vec2)?)
  | tastes(Brush?)
  | commutes(Brush?)

// How brightly a book is lit, from 0 to 1.
pub fn Focus.light_on(self, book: Book) -> F32 {
  match self {
    :subject(subject) if subject != subject_of(title_of(book)) => 0.05
    :book(followed) if title_of(followed) != title_of(book) => 0.2
    else => 1
  }
}
