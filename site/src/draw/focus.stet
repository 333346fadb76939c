import ../rules/catalog { Book, Subject, subject_of, title_of }
import ../town/town { Brush }

// What the visitor is attending to, which the picture brings out.
pub type Focus = everything | subject(Subject) | tastes(Brush?) | commutes(Brush?)

// Whether this book should fade back.
pub fn Focus.passes_over(self, book: Book) -> Bool {
  self is :subject(chosen) and chosen != subject_of(title_of(book))
}
