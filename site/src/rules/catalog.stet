// What the library owns. Books are numbered by subject and then by title, so a list of them in
// order is also in the order of a shelf.

pub table Subject | label: Str {
  romance         | "Romance"
  cookery         | "Cookery"
  history         | "History"
  nature          | "Nature"
  travel          | "Travel"
  science         | "Science"
  mystery         | "Mystery"
  poetry          | "Poetry"
}

pub const subject_count = 8
pub const titles_per_subject = 54
pub const copies_per_title = 6
pub const books_per_subject = titles_per_subject * copies_per_title
pub const title_count = subject_count * titles_per_subject
pub const book_count = title_count * copies_per_title

pub type Title = Int where 0 <= it < title_count

// A book is one copy of a title.
pub type Book = Int where 0 <= it < book_count

pub fn books() -> List<Book> {
  claim result.size == book_count and every book in 0..book_count { result[book] == book }

  List.filled_by(book_count, book => book)
}

pub fn title_of(book: Book) -> Title { book / copies_per_title }

pub fn subject_of(title: Title) -> Subject { Subject.all[title / titles_per_subject] }

pub fn title_in(subject: Subject, rank: Int) -> Title {
  require 0 <= rank < titles_per_subject

  Int(subject) * titles_per_subject + rank
}

pub fn titles_of(subject: Subject) -> List<Title> {
  claim result.size == titles_per_subject
  claim every rank in 0..titles_per_subject { result[rank] == title_in(subject, rank) }
  claim every title in 0..title_count { result.has(title) == (subject_of(title) == subject) }

  List.filled_by(titles_per_subject, rank => title_in(subject, rank))
}

pub fn copies_of(title: Title) -> [Book; copies_per_title] {
  claim every book in 0..book_count { result.has(book) == (title_of(book) == title) }

  first = title * copies_per_title
  [first, first + 1, first + 2, first + 3, first + 4, first + 5]
}

expect Subject.all.size == subject_count
expect subject_of(title_in(:travel, 53)) == :travel
expect copies_of(2) == [12, 13, 14, 15, 16, 17]
