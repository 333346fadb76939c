// What each branch is short of, and which duplicate is to be sent to it next.
import ./catalog { Book, Subject, Title, book_count, copies_of, subject_of, title_of, titles_of }
import ./collection { Collection }
import ./laws
import ./network { Branch }

// Whether no copy is in the branch's stock, or on its way there as a transfer.
fn lacks(collection: Collection, branch: Branch, title: Title) -> Bool {
  claim result == laws.lacks(collection, branch, title)

  not copies_of(title).any(book => match collection.places[book] {
    :shelf(here) | :cart(here, :returns) => here == branch
    :van(_) | :cart(_, :in_transit) => collection.transfers.get(book) == branch
    else => false
  })
}

// The goal, less the subject's titles that the branch doesn't lack.
fn shortfall(collection: Collection, branch: Branch, subject: Subject) -> Int {
  claim result == laws.shortfall(collection, branch, subject)

  collection.goals.at(branch, subject)
    - titles_of(subject).count(title => not lacks(collection, branch, title))
}

// The titles of a subject that a branch has two or more copies of.
fn duplicated(collection: Collection, branch: Branch, subject: Subject) -> List<Title> {
  titles_of(subject).filter(title => collection.copies_at(branch, title) > 1)
}

// Whether a branch has a shortfall, and none of the `sources` has a duplicate that would lessen it.
pub fn is_out_of_reach(
  collection: Collection,
  branch: Branch,
  subject: Subject,
  sources: [Branch],
) -> Bool {
  shortfall(collection, branch, subject) > 0 and not sources.any(from => {
    duplicated(collection, from, subject).any(title => lacks(collection, branch, title))
  })
}

pub data Transfer { book: Book, to: Branch }

// `title` is the one that would be sent for this shortfall.
data Need { branch: Branch, subject: Subject, shortfall: Int, title: Title }

// A duplicate from this branch, for the largest shortfall that it can lessen at any of the
// `destinations`. Ties go to the first branch, then subject, and then to the title with most
// copies.
pub fn choose(collection: Collection, from: Branch, destinations: [Branch]) -> Transfer? {
  needs = Subject.all.flat_map(subject => needs_in(subject, collection, from, destinations))
  need = try needs.min_by(need => (-need.shortfall, Int(need.branch), Int(need.subject)))
  book = copies_of(need.title).first_where(book => collection.places[book].stocked_at() == from)
  Transfer { book: book else panic("a duplicate isn't in stock"), to: need.branch }
}

// The shortfalls in one subject that this branch's duplicates can lessen.
fn needs_in(
  subject: Subject,
  collection: Collection,
  from: Branch,
  destinations: [Branch],
) -> List<Need> {
  with_goals = destinations.filter(branch => collection.goals.at(branch, subject) > 0)
  if with_goals.is_empty() { return [] }

  offered = duplicated(collection, from, subject)
  with_goals.filter_map(branch => {
    wanted = offered.filter(title => lacks(collection, branch, title))
    title = try wanted.max_by(title => collection.copies_at(from, title))
    need = Need { branch, subject, shortfall: shortfall(collection, branch, subject), title }
    if need.shortfall > 0 { need } else { none }
  })
}
