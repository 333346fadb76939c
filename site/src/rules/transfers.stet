// What each branch is short of, and which duplicate is to be sent to it next.
import ./catalog { Book, Subject, Title, copies_of, title_of, titles_of }
import ./collection { Collection }
import ./laws
import ./network { Branch }

// Whether no copy is in the branch's stock, or on its way there as a transfer.
fn lacks(collection: Collection, branch: Branch, title: Title) -> Bool {
  claim result == laws.lacks(collection, branch, title)

  not copies_of(title).any(book => {
    collection.places[book].stocked_at() == branch or collection.transfers.get(book) == branch
  })
}

// The goal, less the subject's titles that the branch doesn't lack.
fn shortfall(collection: Collection, branch: Branch, subject: Subject) -> Int {
  claim result == laws.shortfall(collection, branch, subject)

  collection.goals.at(branch, subject)
    - titles_of(subject).count(title => not lacks(collection, branch, title))
}

// Of a subject's titles that `to` lacks and `from` has duplicates of, the one with most copies.
fn title_to_send(collection: Collection, from: Branch, to: Branch, subject: Subject) -> Title? {
  titles_of(subject)
    .filter(title => collection.copies_at(from, title) > 1 and lacks(collection, to, title))
    .max_by(title => collection.copies_at(from, title))
}

// Whether a branch has a shortfall, and none of the `sources` has a duplicate that would lessen it.
pub fn is_out_of_reach(
  collection: Collection,
  branch: Branch,
  subject: Subject,
  sources: [Branch],
) -> Bool {
  shortfall(collection, branch, subject) > 0
    and sources.all(from => title_to_send(collection, from, branch, subject) is none)
}

pub data Transfer { book: Book, to: Branch }

data Need { branch: Branch, subject: Subject, shortfall: Int, title: Title }

// A duplicate from this branch, for the largest shortfall that it can lessen at any of the
// `destinations`. Ties go to the first branch, and then to the first subject.
pub fn choose(collection: Collection, from: Branch, destinations: [Branch]) -> Transfer? {
  needs = destinations.flat_map(
    branch => Subject.all.filter_map(subject => need_at(collection, from, branch, subject))
  )
  need = try needs.min_by(need => (-need.shortfall, Int(need.branch), Int(need.subject)))
  book = copies_of(need.title).first_where(book => collection.places[book].stocked_at() == from)
  Transfer { book: book else panic("a duplicate isn't in stock"), to: need.branch }
}

fn need_at(collection: Collection, from: Branch, branch: Branch, subject: Subject) -> Need? {
  if collection.goals.at(branch, subject) == 0 { return none }
  missing = shortfall(collection, branch, subject)
  if missing <= 0 { return none }
  Need {
    branch,
    subject,
    shortfall: missing,
    title: try title_to_send(collection, from, branch, subject),
  }
}
