// What each branch is short of, and which duplicate is to be sent to it next.
import ./catalog {
  Book, Subject, Title, book_count, copies_of, subject_of, title_count, title_of, titles_of,
}
import ./collection { Collection }
import ./network { Branch }
import ./terms

// Whether no copy is in the branch's stock, or on its way there as a transfer.
fn lacks(collection: Collection, branch: Branch, title: Title) -> Bool {
  claim result == terms.lacks(collection, branch, title)

  not copies_of(title).any(book => match collection.places[book] {
    :shelf(here) | :cart(here, :returns) => here == branch
    :van(_) | :cart(_, :in_transit) => collection.transfers.get(book) == branch
    else => false
  })
}

// The goal, less the subject's titles that the branch doesn't lack.
fn shortfall(collection: Collection, branch: Branch, subject: Subject) -> Int {
  claim result == terms.shortfall(collection, branch, subject)

  collection.goals.at(branch, subject)
    - titles_of(subject).count(title => not lacks(collection, branch, title))
}

// The titles of a subject that a branch has two or more copies of.
fn duplicated(collection: Collection, branch: Branch, subject: Subject) -> List<Title> {
  claim every title in 0..title_count {
    result.has(title)
      == (subject_of(title) == subject and terms.copies_stocked(collection, branch, title) > 1)
  }

  titles_of(subject).filter(title => collection.copies_at(branch, title) > 1)
}

// One branch has a duplicate of the title, and the other lacks it and has a shortfall in its
// subject.
spec fn would_help(collection: Collection, from: Branch, to: Branch, title: Title) -> Bool {
  terms.copies_stocked(collection, from, title) > 1
    and terms.lacks(collection, to, title)
    and terms.shortfall(collection, to, subject_of(title)) > 0
}

// Of two transfers that would help, the one that ranks lower goes first.
spec fn rank(
  collection: Collection,
  from: Branch,
  to: Branch,
  title: Title,
) -> (Int, Int, Int, Int) {
  subject = subject_of(title)
  (
    -terms.shortfall(collection, to, subject),
    Int(to),
    Int(subject),
    -terms.copies_stocked(collection, from, title),
  )
}

// Whether a branch has a shortfall, and none of the `sources` has a duplicate that would lessen it.
pub fn is_out_of_reach(
  collection: Collection,
  branch: Branch,
  subject: Subject,
  sources: [Branch],
) -> Bool {
  spec can_be_helped = any from in sources {
    any title in 0..title_count {
      subject_of(title) == subject and would_help(collection, from, branch, title)
    }
  }

  claim result == (terms.shortfall(collection, branch, subject) > 0 and not can_be_helped)

  shortfall(collection, branch, subject) > 0 and not sources.any(from => {
    duplicated(collection, from, subject).any(title => lacks(collection, branch, title))
  })
}

pub data Transfer { book: Book, to: Branch }

// `title` is the one that would be sent for this shortfall.
data Need { branch: Branch, subject: Subject, shortfall: Int, title: Title }

// A duplicate from this branch, for the largest shortfall that it can lessen at any of the
// `destinations`. Ties go to the first branch, then subject, and then to the title with most
// copies.
pub fn choose(collection: Collection, from: Branch, destinations: [Branch]) -> Transfer? {
  claim if result is some(sent) {
    collection.places[sent.book].stocked_at() == from
      and destinations.has(sent.to)
      and would_help(collection, from, sent.to, title_of(sent.book))
  }

  claim if result is some(sent) { collection.has_twin_at(sent.book, from) }
  claim every to in destinations {
    every title in 0..title_count {
      if would_help(collection, from, to, title) {
        result is some(sent)
          and rank(collection, from, sent.to, title_of(sent.book))
            <= rank(collection, from, to, title)
      }
    }
  }

  needs = Subject.all.flat_map(subject => needs_in(subject, collection, from, destinations))
  prove every to in destinations {
    every title in 0..title_count {
      if would_help(collection, from, to, title) {
        any need in needs { need.branch == to and need.subject == subject_of(title) }
      }
    }
  }

  prove every need in needs {
    need.subject == subject_of(need.title)
      and need.shortfall == terms.shortfall(collection, need.branch, need.subject)
  }

  need = try needs.min_by(need => (-need.shortfall, Int(need.branch), Int(need.subject)))
  prove every other in needs {
    (-need.shortfall, Int(need.branch), Int(need.subject))
      <= (-other.shortfall, Int(other.branch), Int(other.subject))
  }

  prove every title in 0..title_count {
    if subject_of(title) == need.subject and would_help(collection, from, need.branch, title) {
      terms.copies_stocked(collection, from, title)
        <= terms.copies_stocked(collection, from, need.title)
    }
  }

  book = copies_of(need.title).first_where(book => collection.places[book].stocked_at() == from)
  Transfer { book: book else panic("a duplicate isn't in stock"), to: need.branch }
}

// The shortfalls in one subject that this branch's duplicates can lessen.
fn needs_in(
  subject: Subject,
  collection: Collection,
  from: Branch,
  destinations: [Branch],
) -> List<Need> {
  claim every need in result {
    destinations.has(need.branch)
      and need.subject == subject
      and subject_of(need.title) == subject
      and need.shortfall == terms.shortfall(collection, need.branch, subject)
      and would_help(collection, from, need.branch, need.title)
  }

  claim every need in result {
    every title in 0..title_count {
      if subject_of(title) == subject and would_help(collection, from, need.branch, title) {
        terms.copies_stocked(collection, from, title)
          <= terms.copies_stocked(collection, from, need.title)
      }
    }
  }

  claim every to in destinations {
    every title in 0..title_count {
      if subject_of(title) == subject and would_help(collection, from, to, title) {
        any need in result { need.branch == to }
      }
    }
  }

  with_goals = destinations.filter(branch => collection.goals.at(branch, subject) > 0)
  if with_goals.is_empty() { return [] }

  offered = duplicated(collection, from, subject)
  with_goals.filter_map(branch => {
    wanted = offered.filter(title => lacks(collection, branch, title))
    title = try wanted.max_by(title => collection.copies_at(from, title))
    need = Need { branch, subject, shortfall: shortfall(collection, branch, subject), title }
    if need.shortfall > 0 { need } else { none }
  })
}
