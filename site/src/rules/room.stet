// Why goals never leave an overflowing branch with no spare to send. None of this code runs.
import ./catalog {
  Subject, book_count, copies_per_title, subject_count, title_in, titles_of, titles_per_subject,
}
import ./collection { Collection }
import ./goals
import ./network { Branch }
import ./terms

// With no duplicates it has as many titles as books, which is more than its goals can add up to.
pub proof fn overflow_is_above_a_goal(collection: Collection, branch: Branch) {
  require not terms.has_duplicates(collection, branch)
  claim if collection.room_at(branch) < 0 {
    any book in 0..book_count {
      collection.places[book].stocked_at() == branch
        and terms.is_above_goal(collection, branch, book)
    }
  }

  goals.fit_in_room(collection.goals, branch)
  subjects_hold_the_stock(collection, branch, subject_count)
  prove stock_before(collection, branch, catalog.title_count)
    == branch.room - collection.room_at(branch)
  if collection.room_at(branch) < 0 {
    prove any subject: Subject {
      terms.titles_stocked(collection, branch, subject) > collection.goals.at(branch, subject)
    }

    prove every subject: Subject {
      if terms.titles_stocked(collection, branch, subject) > 0 {
        any book in 0..book_count {
          collection.places[book].stocked_at() == branch
            and catalog.subject_of(catalog.title_of(book)) == subject
        }
      }
    }
  }
}

// How many books a branch stocks of the first so many titles.
spec fn stock_before(collection: Collection, branch: Branch, titles: Int) -> Int {
  collection.places[..titles * copies_per_title].count(place => place.stocked_at() == branch)
}

proof fn subjects_hold_the_stock(collection: Collection, branch: Branch, subjects: Int) {
  require 0 <= subjects <= subject_count and not terms.has_duplicates(collection, branch)
  claim stock_before(collection, branch, subjects * titles_per_subject)
    <= Subject.all[..subjects].sum(subject => terms.titles_stocked(collection, branch, subject))

  if subjects > 0 {
    subjects_hold_the_stock(collection, branch, subjects - 1)
    titles_hold_the_stock(collection, branch, Subject.all[subjects - 1], titles_per_subject)
  }
}

proof fn titles_hold_the_stock(
  collection: Collection,
  branch: Branch,
  subject: Subject,
  titles: Int,
) {
  require 0 <= titles <= titles_per_subject and not terms.has_duplicates(collection, branch)

  spec first = Int(subject) * titles_per_subject
  claim stock_before(collection, branch, first + titles) - stock_before(collection, branch, first)
    <= titles_of(subject)[..titles].count(title => terms.stocks_title(collection, branch, title))

  if titles > 0 {
    titles_hold_the_stock(collection, branch, subject, titles - 1)
    one_copy_at_most(collection, branch, first + titles - 1)
  }
}

proof fn one_copy_at_most(collection: Collection, branch: Branch, title: Int) {
  require 0 <= title < catalog.title_count and not terms.has_duplicates(collection, branch)
  claim stock_before(collection, branch, title + 1) - stock_before(collection, branch, title)
    <= Int(terms.stocks_title(collection, branch, title))
}
