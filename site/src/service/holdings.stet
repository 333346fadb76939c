// How a branch stands against its goals.
import ../rules/catalog { Subject, subject_of, title_of }
import ../rules/network { Branch }
import ../rules/transfers
import ./library { Library }

// One subject at one branch. `titles` counts those in stock, and `on_the_way` counts transfers.
pub data Holding {
  subject: Subject,
  titles: Int,
  goal: Int,
  on_the_way: Int,
  is_out_of_reach: Bool,
}

// What's within reach goes by the rounds as they are now. A van that left on this tick has been
// loaded already, so the soonest that a duplicate can set out is the next.
pub fn of_branch(library: Library, branch: Branch) -> List<Holding> {
  (collection, timetable) = (library.collection, library.timetable())
  sources =
    Branch.all.filter(from => timetable.arrivals(from, library.now + 1).at(branch) is not none)
  Subject.all.map(subject => Holding {
    subject,
    titles: collection.titles_at(branch, subject),
    goal: collection.goals.at(branch, subject),
    on_the_way: collection.transfers.count(
      (book, to) => to == branch and subject_of(title_of(book)) == subject
    ),
    is_out_of_reach: transfers.is_out_of_reach(collection, branch, subject, sources),
  })
}
