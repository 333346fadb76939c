// What the town remembers: how its shelves have changed, where each book has been, and how long
// requests have been taking.
import ../rules/catalog { book_count, subject_count, subject_of, title_of }
import ../rules/collection { Collection }
import ../rules/network { Branch, Tick, branch_count, ticks_per_day }
import ../service/library { Library, Notice }

const most_surveys = 64
const remembered_waits = 100
const remembered_travels = 8

// Each branch's stock, counted by subject.
pub type Survey { counts: List<List<Int>> }

pub fn Survey.new(collection: Collection) -> Survey {
  var counts = List.filled(branch_count, List.filled(subject_count, 0))
  for book, place in collection.places {
    branch = place.stocked_at() else continue
    counts[Int(branch)][Int(subject_of(title_of(book)))] += 1
  }

  Survey { counts }
}

pub fn Survey.at(self, branch: Branch) -> List<Int> { @counts[Int(branch)] }

// The surveys are `interval` ticks apart, and go right back to the start. `travels` has the last
// few branches that have shelved each book.
pub type Chronicle {
  pub readonly surveys: List<Survey>,
  pub readonly travels: List<List<Branch>>,
  interval: Tick = ticks_per_day / 8,
  waits: List<Tick> = [],
}

pub fn Chronicle.new(collection: Collection) -> Chronicle {
  var chronicle = Chronicle { surveys: [Survey(collection)], travels: List.filled(book_count, []) }
  chronicle.stamp_books(collection)
  chronicle
}

// This has to be called after every tick.
pub fn Chronicle.observe(edit self, library: Library, notices: [Notice]) {
  for notice in notices { @waits.push(library.now - notice.request.asked) }
  if @waits.size > remembered_waits { @waits.remove_range(0, @waits.size - remembered_waits) }
  @stamp_books(library.collection)
  if library.now % @interval == 0 { @add(Survey(library.collection)) }
}

fn Chronicle.stamp_books(edit self, collection: Collection) {
  for book, place in collection.places {
    :shelf(branch) = place else continue
    if @travels[book].last() == branch { continue }
    @travels[book].push(branch)
    if @travels[book].size > remembered_travels { _ = @travels[book].remove(0) }
  }
}

// Every other survey is dropped from time to time, so that a long visit takes no more memory.
fn Chronicle.add(edit self, take survey: Survey) {
  @surveys.push(survey)
  if @surveys.size <= most_surveys { return }
  @surveys = List.filled_by(most_surveys / 2 + 1, k => @surveys[2 * k])
  @interval *= 2
}

// The mean for the latest requests to end, including any whose readers gave up.
pub fn Chronicle.days_per_request(self) -> F64 {
  F64(@waits.sum()) / F64(max(@waits.size, 1) * ticks_per_day)
}
