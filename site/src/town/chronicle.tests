import ../city/streets { Streets }
import ../rules/collection { Request }

fn quiet_library() -> Library { Library(Collection.new(_ => :wharf), Streets()) }

test "a long history is thinned out evenly, and keeps its beginning" {
  var library = quiet_library()
  var chronicle = Chronicle(library.collection)
  for tick in 1..=4800 {
    // One book leaves every 30 ticks, so the stock says when a survey was taken.
    if tick % 30 == 0 { expect library.lend(tick / 30, 1, :wharf) }
    notices = library.tick((_, _) => 0)
    chronicle.observe(library, notices)
  }

  expect chronicle.surveys.map(survey => survey.at(:wharf).sum())
    == List.filled_by(41, k => 2592 - 4 * k)
}

test "only the latest hundred requests count toward the usual wait" {
  library = quiet_library()
  var chronicle = Chronicle(library.collection)
  expect chronicle.days_per_request() == 0.0

  for asked in [-2400, -240, -480] {
    notice = Notice { request: Request { reader: 1, pickup: :wharf, asked }, is_filled: true }
    chronicle.observe(library, List.filled(50, notice))
  }

  expect chronicle.days_per_request() == 1.5
}

test "a book is stamped by each new branch that shelves it, and keeps its last eight stamps" {
  var library = quiet_library(), here = Branch.wharf
  var chronicle = Chronicle(library.collection)
  journey: List<Branch> = [
    :wharf, :foundry, :foundry, :central, :wharf, :highgate, :wharf, :central, :larkfield, :foundry,
  ]

  for next in journey {
    expect library.lend(5, 1, here)
    library.take_back(5, 1, next)
    while library.collection.places[5] is not :shelf(_) { _ = library.tick((_, _) => 0) }
    chronicle.observe(library, [])
    here = next
  }

  expect chronicle.travels[5] == journey[2..]
  expect chronicle.travels[6] == [:wharf]
}
