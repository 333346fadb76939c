import ../rules/network { Branch, Van, ticks_per_day }
import ./helpers { Copies, library_of, other_books, run }

// Title 0 has a copy at each of these branches. All the other titles are at Central, so there are
// always spares for the vans.
fn one_copy_at(branches: [Branch]) -> List<Copies> {
  branches.map(branch => (0, branch, 1)) + other_books(catalog.book_count - 6, :central)
}

fn ask_at(edit library: Library, pickups: [Branch]) {
  for reader, pickup in pickups { library.request(0, reader, pickup) }
}

test "a copy that a later request has is still free, and one that an earlier request has isn't" {
  var library = library_of(one_copy_at([:highgate]))
  library.set_round(:austen, [:highgate, :observatory])
  ask_at(edit library, [:foundry, :observatory, :foundry])
  run(edit library, ticks_per_day)
  expect of_line(library, 0) is [:cut_off, :held_up(_), :no_copy]

  library.set_round(:austen, [:highgate, :observatory, :foundry])
  run(edit library, 1)
  expect of_line(library, 0) is [:waits_for_copy(_), :no_copy, :no_copy]
}

test "a branch that no van serves isn't cut off from copies that are lent or held" {
  var library = library_of(one_copy_at(each([], [Branch.wharf])))
  if library.collection.places[0] == :shelf(:wharf) { library.request(0, 8, :wharf) }
  ask_at(edit library, [:foundry])
  run(edit library, 1)
  expect of_line(library, 0) == [:no_copy]
}

test "before the clock moves, a request is cut off only if the rounds as they are can't reach it" {
  var library = library_of(one_copy_at([:highgate]))
  ask_at(edit library, [:wharf])
  expect of_line(library, 0) == [:cut_off]

  library.set_round(:austen, [:highgate, :wharf])
  expect of_line(library, 0) == [:no_copy]
}

test "a copy that's more than five days' ride away can't reach a request, until it's nearer" {
  var library = library_of(one_copy_at([:observatory]))
  zigzag = [Branch.highgate, :foundry, :wharf, :larkfield, :old_market, :observatory, :central]
  library.set_round(:austen, zigzag)
  ask_at(edit library, [:old_market])
  run(edit library, 1)
  expect of_line(library, 0) == [:cut_off]

  run(edit library, 4 * ticks_per_day)
  expect of_line(library, 0) is [:waits_for_copy(own)] and not own.request.lasts_until(own.arrival)
}

test "a request is held up by any ahead whose copy is due later, but not by one that's due with it" {
  var library = library_of(one_copy_at([:highgate, :highgate, :highgate, :highgate, :highgate]))
  library.set_round(:austen, [:highgate, :observatory, :foundry, :wharf])
  ask_at(edit library, [:foundry, :observatory, :observatory, :foundry, :wharf])
  run(edit library, 1)
  expect of_line(library, 0)
    is [:waits_for_copy(_), :held_up(_), :held_up(_), :waits_for_copy(_), :waits_for_copy(_)]
}

test "a request is filled when its copy is due if it waits for nothing else, and not otherwise" (
  copies: [Branch; 4],
  pickups: [Branch; 3],
  rounds: [[Branch; 3]; 2],
) {
  set_time_limit(120s)
  var library = library_of(one_copy_at(copies))
  for k, round in rounds { library.set_round(Van.all[k], round) }
  ask_at(edit library, pickups)
  run(edit library, 1)
  (line, outlooks) = (copy library.collection.lines[0], of_line(library, 0))

  var filled = Map<Size, Int>()
  while not library.collection.lines[0].is_empty() {
    for (reader, at, is_filled) in run(edit library, 1) {
      if is_filled { filled[reader] = at }
    }
  }

  for turn, request in line {
    time = filled.get(request.reader)
    match outlooks[turn] {
      :waits_for_copy(errand) if request.lasts_until(errand.arrival) =>
        expect time == errand.arrival
      :held_up(errand) => if time is some(at) { expect at > errand.arrival }
      else => expect time is none
    }
  }
}
