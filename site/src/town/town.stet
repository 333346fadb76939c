// The whole town: its streets, its households and its library service.
import random { Rng }
import shading { Vec2 }
import ../city/lots { Lots, Tree }
import ../city/streets { Streets }
import ../rules/catalog { Book, Subject, Title, books_per_subject, subject_of, title_of }
import ../rules/collection { Collection }
import ../rules/goals { Goal }
import ../rules/network { Branch, Tick, Van }
import ../service/library { Library }
import ./chronicle { Chronicle }
import ./household { Household, has_its_loans }

// `homes` has the branch that bought each book. `tastes` counts the households around each branch
// that like each subject.
pub type Town {
  pub readonly map: Streets,
  pub readonly trees: List<Tree>,
  pub readonly homes: List<Branch>,
  pub readonly households: List<Household>,
  pub readonly library: Library,
  pub readonly tastes: List<List<Int>> = [],
  pub readonly chronicle: Chronicle,
  rng: Rng,
}
  // Each book that's on loan is in its reader's bag, and no other book is in anybody's.
  claim every reader in 0..@households.size {
    @households[reader].reader == reader and has_its_loans(@households[reader], @library.collection)
  }
  claim every place in @library.collection.places {
    if place is :reader(reader) { reader < @households.size }
  }
  // A town keeps the collection that it was founded with.
  claim every method { Collection.new never called }
  claim every method except [set_first_to_go] { Library.set_first_to_go never called }
  claim every method except [tick, run] { @now() == old @now() }

// Every branch starts with an even mix of subjects, and every van is parked.
pub fn Town.new(seed: Int, taste_at: fn(Vec2) -> Subject) -> Town {
  var rng = random.new(seed)
  map = Streets()
  lots = Lots(map)
  homes = deal_books(edit rng)

  var households = List<Household>()
  for reader, house in lots.houses {
    invariant households.size == reader
    invariant every k in 0..reader { households[k].reader == k and households[k].bag.is_empty() }

    households.push(Household(reader, house, taste_at(house.at), edit rng))
  }

  library = Library(Collection.new(book => homes[book]), map)
  chronicle = Chronicle(library.collection)
  var town = Town { map, trees: lots.trees, homes, households, library, chronicle, rng }
  town.count_tastes()
  town
}

// Each subject is shuffled, and shared out in proportion to the room that the branches have.
fn deal_books(edit rng: Rng) -> List<Branch> {
  slots = Branch.all.flat_map(branch => List.filled(branch.room, branch))
  var homes = List<Branch>()
  for _ in Subject.all {
    var share = List.filled_by(books_per_subject, k => slots[k * slots.size / books_per_subject])
    rng.shuffle(edit share)
    homes.extend(share)
  }

  homes
}

fn Town.count_tastes(edit self) {
  @tastes = List.filled(network.branch_count, List.filled(catalog.subject_count, 0))
  for household in @households {
    @tastes[Int(household.house.local)][Int(household.taste)] += 1
  }
}

pub fn Town.now(self) -> Tick { @library.now }

pub fn Town.tick(edit self) {
  claim @now() == old @now() + 1

  notices = @library.tick((branch, book) => @tastes[Int(branch)][Int(subject_of(title_of(book)))])
  for notice in notices {
    @households[notice.request.reader].hear(notice, @library.now)
  }

  for edit household in @households { household.tick(edit @library, @map, edit @rng) }
  @chronicle.observe(@library, notices)
}

pub fn Town.run(edit self, ticks: Int) {
  for _ in 0..ticks { @tick() }
}

pub fn Town.set_round(edit self, van: Van, stops: [Branch]) { @library.set_round(van, stops) }

// Returns false if the branch's goals would add up to more than its room.
pub fn Town.set_goal(edit self, branch: Branch, subject: Subject, goal: Goal) -> Bool {
  @library.set_goal(branch, subject, goal)
}

pub fn Town.set_first_to_go(edit self, branch: Branch, subject: Subject?) {
  @library.set_first_to_go(branch, subject)
}

// Has somebody who lives near this branch ask for a title. Returns false if they all have a request
// already.
pub fn Town.request(edit self, title: Title, pickup: Branch) -> Bool {
  spec was = old @library.collection.lines[title]

  claim result == any household in old @households {
    household.house.local == pickup and household.awaited is none
  }

  claim if result {
    line = @library.collection.lines[title]
    line.size == was.size + 1 and line[was.size].pickup == pickup
  }

  claim if not result { identical(@library, old @library) }

  for edit household in @households {
    if household.house.local == pickup and household.ask_for(title, edit @library) { return true }
  }

  false
}

// ## Painting neighborhoods

pub data Brush { center: Vec2, radius: F32 }

// The edge is ragged, as a spray's is, but it always catches the same houses.
pub fn Brush.covers(self, household: Household) -> Bool {
  reach = @radius * (0.8 + shading.random(household.reader) * 0.3)
  (household.house.at - @center).length() < reach
}

// A quick pointer skips a long way between events, so a stroke touches the places in between too.
pub fn Brush.dragged_to(self, end: Vec2) -> List<Vec2> {
  steps = ((end - @center).length() / min(@radius / 2, 20)).to_int_clamped(1, 200)
  List.filled_by(steps + 1, step => @center.mix(end, F32(step) / F32(steps)))
}

pub fn Town.paint_taste(edit self, brush: Brush, taste: Subject) {
  for edit household in @households {
    if brush.covers(household) { household.taste = taste }
  }

  @count_tastes()
}

// With no branch, the households go back to returning their books where they borrowed them.
pub fn Town.paint_commute(edit self, brush: Brush, to: Branch?) {
  for edit household in @households {
    if brush.covers(household) {
      household.commute = if to == household.house.local { none } else { to }
    }
  }
}
