// The whole town: its streets, its households and its library service.
import random { Rng }
import ../city/lots { Lots, Tree }
import ../city/streets { Streets }
import ../rules/catalog { Book, Subject, subject_of, title_of }
import ../rules/collection { Collection }
import ../rules/network { Branch, Tick }
import ../service/library { Library }
import ./household { Household }

// `homes` has the branch that bought each book. `tastes` counts the households around each branch
// that like each subject.
pub type Town {
  pub readonly map: Streets,
  pub readonly trees: List<Tree>,
  pub readonly homes: List<Branch>,
  pub readonly households: List<Household>,
  pub library: Library,
  pub readonly tastes: List<List<Int>> = [],
  rng: Rng,
}

// Every branch starts with an even mix of subjects, and every van is parked.
pub fn Town.new(seed: Int) -> Town {
  var rng = random.new(seed)
  map = Streets()
  lots = Lots(map)
  homes = deal_books(edit rng)

  var households = List<Household>()
  for reader, house in lots.houses {
    taste = Subject.all[rng.below(Subject.all.size)]
    households.push(Household(reader, house, taste, edit rng))
  }

  library = Library(Collection.new(book => homes[book]), map)
  var town = Town { map, trees: lots.trees, homes, households, library, rng }
  town.count_tastes()
  town
}

// Each subject is shuffled, and shared out in proportion to the room that the branches have.
fn deal_books(edit rng: Rng) -> List<Branch> {
  slots = Branch.all.flat_map(branch => List.filled(branch.room, branch))
  per_subject = catalog.book_count / catalog.subject_count
  var homes = List<Branch>()
  for _ in Subject.all {
    var share = List.filled_by(per_subject, k => slots[k * slots.size / per_subject])
    rng.shuffle(edit share)
    homes.extend(share)
  }

  homes
}

fn Town.count_tastes(edit self) {
  @tastes = List.filled(network.branch_count, List.filled(catalog.subject_count, 0))
  for household in @households {
    @tastes[Int(household.house.local)][Int(household.taste)] += 1
  }
}

pub fn Town.now(self) -> Tick { @library.now }

pub fn Town.tick(edit self) {
  notices = @library.tick((branch, book) => @tastes[Int(branch)][Int(subject_of(title_of(book)))])
  for notice in notices {
    @households[notice.request.reader].hear(notice, @library.now)
  }

  for edit household in @households { household.tick(edit @library, @map, edit @rng) }
}

pub fn Town.run(edit self, ticks: Int) {
  for _ in 0..ticks { @tick() }
}
