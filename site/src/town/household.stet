// A household of readers, who walk to a branch, borrow books, read them and take them back.
import random { Rng }
import ../city/lots { House }
import ../city/plan { circus }
import ../city/route { Route }
import ../city/streets { Streets }
import ../rules/catalog { Book, Subject, Title, copies_of, title_in, titles_per_subject }
import ../rules/collection { Request }
import ../rules/network { Branch, Reader, Tick }
import ../service/library { Library, Notice }

pub const walking_speed: F32 = 3.2
const longest_idle_ticks = 4200
const longest_line = 6

pub data Walk { route: Route, began: Tick }
pub type Doing = at_home | going(Walk, Branch) | coming_home(Walk)

// A household borrows at its local branch. If it has a `commute`, it returns its books to that
// branch instead. It goes on with what it's `doing` until the tick `until`.
pub type Household {
  pub readonly reader: Reader,
  pub readonly house: House,
  pub taste: Subject,
  pub commute: Branch? = none,
  pub readonly bag: List<Book> = [],
  pub readonly doing: Doing = :at_home,
  awaited: Title? = none,
  has_hold: Bool = false,
  until: Tick,
}

pub fn Household.new(reader: Reader, house: House, taste: Subject, edit rng: Rng) -> Household {
  Household { reader, house, taste, until: rng.below(longest_idle_ticks / 2) }
}

pub fn Household.tick(edit self, edit library: Library, map: Streets, edit rng: Rng) {
  if library.now < @until { return }
  match copy @doing {
    :at_home => @set_out(map, library.now)
    :going(walk, branch) => {
      @visit(branch, edit library, edit rng)
      back = Walk { route: walk.route.reversed(), began: library.now }
      (@doing, @until) = (:coming_home(back), back.ends())
    }
    :coming_home(_) => (@doing, @until) = (:at_home, library.now + @ticks_at_home(edit rng))
  }
}

fn Walk.ends(self) -> Tick {
  @began + (@route.length / walking_speed).to_int_clamped() + 1
}

fn Household.set_out(edit self, map: Streets, now: Tick) {
  branch = if @bag.is_empty() { @house.local } else { @commute else @house.local }
  corners = [@house.at, @house.doorstep] + map.route(@house.junction, branch).corners
  walk = Walk { route: Route(corners + [circus(branch).center]), began: now }
  (@doing, @until) = (:going(walk, branch), walk.ends())
}

fn Household.ticks_at_home(self, edit rng: Rng) -> Tick {
  if not @bag.is_empty() { return rng.between(100, 260) }
  if @has_hold { rng.below(40) } else { rng.below(longest_idle_ticks) }
}

// ## At the library

fn Household.visit(edit self, branch: Branch, edit library: Library, edit rng: Rng) {
  has_come_to_return = not @bag.is_empty()
  for book in replace(edit @bag, []) { library.collection.take_back(book, branch) }

  if @has_hold and branch == @house.local {
    if @awaited is some(title) { _ = @borrow(title, branch, edit library) }
    (@awaited, @has_hold) = (none, false)
  } else if not has_come_to_return {
    for _ in 0..3 { @look_for(@fancy(edit rng), branch, edit library, edit rng) }
  }
}

// Most of what a household reads is to its taste, and each subject's first titles are its
// favorites.
fn Household.fancy(self, edit rng: Rng) -> Title {
  subject = if rng.chance(0.93) { @taste } else { Subject.all[rng.below(Subject.all.size)] }
  title_in(subject, (rng.float().pow(1.25) * F64(titles_per_subject)).to_int_clamped())
}

// Only a book that's to their taste is worth waiting for.
fn Household.look_for(
  edit self,
  title: Title,
  branch: Branch,
  edit library: Library,
  edit rng: Rng,
) {
  if @bag.any(book => catalog.title_of(book) == title) or @awaited == title { return }
  if @borrow(title, branch, edit library) { return }
  is_worth_asking = catalog.subject_of(title) == @taste and library.fleet.serves(branch)
  if is_worth_asking and library.collection.lines[title].size < longest_line and rng.chance(0.4) {
    _ = @ask_for(title, edit library)
  }
}

fn Household.borrow(edit self, title: Title, branch: Branch, edit library: Library) -> Bool {
  // A copy that's held for them comes first, or it would be left on the cart for good.
  held = copies_of(title).filter(book => library.collection.places[book] is :cart(_, :held(_)))
  for book in held + copies_of(title) {
    if library.collection.lend(book, @reader, branch) {
      @bag.push(book)
      return true
    }
  }

  false
}

// A household has one request at a time, which it collects from its local branch.
pub fn Household.ask_for(edit self, title: Title, edit library: Library) -> Bool {
  if @awaited is not none { return false }
  library.collection.request(title, Request {
    reader: @reader,
    pickup: @house.local,
    asked: library.now,
  })

  @awaited = title
  true
}

pub fn Household.hear(edit self, notice: Notice, now: Tick) {
  if not notice.is_filled {
    @awaited = none
    return
  }

  @has_hold = true
  if @doing is :at_home and @bag.is_empty() { @until = min(@until, now + 20) }
}
