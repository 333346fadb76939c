// A household of readers, who walk to a branch, borrow books, read them and take them back.
import random { Rng }
import ../city/lots { House }
import ../city/plan { circus }
import ../city/route { Route }
import ../city/streets { Streets }
import ../rules/catalog {
  Book, Subject, Title, book_count, copies_of, title_in, titles_per_subject,
}
import ../rules/collection { Collection }
import ../rules/moves
import ../rules/network { Branch, Reader, Tick }
import ../service/library { Library, Notice }

pub const walking_speed: F32 = 3.6
const usual_idle_ticks = 3000.0
const longest_line = 6
const ticks_in_fashion = 70

pub data Walk { route: Route, began: Tick }
pub type Doing = at_home | going(Walk, Branch) | coming_home(Walk)

// A household borrows at its local branch. If it has a `commute`, it returns its books to that
// branch instead. It goes on with what it's `doing` until the tick `until`.
pub type Household {
  pub readonly reader: Reader,
  pub readonly house: House,
  pub taste: Subject,
  pub commute: Branch? = none,
  pub readonly bag: List<Book> = [],
  pub readonly doing: Doing = :at_home,
  pub readonly awaited: Title? = none,
  has_hold: Bool = false,
  until: Tick,
}
  claim every method { @reader == old @reader }

// Its bag has just the books that the collection says are with it.
pub spec fn has_its_loans(household: Household, collection: Collection) -> Bool {
  every book in 0..book_count {
    household.bag.has(book) == (collection.places[book] == :reader(household.reader))
  }
}

// A household deals only in its own loans, and can't touch the vans or turn back the clock.
spec fn minds_its_own_business(reader: Reader, was: Library, now: Library) -> Bool {
  moves.other_loans_stay(was.collection, now.collection, reader)
    and now.now == was.now
    and identical(now.fleet, was.fleet)
}

pub fn Household.new(reader: Reader, house: House, taste: Subject, edit rng: Rng) -> Household {
  Household { reader, house, taste, until: idle_ticks(edit rng) }
}

// The urge to read is as likely at any moment as at any other, so visits don't come in waves.
fn idle_ticks(edit rng: Rng) -> Tick {
  (-usual_idle_ticks * (1.0 - rng.float()).ln()).to_int_clamped()
}

pub fn Household.tick(edit self, edit library: Library, map: Streets, edit rng: Rng) {
  proved require has_its_loans(self, library.collection)
  claim has_its_loans(self, library.collection)
  claim minds_its_own_business(@reader, old library, library)

  // The books that it brings back stay at the branch that it has walked to.
  claim if library.now >= old @until and old @doing is :going(_, branch) {
    every book in old @bag { library.collection.places[book] == :cart(branch, :returns) }
  }

  if library.now < @until { return }
  match copy @doing {
    :at_home => @set_out(map, library.now)
    :going(walk, branch) => {
      @visit(branch, edit library, edit rng)
      back = Walk { route: walk.route.reversed(), began: library.now }
      (@doing, @until) = (:coming_home(back), back.ends())
    }
    :coming_home(_) => (@doing, @until) = (:at_home, library.now + @ticks_at_home(edit rng))
  }
}

fn Walk.ends(self) -> Tick {
  @began + (@route.length / walking_speed).to_int_clamped() + 1
}

fn Household.set_out(edit self, map: Streets, now: Tick) {
  branch = if @bag.is_empty() { @house.local } else { @commute else @house.local }
  corners = [@house.at, @house.doorstep] + map.route(@house.junction, branch).corners
  walk = Walk { route: Route(corners + [circus(branch).desk()]), began: now }
  (@doing, @until) = (:going(walk, branch), walk.ends())
}

fn Household.ticks_at_home(self, edit rng: Rng) -> Tick {
  if not @bag.is_empty() { return rng.between(60, 160) }
  if @has_hold { rng.below(40) } else { idle_ticks(edit rng) }
}

// ## At the library

fn Household.visit(edit self, branch: Branch, edit library: Library, edit rng: Rng) {
  proved require has_its_loans(self, library.collection)
  claim has_its_loans(self, library.collection)
  claim minds_its_own_business(@reader, old library, library)
  claim every book in old @bag { library.collection.places[book] == :cart(branch, :returns) }

  has_come_to_return = not @bag.is_empty()
  @return_books(branch, edit library)
  if @has_hold and branch == @house.local {
    if @awaited is some(title) { _ = @borrow(title, branch, edit library) }
    (@awaited, @has_hold) = (none, false)
  } else if not has_come_to_return {
    @browse(branch, edit library, edit rng)
  }
}

fn Household.return_books(edit self, branch: Branch, edit library: Library) {
  proved require has_its_loans(self, library.collection)
  claim has_its_loans(self, library.collection)
  claim minds_its_own_business(@reader, old library, library)
  claim every book in old @bag { library.collection.places[book] == :cart(branch, :returns) }

  for done, book in @bag {
    invariant every other in 0..book_count {
      was = (old library).collection.places[other]
      library.collection.places[other]
        == if @bag[..done].has(other) { :cart(branch, :returns) } else { was }
    }

    library.take_back(book, @reader, branch)
  }

  @bag.clear()
}

// Neighbors talk, so at any time they all want the same few titles. That's what pulls every copy of
// a title to one branch, where they're left once the talk has moved on.
fn Household.talked_about(self, now: Tick, edit rng: Rng) -> Title {
  fashion = now / ticks_in_fashion + Int(@house.local) * 23
  title_in(@taste, (fashion + rng.below(3)) % titles_per_subject)
}

// They ask for the title that they came for if it isn't in, and may take something else as well.
fn Household.browse(edit self, branch: Branch, edit library: Library, edit rng: Rng) {
  proved require has_its_loans(self, library.collection)

  wanted = @talked_about(library.now, edit rng)
  is_worth_asking =
    library.fleet.serves(branch) and library.collection.lines[wanted].size < longest_line
  if not @borrow(wanted, branch, edit library) and is_worth_asking {
    _ = @ask_for(wanted, edit library)
  }

  subject = if rng.chance(0.8) { @taste } else { Subject.all[rng.below(Subject.all.size)] }
  other = title_in(subject, rng.below(titles_per_subject))
  if other != wanted and other != @awaited { _ = @borrow(other, branch, edit library) }
}

fn Household.borrow(edit self, title: Title, branch: Branch, edit library: Library) -> Bool {
  proved require has_its_loans(self, library.collection)
  claim has_its_loans(self, library.collection)
  claim minds_its_own_business(@reader, old library, library)
  claim every book in 0..book_count {
    was = (old library).collection.places[book]
    if was is :cart(_, :returns) { library.collection.places[book] == was }
  }

  // A copy that's held for them comes first, or it would be left on the cart for good.
  held = copies_of(title).filter(book => library.collection.places[book] is :cart(_, :held(_)))
  for book in held + copies_of(title) {
    if library.lend(book, @reader, branch) {
      @bag.push(book)
      return true
    }
  }

  false
}

// A household has one request at a time, which it collects from its local branch.
pub fn Household.ask_for(edit self, title: Title, edit library: Library) -> Bool {
  if @awaited is not none { return false }
  library.request(title, @reader, @house.local)
  @awaited = title
  true
}

pub fn Household.hear(edit self, notice: Notice, now: Tick) {
  if not notice.is_filled {
    @awaited = none
    return
  }

  @has_hold = true
  if @doing is :at_home and @bag.is_empty() { @until = min(@until, now + 20) }
}
