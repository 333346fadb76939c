// A tap picks the book that's drawn there, even while it's gliding to where it belongs.
import random { Rng }
import test_tabs { BoundingBox, BrowserTab, css, wait }
import ../helpers { Hand, Point, in_window, laptop, lift, move_map, open_page, put_down, tap_map }
import ../layout/layout { Layout }
import ../rules/catalog
import ../state/world { Pace }
import ../town/opening
import ../town/titles
import ../town/town { Town }

// A copy of the page's town and its spines, which is kept in step with it, frame by frame. Each
// step of a test also gives the page some frames that take no time, which hurry a book that has
// just been picked up. `hurried` has such frames too, to show which books that leaves in doubt.
type Mirror { town: Town, spines: Spines, hurried: Spines, part_tick: F64 = 0.0 }

fn Mirror.new() -> Mirror {
  town = opening.town()
  spines = Spines(Layout(town, 0).books, town.library.collection.places)
  Mirror { town, spines, hurried: spines }
}

// The page has 20 frames a second, so at Play each is half a tick.
fn Mirror.wait_frames(edit self, frames: Int, pace: Pace) {
  wait(50ms * frames)
  for frame in 1..=frames {
    @part_tick += 0.5 * pace.times
    while @part_tick >= 1.0 {
      @town.tick()
      @part_tick -= 1.0
    }

    (goals, places) = (Layout(@town, F32(@part_tick)).books, @town.library.collection.places)
    @spines.glide(goals, places, 0.05)
    @hurried.glide(goals, places, 0.05)
    if frame == frames {
      for _ in 0..10 { @hurried.glide(goals, places, 0) }
    }
  }
}

// The books whose spines are drawn over a place, by the outline that the shader gives them.
fn Mirror.drawn_over(self, at: Vec2) -> List<Book> {
  catalog.books().filter(book => {
    pose = @spines.spines[book].pose
    spot = local(at, pose.at, pose.up)
    along = spot.x / (pose.length / 2)
    along.abs() <= 1 and spot.y.abs() <= pose.width / 2 * (1 + pose.flare * along)
  })
}

// A book whose middle is in sight, with no other over or under it.
fn Mirror.choose(self, edit rng: Rng, suits: fn(Place) -> Bool) -> Book {
  loop {
    book = rng.below(catalog.book_count)
    at = @spines.place_of(book)
    is_in_sight = 100 < at.x < 1600 and 100 < at.y < 800
    is_sure = (at - @hurried.place_of(book)).length() < 0.01
    if not (is_in_sight and is_sure and suits(@town.library.collection.places[book])) { continue }
    if @drawn_over(at) == [book] { return book }
  }
}

// The book whose card is open. This puts the card away.
fn picked(tab: BrowserTab) -> Book? {
  name = try tab.texts(css(".inspector cite")).first()
  number = try tab.texts(css(".copies [aria-pressed=true] b"))[0].to_int()
  tab.press("escape")
  catalog.books().first_where(book => {
    titles.name_of(title_of(book)) == name and book % 6 + 1 == number
  })
}

test "at any pace, a tap on the middle of a shelved spine opens that very copy" with test_tabs {
  set_time_limit(600s)
  pace = each(Pace.racing, Pace.brisk, Pace.steady)
  var mirror = Mirror(), rng = random.new(5)
  tab = open_page(laptop, :paused)
  tab.click(pace.label)
  for _ in 0..20 {
    mirror.wait_frames(20, pace)
    book = mirror.choose(edit rng, place => place is :shelf(_))
    tap_map(tab, :finger, in_window(mirror.spines.place_of(book)))
    expect picked(tab) == book
  }
}

type Press = click | slow_click | slow_tap | enter

// A real press takes about a tenth of a second, and the books don't wait for it.
fn Mirror.press(edit self, tab: BrowserTab, how: Press, point: Point, pace: Pace) {
  match how {
    :click => tap_map(tab, :mouse, point)
    :slow_click | :slow_tap => {
      hand = if how == :slow_click { Hand.mouse } else { :finger }
      put_down(tab, hand, point)
      @wait_frames(2, pace)
      lift(tab, hand)
    }
    :enter => {
      cross = (420.0, 299.0)
      move_map(tab, :mouse, point, cross)
      tab.press("enter")
      move_map(tab, :mouse, cross, point)
    }
  }
}

fn somewhere_on(pose: Pose, edit rng: Rng) -> Vec2 {
  (along, across) = (F32(rng.float() * 1.8 - 0.9), F32(rng.float() * 1.8 - 0.9))
  pose.at
    + pose.up * (along * pose.length / 2)
    + pose.up.perpendicular() * (across * pose.width / 2 * (1 + pose.flare * along))
}

test "any press on any part of any spine picks a book that's drawn there" with test_tabs {
  set_time_limit(600s)
  how = each(Press.click, Press.slow_click, Press.slow_tap, Press.enter)
  var mirror = Mirror(), rng = random.new(Int(how))
  tab = open_page(laptop, :paused)
  names = tab.bounding_boxes(css(".nameplate b"))
  for turn in 0..24 {
    // The books are still gliding just after a pause.
    pace = Pace.all[3 - turn % 4]
    tab.click(pace.label)
    mirror.wait_frames(rng.between(1, 6), pace)
    book = mirror.choose(edit rng, place => (place is :shelf(_)) == (turn % 3 > 0))
    at = somewhere_on(mirror.spines.spines[book].pose, edit rng)
    (x, y) = in_window(at)

    // A branch's name is written over the books that pass it.
    if names.any(name => name.overlaps(BoundingBox { x, y, width: 0.1, height: 0.1 })) { continue }
    seen = mirror.drawn_over(at)
    mirror.press(tab, how, (x, y), pace)
    expect picked(tab) is some(found) and seen.has(found)
  }
}
