// A tap picks the book that's drawn there, even while it's gliding to where it belongs.
import random { Rng }
import test_tabs { BrowserTab, css, wait }
import ../helpers { in_window, open_paused, tap_map }
import ../layout/layout { Layout }
import ../rules/catalog
import ../state/world { Pace }
import ../town/opening
import ../town/titles
import ../town/town { Town }

// A copy of the page's town and its spines, which is kept in step with it, frame by frame.
type Mirror { town: Town, spines: Spines, part_tick: F64 = 0.0 }

fn Mirror.new() -> Mirror {
  town = opening.town()
  Mirror { spines: Spines(Layout(town, 0).books, town.library.collection.places), town }
}

// The page has 20 frames a second, so at Play each is half a tick.
fn Mirror.wait_frames(edit self, frames: Int, pace: Pace) {
  wait(50ms * frames)
  for _ in 0..frames {
    @part_tick += 0.5 * pace.times
    while @part_tick >= 1.0 {
      @town.tick()
      @part_tick -= 1.0
    }

    @spines.glide(Layout(@town, F32(@part_tick)).books, @town.library.collection.places, 0.05)
  }
}

// The books whose spines are drawn over a place, by the outline that the shader gives them.
fn Mirror.drawn_over(self, at: Vec2) -> List<Book> {
  catalog.books().filter(book => {
    pose = @spines.spines[book].pose
    spot = local(at, pose.at, pose.up)
    along = spot.x / (pose.length / 2)
    along.abs() <= 1 and spot.y.abs() <= pose.width / 2 * (1 + pose.flare * along)
  })
}

// A book whose middle is in sight, with no other over or under it.
fn Mirror.choose(self, edit rng: Rng, suits: fn(Place) -> Bool) -> Book {
  loop {
    book = rng.below(catalog.book_count)
    at = @spines.place_of(book)
    is_in_sight = 100 < at.x < 1600 and 100 < at.y < 800
    if suits(@town.library.collection.places[book]) and is_in_sight and @drawn_over(at) == [book] {
      return book
    }
  }
}

// The book whose card is open. This puts the card away.
fn picked(tab: BrowserTab) -> Book? {
  name = try tab.texts(css(".inspector cite")).first()
  number = try tab.texts(css(".copies [aria-pressed=true] b"))[0].to_int()
  tab.press("escape")
  catalog.books().first_where(book => {
    titles.name_of(title_of(book)) == name and book % 6 + 1 == number
  })
}

test "at any pace, a tap on the middle of a shelved spine opens that very copy" with test_tabs {
  set_time_limit(600s)
  pace = each(Pace.racing, Pace.brisk, Pace.steady)
  var mirror = Mirror(), rng = random.new(5)
  tab = open_paused()
  tab.click(pace.label)
  for _ in 0..20 {
    mirror.wait_frames(20, pace)
    book = mirror.choose(edit rng, place => place is :shelf(_))
    tap_map(tab, :finger, in_window(mirror.spines.place_of(book)))
    expect picked(tab) == book
  }
}
