// What each request in a line is waiting for.
import ../rules/allotment { is_cut_off }
import ../rules/catalog { Title, title_of }
import ./library { Errand, Library }

// A request is `held_up` if one ahead of it has no copy, or has one that's due later.
pub type Outlook = no_copy | cut_off | waits_for_copy(Errand) | held_up(Errand)

// Whether a request is cut off goes by the rounds as they are now, and not as they were on the last
// tick, since rounds are drawn and requests are made while the clock is paused.
pub fn of_line(library: Library, title: Title) -> List<Outlook> {
  forecast = library.fleet.forecast(library.timetable(), library.now)
  errands = library.errands.filter(errand => title_of(errand.book) == title)

  var outlooks = List<Outlook>(), ahead = List<Errand>()
  for turn, request in library.collection.lines[title] {
    if errands.first_where(errand => errand.request == request) is some(own) {
      is_held_up = ahead.size < turn or ahead.any(other => other.arrival > own.arrival)
      outlooks.push(if is_held_up { :held_up(own) } else { :waits_for_copy(own) })
      ahead.push(own)
    } else {
      taken = ahead.map(errand => errand.book)
      is_stuck = is_cut_off(library.collection, title, request.pickup, taken, forecast)
      outlooks.push(if is_stuck { :cut_off } else { :no_copy })
    }
  }

  outlooks
}
