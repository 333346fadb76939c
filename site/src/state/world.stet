// The one town that the page shows, and its clock.
import ../town/opening

const ticks_per_second = 10.0

pub var town = opening.town()

// How much of the next tick has gone by. Things are drawn part of the way along by this much.
pub var part_tick = 0.0

pub fn pass_time(seconds: F64) {
  @part_tick += seconds * ticks_per_second
  while @part_tick >= 1.0 {
    @town.tick()
    @part_tick -= 1.0
  }
}
