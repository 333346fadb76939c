// The library's branches, vans and readers, and the clock that they share.

// A branch overflows when it has more books than `room`.
pub table Branch | label: Str    | room: Int {
  highgate       | "Highgate"    | 280
  observatory    | "Observatory" | 280
  central        | "Central"     | 420
  larkfield      | "Larkfield"   | 280
  wharf          | "The Wharf"   | 280
  old_market     | "Old Market"  | 320
  foundry        | "Foundry"     | 280
}

pub const branch_count = 7

pub table Van | label: Str {
  austen      | "Austen"
  borges      | "Borges"
  christie    | "Christie"
  dumas       | "Dumas"
}

// How many books a van can carry.
pub const van_room = 60

// A reader is known by the number of their house.
pub type Reader = Size

// Time is counted in whole ticks, so that a timetable is exact.
pub type Tick = Int
pub const ticks_per_day = 240

// How long a reader waits for a request before giving up on it.
pub const patience = 5 * ticks_per_day

expect Branch.all.size == branch_count
