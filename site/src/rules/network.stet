// The library's branches, vans and readers, and the clock that they share.

// A branch overflows when it has more books than `room`.
pub table Branch | label: Str    | room: Int {
  highgate       | "Highgate"    | 230
  observatory    | "Observatory" | 230
  central        | "Central"     | 360
  larkfield      | "Larkfield"   | 230
  wharf          | "The Wharf"   | 230
  old_market     | "Old Market"  | 260
  foundry        | "Foundry"     | 230
}

pub const branch_count = 7

pub table Van | label: Str {
  austen      | "Austen"
  borges      | "Borges"
  christie    | "Christie"
  dumas       | "Dumas"
}

// How many books a van can carry.
pub const van_room = 60

// A reader is known by the number of their house.
pub type Reader = Size

// Time is counted in whole ticks, so that a timetable is exact.
pub type Tick = Int
pub const ticks_per_day = 240

expect Branch.all.size == branch_count
