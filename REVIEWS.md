# Reviews

## 2027-01-09, at a1dbcd9

One bug was found, in the page. None was found in the library's rules.

### The bug: on a phone, the tap that opens a card also presses what the card puts under the finger

Each case is in a touch window, paused on Day 4 before the clock has moved, with the Look tool and no
card open. Positions are in pixels from the window's top left.

| Window | Drag the map by | Then tap | Right, and what a mouse gets | What a finger gets |
|-|-|-|-|-|
| 390 × 760 | 152 down | (210, 560), a spine in Old Market's fan | *Walking to Zanzibar*, copy 6, "On the shelf at Old Market" | Copy 2, "On the shelf at Central" |
| 390 × 760 | 70 right, 170 down | (354, 413), Central's name | Central's card | No card, since Close is there |
| 390 × 844 | 90 right, 120 down | (287, 665), Old Market's name | Old Market's card | The card, with "Send away first" pressed and focused |

README.md says "Tap a book to see where it has been", and "Tap a branch's name for its history". In the
first case, the card follows a different copy from the one that was tapped, and nothing says so. The
list of copies opens over a band of the map just above the tools. Of 20 taps on Old Market's fan from
y = 550 to 590, 18 pressed a row in the list of copies, and 16 ended on the wrong copy.

All three were seen in page tests in Chromium, with `add_touch_screen`, `finger_down` and `finger_up`.
The first was also seen under `stet run`, in Chromium with touch emulation and a real clock. No real
phone was tried.

### For the owner to decide

README.md names or allows each of these, so none is counted as a bug.

- **Should "Send away first" take last copies?** This is README.md's open question, and ordinary play
  meets it. With History chosen at Central from the opening, 158 of its 242 spares in 40 days were of
  other subjects. The first went on Day 21, while Central stocked 30 history books. The card doesn't
  say why the choice is passed over.
- **Has a van left while it stands at the gate?** At the opening, give Dumas the round Central,
  Observatory, play one tick, and choose Poetry. Dumas stands there for 16 more ticks, and then drives
  off with two science spares. The ticket says that the choice "counts from the next van that leaves".
- **Should a card promise a time when vans are full?** With one van on the ring Highgate, Observatory,
  Central, Larkfield, Foundry, Old Market, The Wharf, 747 of 4,228 requests in 40 days were filled later
  than their first "gets copy 2 in 10 hours". That's 18%, and the ruling on this speaks of a tenth. On the
  round Highgate, Foundry, Observatory, Old Market, Larkfield, The Wharf, Central, 198 readers were told
  "gets", and then waited out their five days. With the opening rounds, none was late.
- **Should "cut off" be said of a branch that a van serves?** On that second round, 141 of 4,293 requests
  began that way, though the van calls at all seven branches.
- **Should a goal be refused without a word as its card closes?** Type 60 as a goal and press Close. The
  old goal stays, and the reason is never shown. A good entry is taken by Close, but dropped by Escape.

### What was tried

- Six 60-day runs, with random rounds, tastes, commutes, requests, goals and choices. Checks written for
  this review tested each tick for the order of lines, van loads, last copies and the order of spares.
  Nothing failed or panicked.
- Every van parked and every commute sent to Observatory, until it had 1,615 books too many. Then the GPU
  was lost and found, and a new round was drawn.
- Odd goals ("007", "+9", "-0", "４"), a goal entered twice, and leaving a field by Tab, Close, Escape or
  another tool.
- Keys in About, in fields and after a card has closed. Five phone and tablet sizes, and the same points
  tapped by finger and by mouse.
- README.md's figure of 103 poetry books at Central on Day 44, which is right.
