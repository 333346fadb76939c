# Reviews

## 2027-01-09, at a1dbcd9

One bug was found, in the page. None was found in the library's rules.

### The bug: on a phone, the tap that opens a card also presses what the card puts under the finger

Each case is in a touch window, paused on Day 4 before the clock has moved, with the Look tool and no
card open. Positions are in pixels from the window's top left.

| Window | Drag the map by | Then tap | Right, and what a mouse gets | What a finger gets |
|-|-|-|-|-|
| 390 × 760 | 152 down | (210, 560), a spine in Old Market's fan | *Walking to Zanzibar*, copy 6, "On the shelf at Old Market" | Copy 2, "On the shelf at Central" |
| 390 × 760 | 70 right, 170 down | (354, 413), Central's name | Central's card | No card, since Close is there |
| 390 × 844 | 90 right, 120 down | (287, 665), Old Market's name | Old Market's card | The card, with "Send away first" pressed and focused |

README.md says "Tap a book to see where it has been", and "Tap a branch's name for its history". In the
first case, the card follows a different copy from the one that was tapped, and nothing says so. The
list of copies opens over a band of the map just above the tools. Of 20 taps on Old Market's fan from
y = 550 to 590, 18 pressed a row in the list of copies, and 16 ended on the wrong copy.

All three were seen in page tests in Chromium, with `add_touch_screen`, `finger_down` and `finger_up`.
The first was also seen under `stet run`, in Chromium with touch emulation and a real clock. No real
phone was tried.

### For the owner to decide

README.md names or allows each of these, so none is counted as a bug.

- **Should "Send away first" take last copies?** This is README.md's open question, and ordinary play
  meets it. With History chosen at Central from the opening, 158 of its 242 spares in 40 days were of
  other subjects. The first went on Day 21, while Central stocked 30 history books. The card doesn't
  say why the choice is passed over.
- **Has a van left while it stands at the gate?** At the opening, give Dumas the round Central,
  Observatory, play one tick, and choose Poetry. Dumas stands there for 16 more ticks, and then drives
  off with two science spares. The ticket says that the choice "counts from the next van that leaves".
- **Should a card promise a time when vans are full?** With one van on the ring Highgate, Observatory,
  Central, Larkfield, Foundry, Old Market, The Wharf, 747 of 4,228 requests in 40 days were filled later
  than their first "gets copy 2 in 10 hours". That's 18%, and the ruling on this speaks of a tenth. On the
  round Highgate, Foundry, Observatory, Old Market, Larkfield, The Wharf, Central, 198 readers were told
  "gets", and then waited out their five days. With the opening rounds, none was late.
- **Should "cut off" be said of a branch that a van serves?** On that second round, 141 of 4,293 requests
  began that way, though the van calls at all seven branches.
- **Should a goal be refused without a word as its card closes?** Type 60 as a goal and press Close. The
  old goal stays, and the reason is never shown. A good entry is taken by Close, but dropped by Escape.

### What was tried

- Six 60-day runs, with random rounds, tastes, commutes, requests, goals and choices. Checks written for
  this review tested each tick for the order of lines, van loads, last copies and the order of spares.
  Nothing failed or panicked.
- Every van parked and every commute sent to Observatory, until it had 1,615 books too many. Then the GPU
  was lost and found, and a new round was drawn.
- Odd goals ("007", "+9", "-0", "４"), a goal entered twice, and leaving a field by Tab, Close, Escape or
  another tool.
- Keys in About, in fields and after a card has closed. Five phone and tablet sizes, and the same points
  tapped by finger and by mouse.
- README.md's figure of 103 poetry books at Central on Day 44, which is right.

## 2027-01-09, second review, at c4b5118

One new bug was found, in how the shelves follow painted tastes. None was found in the library's rules.
No code has changed since the review above, so its bug is still open.

### The bug: paint one taste widely, and that subject drains from the fans that were painted

At the opening, pause, and pick Paint tastes, with Poetry. Press Enter on the names of Central, Old
Market, Observatory and Foundry. Play until Day 44, and open their cards.

| Branch | Households that read poetry, before and after painting | Poetry books on Day 4 | On Day 44 | On Day 44, with no painting |
|-|-|-|-|-|
| Central | 26%, then 64% | 70 | **40** | 137 |
| Old Market | 0%, then 49% | 52 | **14** | 19 |
| Foundry | 0%, then 48% | 28 | **11** | 6 |
| Observatory | 0%, then 43% | 25 | 31 | 8 |

**The right answer** is that poetry grows in those fans, or at least doesn't shrink. SPEC.md has shelves
"slowly taking on the character of the streets around them". README.md says "Change what the households
read, and the nearest fan slowly follows", and the tool's own hint says so too. None gives a limit.

**What the program did** is the reverse, at three of the four. Central and Old Market end with less poetry
than if nobody had painted them, and Central falls from 43% to 40% "alike". It isn't one bad day: over
Days 25 to 44, Central averages 41 poetry books, against 130 with no painting.

More paint makes it worse. Sweep the mouse across the whole map ten times, so that 73% to 100% of each
branch's households read poetry. By Day 43 the seven branches stock **5 poetry books between them, where
they had 266**. Nearly every roof is pink and no fan has a pink wedge. Observatory's card has "99% poetry"
for its streets, "1% alike" and "Poetry: 0 titles". With one neighborhood painted, its fan does follow.

Both cases were seen in page tests, and the averages come from running the town alone. There are only 324
poetry books, so no fan could match such streets. If the owner wants a popular subject to vanish from the
shelves, then it's the promise in README.md and the hint that is wrong.

### For the owner to decide

- **Should a card say "and then wait its turn" when there will be no wait?** Take a title with one free
  copy, at Highgate, and one van, on the round Highgate, Observatory. Request it at Foundry on tick 0, and at
  Observatory on tick 1190. The second is told that it will wait its turn. But the first gives up on tick
  1200, and the second is filled as its copy comes, on tick 1338. The words follow the owner's table, but
  README.md's "Only tested" says that such a request isn't filled when its copy is due. With Borges on
  Larkfield, Foundry and Christie on Old Market, The Wharf, 26 of the 79 who were first told so in 30
  days had no such wait.
- **Should a pinch be able to paint?** With Paint tastes in hand, a first finger that slides 12 pixels
  before the second lands paints as it goes, and there's no undo. At 390 × 760, from (120, 400), that changed
  23 of Old Market's households. A slide of 8 pixels changed none.
- **Should "Show all" keep the branches clear of the tools on a phone that's held sideways?** At
  667 × 331, with Draw rounds in hand, the names of all three southern branches are under the tools. At
  568 × 320 that's so with Look too. The map can still be moved by hand.
- **Should a tap pick the spine that's drawn there while the clock is hurried?** The middle of a shelved
  spine picks another book 1.5% of the time at Play, 8% at four times, 43% at sixteen times, and never when
  paused. That was measured on the drawing and picking code at 60 frames a second, and not with a pointer.

### What was tried

- Painting from one neighborhood to the whole town, for 40 to 75 days each, and 1,000 days of the opening
  town. Nothing panicked, and left alone the fans stay like their streets.
- The released site, in Chromium with a real clock and a software GPU whose draw calls were skipped. It
  kept to 60 frames a second at sixteen times, with every branch's goals at or near its room, and with a card
  open on a line of 2,516 requests. Memory stayed level for nearly seven minutes. Leaving the page and
  going back kept the town.
- A drag that ends over the tools, two mouse buttons at once, double presses, Ctrl with the page's keys,
  arrows in the tabs, About and a card, repeated requests by finger, and turning a phone after a drag.
- Not tried: a real phone, a screen reader, a real GPU, or any browser but Chromium.
