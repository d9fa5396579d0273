# Reviews

## 2027-01-09, of 1e7c6a9

I found one bug, a slow rehearsal. I found no unsafe stroke, missed halt or wrong stack.

### What I tried

All of it was on the released site, in Chromium.

- A scripted crew that goes by the screen alone, beside a separate model of the deck and the truck.
  It worked 37 random jobs of 4 to 20 jacks, in both units, with clearances, seats, recounts, turns
  and restated stacks. In about 3,000 strokes, 1,400 picks and 500 reloads, the two never disagreed.
- A halt, followed by a killed browser, a frozen tab, or Back to a page that another tab had halted.
  Each showed the halt. A pick outlasted closing, a practice and reopening.
- A clock set back, full storage, a saved job cut short, double clicks, 20 odd ways to type a reading,
  and a spreadsheet with negative readings and names that look like formulas.
- A whole job of 20 jacks and 1,840 strokes. It saved 0.8 MB, and reloaded in under a second.

### Bugs

**1. With a set of shims on the truck, the job can't be started for minutes.**

- Input: inches, 3 supports with 4 jacks on each, target 12, longest stroke 1/4, across 0.15, along 0.25,
  diagonal 0.28, gap 0.07 and tolerance 0.02. The plates are 150 of 1, and 40 each of 1/2, 1/4, 1/8,
  1/16, 1/32, 1/64, 0.01, 0.005, 0.002 and 0.001.
- Right answer: a verdict in seconds. The form asks for the plates on the truck, and these are common
  sizes. README.md warns of about half a minute, for 20 jacks and a 6-inch lift.
- What it did: "Rehearsing…" for 236 s on an idle 4-core machine, with Start and Practice disabled,
  and then "The plates will do". Changing only the bridge's name then disabled Start and rehearsed again.
- With 20 jacks, a target of 6 and 130 one-inch plates, it took 60 s. Without the sizes under 1/16,
  that job took 0.1 s, for the same number of strokes.

### For the owner to decide

Most of these are gaps that README.md names. They may be deliberate, but each could hurt a crew. They
begin from the millimeter example.

1. **A pick goes ahead even when the typed readings say that the jack has moved.** At the first "Lower A1
   by 3.5 mm", type 11.5 for A1 and pick B2. The reading is cleared, and the crew is told to build 15.0 mm
   under A1. At the first lift, type 3.5 for A1, pick B2 and pick A1 back. It's "Raise A1 by
   3.5 mm" again.
2. **A halt that can't be saved needs no release.** With storage full, record 9 for A1. It halts, with a
   notice. Reload and record 3.5, and the job goes on, with no halt in its log. A pick is lost in the
   same way, and B2's stroke is then logged as the dropped one: "Raise A1 to 3.5 mm: 3.5 mm low."
3. **Old readings can pass for fresh.** Type every gauge, wait 8 hours, press Record and confirm the
   packing, and a stroke is shown. A last packing that's confirmed 20 hours after its readings gives
   "The deck is up and packed".
4. **A deck that creeps at the top is lifted again, with no word to get out from under it.** At "The
   deck is up and packed", read the gauges again with A2 at 14.4, and confirm. It's "Raise A2 by 0.6 mm",
   though the crew may be changing bearings. A turn does say "Get everyone out from under the deck".
5. **A bearing that's shorter than the clearance allowed for leaves the job halted.** With no clearance,
   come down and read -1 for A1. It halts, and a seat of -1 is refused, so true readings can't end it.
6. **A descent over loose packing leaves no trace.** Recount the truck as empty as the descent begins.
   Before stroke 29 it warns of a 3.0 mm gap, where 1.5 is allowed. That takes no name, and isn't logged.
7. **A stroke that's far too long gets no warning.** With a longest stroke of 1, record 4 for A1. The
   page just asks for packing, and only the log says "3.0 mm high".
8. **A stroke that was never made is logged.** Reload at "Lower A1 by 3.5 mm", and record the same
   readings. The log says "Lower A1 to 11.5 mm: 3.5 mm high", and the page suggests setting A1's seat.
9. **Picks can use up plates that "will do".** With 6, 6, 5 and 5 plates, pick A3 at stroke 7 and B1 at
   stroke 12. "More plates are needed" follows, with the deck in the air.
10. **A practice replaces a saved job that can't be read,** without asking, and the warning about it goes.
    README.md says that an older tab can't read any job that has a pick.
