# Reviews

## 2027-01-09, of 1e7c6a9

I found one bug, a slow rehearsal. I found no unsafe stroke, missed halt or wrong stack.

### What I tried

All of it was on the released site, in Chromium.

- A scripted crew that goes by the screen alone, beside a separate model of the deck and the truck.
  It worked 37 random jobs of 4 to 20 jacks, in both units, with clearances, seats, recounts, turns
  and restated stacks. In about 3,000 strokes, 1,400 picks and 500 reloads, the two never disagreed.
- A halt, followed by a killed browser, a frozen tab, or Back to a page that another tab had halted.
  Each showed the halt. A pick outlasted closing, a practice and reopening.
- A clock set back, full storage, a saved job cut short, double clicks, 20 odd ways to type a reading,
  and a spreadsheet with negative readings and names that look like formulas.
- A whole job of 20 jacks and 1,840 strokes. It saved 0.8 MB, and reloaded in under a second.

### Bugs

**1. With a set of shims on the truck, the job can't be started for minutes.**

- Input: inches, 3 supports with 4 jacks on each, target 12, longest stroke 1/4, across 0.15, along 0.25,
  diagonal 0.28, gap 0.07 and tolerance 0.02. The plates are 150 of 1, and 40 each of 1/2, 1/4, 1/8,
  1/16, 1/32, 1/64, 0.01, 0.005, 0.002 and 0.001.
- Right answer: a verdict in seconds. The form asks for the plates on the truck, and these are common
  sizes. README.md warns of about half a minute, for 20 jacks and a 6-inch lift.
- What it did: "Rehearsing…" for 236 s on an idle 4-core machine, with Start and Practice disabled,
  and then "The plates will do". Changing only the bridge's name then disabled Start and rehearsed again.
- With 20 jacks, a target of 6 and 130 one-inch plates, it took 60 s. Without the sizes under 1/16,
  that job took 0.1 s, for the same number of strokes.

### For the owner to decide

Most of these are gaps that README.md names. They may be deliberate, but each could hurt a crew. They
begin from the millimeter example.

1. **A pick goes ahead even when the typed readings say that the jack has moved.** At the first "Lower A1
   by 3.5 mm", type 11.5 for A1 and pick B2. The reading is cleared, and the crew is told to build 15.0 mm
   under A1. At the first lift, type 3.5 for A1, pick B2 and pick A1 back. It's "Raise A1 by
   3.5 mm" again.
2. **A halt that can't be saved needs no release.** With storage full, record 9 for A1. It halts, with a
   notice. Reload and record 3.5, and the job goes on, with no halt in its log. A pick is lost in the
   same way, and B2's stroke is then logged as the dropped one: "Raise A1 to 3.5 mm: 3.5 mm low."
3. **Old readings can pass for fresh.** Type every gauge, wait 8 hours, press Record and confirm the
   packing, and a stroke is shown. A last packing that's confirmed 20 hours after its readings gives
   "The deck is up and packed".
4. **A deck that creeps at the top is lifted again, with no word to get out from under it.** At "The
   deck is up and packed", read the gauges again with A2 at 14.4, and confirm. It's "Raise A2 by 0.6 mm",
   though the crew may be changing bearings. A turn does say "Get everyone out from under the deck".
5. **A bearing that's shorter than the clearance allowed for leaves the job halted.** With no clearance,
   come down and read -1 for A1. It halts, and a seat of -1 is refused, so true readings can't end it.
6. **A descent over loose packing leaves no trace.** Recount the truck as empty as the descent begins.
   Before stroke 29 it warns of a 3.0 mm gap, where 1.5 is allowed. That takes no name, and isn't logged.
7. **A stroke that's far too long gets no warning.** With a longest stroke of 1, record 4 for A1. The
   page just asks for packing, and only the log says "3.0 mm high".
8. **A stroke that was never made is logged.** Reload at "Lower A1 by 3.5 mm", and record the same
   readings. The log says "Lower A1 to 11.5 mm: 3.5 mm high", and the page suggests setting A1's seat.
9. **Picks can use up plates that "will do".** With 6, 6, 5 and 5 plates, pick A3 at stroke 7 and B1 at
   stroke 12. "More plates are needed" follows, with the deck in the air.
10. **A practice replaces a saved job that can't be read,** without asking, and the warning about it goes.
    README.md says that an older tab can't read any job that has a pick.

## 2027-01-09, second review, of 82734ec

I found two more bugs: a stack that can't fit, and a closed job that can't be got back. The code is the
same as for the review above, so its findings still stand.

### What I tried

All of it was on the released site, in Chromium.

- Packing steps that are broken off, with a deck that settles meanwhile, and closing one job for another.
- About 840 saves from builds of five earlier versions, from both units and all through a job. Each
  opened with the same gauges, stacks and truck. The only changes were those that README.md describes.
- About 14,000 random actions in 30 practices, with the largest and smallest figures, wild readings,
  restated stacks, seats and odd text in names. Nothing panicked, and every reload had the job.
- Double taps and clicks on Confirm, Record and "Use another jack", at four sizes of screen. The second
  never pressed anything. Also 20 jacks on a screen 360 pixels wide, blocked storage, and Back to a
  ticked packing step that another tab had moved on from.

I didn't manage to leave a second tab out of date, so I haven't seen what it does with a reading that's
below its plates.

### Bugs

**1. The crew is told to put back a stack that's taller than the gap.**

- Input: the millimeter example, with true strokes, as far as the descent's first "Make room under A1".
  Swap the 5 mm plate for a 1 as told, which leaves 11.0 mm, but don't confirm. A1 settles a little.
  Press "Go back up", and record 14.6, 15, 15, 15, 15, 15.
- Right answer: a stack that goes under a deck at 14.6, or a way to say what's there. README.md says
  that no new stack is taller than its gap, and the step itself says "never force a plate".
- What it did: "Put the stacks back", with "A1: 10 + 5 = 15.0 mm". The picture has the plate inside the
  deck. There's no warning and no "Restate a stack", and the packing can't be confirmed until that line
  is ticked. A crew that ticks it to get on is told "The deck is up and packed", with "Gap 0.0 mm" at
  A1. The real gap is 3.6 mm, where 1.5 is allowed.
- It needs no turn. At the same step, "Read the gauges again" with A1 at 14.9 asks for the same 15.0 mm,
  and "Lower A2 by 3.5 mm" follows.

**2. A closed job is lost once another is started, though the page said that it could be reopened.**

- Input: name the millimeter example "North bridge", raise it to "The deck is up and packed", and press
  "Close the job". The page says "You can reopen it until another job is closed." Close it, and start a
  job named "South bridge". Then try to get North bridge back.
- Right answer: it can be reopened, since no other job has been closed. README.md also says that "the
  last one that was closed can be reopened". Failing that, Start should have warned that it couldn't be.
- What it did: Start gave no warning. After that, nothing offers North bridge or its log, even in a new
  tab. "Reopen" is only on the setup screen, and the only way there is to close South bridge, which
  says that North bridge "will be erased with its log", and erases it. That deck is still on its jacks,
  with no guide for its descent and its 46 log entries gone. Starting a job by mistake is enough.

### For the owner to decide

These are new, and begin from the millimeter example.

1. **"The plates will do" can fail at the first stroke that's 0.1 mm off.** List 99 each of 10, 5 and 2 mm
   plates, and no 1s. They "will do". Record 3.6 for the first stroke, well within the tolerance, and
   confirm. It's "More plates are needed", though no number of those sizes would help. Ten practices
   out of ten ended that way. With either example's own plates, all ten finished.
2. **With no signal, a reload leaves the crew with no page.** Go offline during a job and reload, and
   there's only the browser's error. The job is still saved, but can't be seen until there's a signal.
3. **The wrong jack, or the wrong way, gets no warning.** At "Raise A1 by 3.5 mm", record 3.5 for B1 and 0
   for A1, as with crossed hoses or gauges. It's just "Pack under B1". At the first "Lower A1 by 3.5 mm",
   record 16.5, which is 1.5 above where it began and above the target. It's "No plates to change".
4. **A reload part way through a packing step asks for the same moves again.** The ticks go, and it still
   says "Take out 1 × 5 mm", with no word that this may have been done. Other ways of leaving that step
   ask for the stacks to be put back first.
5. **One more plate can stop a job from starting.** With 5, 5, 8 and 2 plates, they "will do". With 6, 5,
   8 and 2, they "run short on the way down", and Start is disabled. The page doesn't say that listing
   fewer would do. README.md names this gap.
6. **Nothing in a practice's spreadsheet says that its readings are made up.** It has the bridge's name
   and real times. Only the file's name differs from a real log's.
