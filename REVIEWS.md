# Reviews

## 2027-01-08, at abf1d4b

Pebbles are numbered in the order that Tab visits them. Pixels are those of a 1280x800 window.

### What was tried

- **The built page, in Chromium.** 47 picks at the edges of the rules (just the beak, just the brim, one off each, jams and pebbles left out), with the words and the saved score checked. Ten jugs of a flight with reloads, jug 2000 and its log, odd and 64-bit numbers in the address, two tabs, Back while "End flight" is asking, double clicks, full storage, a save cut short, and 17 sizes of screen.
- **The rules, through a caller that isn't committed.** 40,000 puzzles, with every day of 2027 to 2029, and about 190,000 drops. None panicked or took long.

No wrong verdict, feather or drink turned up. There are two bugs, both in the fall, and neither changed a score. Both were seen on the page.

### Bugs

1. **A pebble is shot out of the jug and off the screen.**
   - Input: `?jugs=20271024`, jug 1, pebbles 2 4 5 6 7 8 9 10 11, with motion on.
   - Right: the pebbles drop in and pile up. SPEC.md says "The stones drop in", and README.md "Stones really pile up". Nothing that's lobbed into a jug bounces to over three times the jug's height.
   - Seen: a pebble is fired straight up, 1,100 pixels past the top of the window. It's gone for nearly two seconds, and then falls back into the jug.
   - It happens in a win (`?jugs=20270113`, jug 3, pebbles 1 2 3 7 9 10 11 12 13) and in a jam (`?jugs=20270119`, jug 5, pebbles 2 3 4 7 8 9 10 13). A pebble left the window in 7% of 7,000 drops of a whole pile, but for only 3 of 68,000 right totals.

2. **A pebble "didn't fit" in a jug whose mouth is clear.**
   - Input: `?jugs=20270119`, jug 5, pebbles 2 3 4 6 7 8 10 13.
   - Right: the pebble of 5 goes in, and more water spills. README.md keeps a stone on the ground only if it doesn't fit. The other seven all lie under water, and beside the top one there's room for it.
   - Seen: "Too much stone. Over by 6. … 1 of water spilled and a pebble of 5 didn’t fit." The pebble never leaves the ground. The 6 is right. It's rare: a search of 90,000 picks near a right total found only this one.

### For the owner to decide

- **A win can leave the water plainly short of the beak.** `?jugs=1474`, jug 4, pebbles 1 3 4 5 6 8 9 gets "Just enough!" and "The crow just wet its beak.", with the water 19 pixels below the dashed line. The whole green band is 24. The cylinder shows the water at the line, and `?jugs=20270506`, jug 4, pebbles 1 3 5 6 7 8 10 11 12 jams with it only 2 pixels below. This is the rounding that README.md gives as a limit, but it said about 8 pixels. It's rare: 3 of some 110,000 wins were over 10 pixels below.
- **A save that can't be read is dropped without a word.** With the saved flights cut short by five characters, every flight starts over on three feathers. The old text is kept as `flights.unread`, which the page never offers.
- **A miss can be undone, in the two ways that README.md names.** With storage full, a flight that had lost its last feather came back on three after a reload, though the page had warned that it couldn't save. Two tabs that were scripted to miss in the same millisecond never had both misses count, in eight tries.
- **"End it" may not end the flight.** Miss jug 1 of `?flight=6`, press "End flight", win that jug in another tab, and then press "End it". An answer is shown, with "This jug was already finished, so that drop scored nothing." The flight goes on, and the page doesn't say so.
- **The cut-off can leave a pebble hanging in the water,** touching nothing. `?flight=93`, jug 12, pebbles 1 6 12 does, and that's the jug's own answer.
