# Reviews

## 2027-01-08, at abf1d4b

Pebbles are numbered in the order that Tab visits them. Pixels are those of a 1280x800 window.

### What was tried

- **The built page, in Chromium.** 47 picks at the edges of the rules (just the beak, just the brim, one off each, jams and pebbles left out), with the words and the saved score checked. Ten jugs of a flight with reloads, jug 2000 and its log, odd and 64-bit numbers in the address, two tabs, Back while "End flight" is asking, double clicks, full storage, a save cut short, and 17 sizes of screen.
- **The rules, through a caller that isn't committed.** 40,000 puzzles, with every day of 2027 to 2029, and about 190,000 drops. None panicked or took long.

No wrong verdict, feather or drink turned up. There are two bugs, both in the fall, and neither changed a score. Both were seen on the page.

### Bugs

1. **A pebble is shot out of the jug and off the screen.**
   - Input: `?jugs=20271024`, jug 1, pebbles 2 4 5 6 7 8 9 10 11, with motion on.
   - Right: the pebbles drop in and pile up. SPEC.md says "The stones drop in", and README.md "Stones really pile up". Nothing that's lobbed into a jug bounces to over three times the jug's height.
   - Seen: a pebble is fired straight up, 1,100 pixels past the top of the window. It's gone for nearly two seconds, and then falls back into the jug.
   - It happens in a win (`?jugs=20270113`, jug 3, pebbles 1 2 3 7 9 10 11 12 13) and in a jam (`?jugs=20270119`, jug 5, pebbles 2 3 4 7 8 9 10 13). A pebble left the window in 7% of 7,000 drops of a whole pile, but for only 3 of 68,000 right totals.

2. **A pebble "didn't fit" in a jug whose mouth is clear.**
   - Input: `?jugs=20270119`, jug 5, pebbles 2 3 4 6 7 8 10 13.
   - Right: the pebble of 5 goes in, and more water spills. README.md keeps a stone on the ground only if it doesn't fit. The other seven all lie under water, and beside the top one there's room for it.
   - Seen: "Too much stone. Over by 6. … 1 of water spilled and a pebble of 5 didn’t fit." The pebble never leaves the ground. The 6 is right. It's rare: a search of 90,000 picks near a right total found only this one.

### For the owner to decide

- **A win can leave the water plainly short of the beak.** `?jugs=1474`, jug 4, pebbles 1 3 4 5 6 8 9 gets "Just enough!" and "The crow just wet its beak.", with the water 19 pixels below the dashed line. The whole green band is 24. The cylinder shows the water at the line, and `?jugs=20270506`, jug 4, pebbles 1 3 5 6 7 8 10 11 12 jams with it only 2 pixels below. This is the rounding that README.md gives as a limit, but it said about 8 pixels. It's rare: 3 of some 110,000 wins were over 10 pixels below.
- **A save that can't be read is dropped without a word.** With the saved flights cut short by five characters, every flight starts over on three feathers. The old text is kept as `flights.unread`, which the page never offers.
- **A miss can be undone, in the two ways that README.md names.** With storage full, a flight that had lost its last feather came back on three after a reload, though the page had warned that it couldn't save. Two tabs that were scripted to miss in the same millisecond never had both misses count, in eight tries.
- **"End it" may not end the flight.** Miss jug 1 of `?flight=6`, press "End flight", win that jug in another tab, and then press "End it". An answer is shown, with "This jug was already finished, so that drop scored nothing." The flight goes on, and the page doesn't say so.
- **The cut-off can leave a pebble hanging in the water,** touching nothing. `?flight=93`, jug 12, pebbles 1 6 12 does, and that's the jug's own answer.

## 2027-01-08, a second review, at e58f1f6

The code is the same as above, so that review's findings still stand. This one looked where it didn't.

### What was tried

- **The browser's settings, on the built page in Chromium.** Large fonts, high contrast, dark mode, four time zones with Thai, Persian, Arabic and Japanese locales, storage that's denied or cleared in mid-flight, and a processor six times slower.
- **Other ways of playing.** Which sounds are started, shortcuts with Ctrl, Alt and capitals, a held Enter, off-center taps on small pebbles, double taps that open a dialog, Back to a page that the browser had cached, leaving a flight and getting it back, and the bar at nearly 200 sizes of window.
- **The picture against the verdict, through a caller that isn't committed.** 185,000 drops in 4,900 jugs: where the water and the stones end up, and whether the figures collide on four screens. In 13 jugs that are prone to jam, every right total was dropped, and each jam again with no early cut-off.

No wrong score, lost save or panic turned up. There are two bugs, and both were seen on the page.

### Bugs

1. **With a large font, the bar hides pebbles and the bottom of the jug.**
   - Input: Chromium's font size set to "Very large" (24 pixels), a window of 683x650, which is half of a laptop's screen, and `?flight=6`.
   - Right: the whole jug and every pebble can be seen and clicked. The game is judged by eye, and README.md says "all that the player has to judge is on the screen".
   - Seen: the bar covers pebbles 4, 5, 6 and 7 wholly, nearly all of 13, half or more of 1 and 2, and the jug's lower bulge. Nothing scrolls, and nothing shows that those four are there.
   - It's less in other windows. At 360x640, pebble 6 is hidden and 4 nearly so. At 1366x650, `?jugs=1` loses about half of pebble 11. With "Large" (20 pixels), no more than the edge of a pebble was covered.

2. **After a reload, "See an answer" is silent though the sound is on.** This one is small.
   - Input: `?flight=6`. Drop pebble 1 three times, which ends the flight. Reload, close the log and press "See an answer".
   - Right: six plops and a chime, as the same button gives without the reload.
   - Seen: no sound is started, while the header offers "Turn sound off".

### For the owner to decide

- **The cut-off can turn a win into a jam.** `?jugs=20270722`, jug 4, pebbles 1 2 3 4 7 9 13 gets "Jammed!", with "10 of stone sat too high". In a copy of the rules that let the fall go on, all the stone lay below the beak two seconds later, which is a win. That was so for 16 of 1,696 jams. README.md gives the cut-off as a limit, and a jam costs no feather.
- **After a spill, the jug can be far from full while the cylinder is full to the brim.** `?jugs=20280528`, jug 5, pebbles 1 3 4 6 8 10 11 12 13 14 gets "Splash! You spilled 36.", with the water 25 pixels below the dashed line. A pebble stands half out of the jug, and neither the words nor the cylinder mention it. This follows from "Spilled water stays spilled". The water ended below the line in 83 of 50,000 spills.
- **"New flight" can strand a flight that's still going.** Win ten jugs of `?flight=6`, open the log and press "New flight", its main button, which doesn't ask. Make one move in the new flight. The old one is still saved, but "Long flight" no longer leads to it, and only Back or its address does.
- **Notices cover the bar's buttons.** At 390x844 with storage full, the warning lies over "End flight" and "Try again", and it was still there after 20 seconds. "Dismiss" clears it. "Copied" covers the buttons too, for a few seconds.
- **Two figures can touch on the smallest screen.** At 568x320, `?jugs=20270221`, jug 2, pebbles 1 4 5 7 8 9 10 11 12 13 14 runs a slice's 23 into "24 too high". Both can still be read. It happened in 5 of the 185,000 drops.
