# Just Enough Pebbles

This is a game of judging volume by eye. A thirsty crow is perched on a glass jug, and you pick the pebbles that will raise the water to its beak without spilling. The jugs flare, pinch and bulge, so height is a poor guide. After each drop, slices of the jug slide into a plain cylinder, which shows how near you came.

It's a web page written in Stet, whose pages are experimental, and it has been tried only in Chromium.

**Contents:** [Play a jug](#play-a-jug) · [The nine rules](#the-nine-rules) · [Proved and tested](#whats-proved-and-whats-only-tested) · [The game in detail](#the-game-in-detail) · [Limits](#limits) · [The code](#the-code)

## Play a jug

With Stet and Node 22.15 or later installed, run `stet run` in this folder. It serves the page and prints its address, which is usually http://127.0.0.1:8080.

Click or tap a pebble to pick it, or use Tab and Space. The `?` key lists the shortcuts. Pebbles are numbered here in the order that Tab visits them, which is largest first.

1. Open http://127.0.0.1:8080/?jugs=1 in a browser that hasn't played it.
2. Pick pebbles 1 to 6, and press "Drop 6 pebbles". The bar says:

   > **So close! Short by 3.** 70 of water and 118 of stone make 188. The beak is at 191, and the brim at 213.

3. Press "Try again", add pebble 13, which is the smallest, and press "Drop 7 pebbles". You earn two feathers, and the bar says:

   > **Just enough!** 70 of water and 123 of stone make 193. The beak is at 191, and the brim at 213. The crow drank 2.

Each day has five jugs. The help also offers a long flight, which is jug after jug until you run out of feathers.

## The nine rules

A pick's **total** is the volume of every pebble picked, whether it went in or not. It's **right** if the starting water plus the total is from the beak to the brim, both included. These rules must always hold, in a day and in a flight.

1. Stone volumes are whole units, and water is conserved, including any that spills.
2. Each puzzle is built around a known selection that succeeds with all its stones submerged.
3. A stone's drawn size always agrees with its volume.
4. Only a right total ever wins, and a right total never costs a feather.
5. The number of a miss is exactly how far the total was from the nearest right one.
6. A flight's feathers and length are exactly what its moves add up to. No reload or second tab undoes a miss or counts a jug twice, and an ended flight never changes.
7. No total that's right for one jug of a flight is right for the next.
8. The crow drinks only after the player's own win, and never takes the water below the dashed line.
9. Drinking changes no verdict, feather, saved score or link.

## What's proved and what's only tested

The proofs count in whole units. They take on trust how much of a stone lies below a height, and how high the water and the dashed line stand. They don't show that the game never panics or hangs.

| Subject | This is proved | This is only tested |
|-|-|-|
| Water (rule 1) | What's kept and what's spilled add up to what there was. None spills until the jug runs out of room, and what's kept had room all through the fall. | The level and the puddle add up at every moment, and the puddle never shrinks. |
| Answers (rule 2) | No puzzle can skip a trial drop, which checks that its answer wins with every stone under water. | An answer is always found, and a link keeps its jugs. |
| Sizes (rule 3) | Nothing is proved. | A stone's outline encloses its volume, and is painted at that size. |
| Verdicts (rules 4 and 5) | Every verdict follows the table under [Verdicts](#verdicts), however the stones lie, and a right total never spills. The heap is measured at the beak when the fall ends, and at the brim when the jug is fullest. A stone that's found to be wholly below counts in full, and one wholly above counts for nothing. | The measures agree with a count on a grid, and the verdict with the water that's drawn. |
| The fall | The stones that fall were picked, and each falls once, largest first. One is left out only if every trial overflows: that of the whole pick, its own, and one aimed at any gap that was found. Another order might fit more. No drop can skip the check that keeps its stones within a fixed height of the brim. | That height is the crow's head. A clear mouth is found, no stone is let go inside another, and stones come to rest inside the glass. |
| The cylinder | The slices' numbers add up to what the jug holds. Each picked stone's number is its volume. The stone that lifts the water, sat too high or didn't fit adds up to the total. | The right stone is said to lift the water, and a slice keeps its area. The figures add up to the verdict, and are large enough to read and clear of each other. |
| Days | The room for error shrinks with each jug. The feathers are as [Days](#days) says, and each miss is kept as its exact amount. No move changes a finished jug's score or another jug's, and a jam changes none. | Midnight takes no jugs away. |
| Flights (rules 6 and 7) | The room, the need and the pile keep to the figures under [Flights](#flights), so rule 7 holds. Each move changes the feathers and the length as it should, and no other flight. A jam, a move at another jug and a move after the end change nothing. The best length, "New best!" and the flight to go back to follow their rules. | The shapes come in their order, the needs are well spread, and the pile gives no hint of the need. The feathers agree with a plain model, through a save after every move. |
| The drink (rules 8 and 9) | Rule 8 holds, in the jug and in the cylinder. Each of the player's wins gets a drink, which is the water that has no room below the beak, and leaves the cylinder's water at the line. Without a drink the water stays put, and there's a ring only if some was drunk. | Rule 9 holds. The jug's water gets to the line in four seconds, and sinks only while the beak is in it. |
| The buttons | The page records only the verdict of a drop that it made, or giving up. It checks the buttons' pause before every move, and calls for the sound before every drop. "End flight" needs the player's consent, and so does "New flight" from a flight that was found to be at stake. These proofs rest on Stet's experimental model of a page. | The pause lasts, and the log goes by the flight on the screen. The pebbles dropped are the ones ticked, and each drop is recorded once, for its own jug. A reload or another tab reads the same score back. |

All that the page shows or plays is only tested, including its words, keys and dialogs. The tests read pixels back from a few jugs, where they can see that a number is written but can't read it. Scripts measure the built page on fourteen screens with fonts from 12 to 24 pixels, and count the tones that it starts.

## The game in detail

SPEC.md is a short brief, and these are the choices that fill it out.

### Verdicts

| The total | The water | The verdict |
|-|-|-|
| is too small | | It's short, by the beak less the water and the total. |
| is right | reaches the beak | It's "Just enough!" |
| is right | stays below it | It's "Jammed!", which is neither a win nor a miss. |
| is too large | | It's over, by the water and the total less the brim. The bar says "You spilled" if just that much spilled, and otherwise "Too much stone". |

- **A jam** costs nothing, and isn't saved or shared. The player may try again or give up. The next prompt says that the last try jammed, until the page is reloaded.
- **The bar** adds up the whole pick, even after a win. If any stone lifted no water, it then says what spilled, what sat too high and which pebbles didn't fit.
- **The cylinder** has the stone that lifts the water at its bottom. That's all that's under water or below the beak, or after a spill, all that was below the brim. Then come the water that's kept, the water that spilled and the stone that sat too high. Pebbles that didn't fit lie on the ground with their volumes, so the figures add up to the verdict.

### The fall

- **The world is flat.** A unit of volume is one fixed area, whether of stone, water, puddle or empty glass.
- **Stones really pile up,** largest first, whatever order they were picked in. Only stone below the beak helps the water reach it, and only stone below the brim spills any. Spilled water stays spilled, even if the stones rebound.
- **Each stone waits** on the ground until the mouth is clear. If it would then overflow, but the heap leaves a gap in the mouth, it waits for the heap to settle and is aimed at that gap. If it still doesn't fit it stays on the ground, and smaller ones may go in after it.
- **Stones overflow** if one ends with its middle above the brim, or ever rises past the middle of the standing crow's head. So no pebble that has reached the jug flies higher than that.

### Days

- **A day's five jugs** run from dawn to sunset, with less room for error in each.
- **A jug earns** three feathers on the first try, two on the second and one after that. Giving up shows an answer, and earns none.
- **The scorecard,** behind the feather in the corner, offers five more jugs and a long flight. It also copies your score, with a link that gives a friend the same jugs.
- **Midnight takes no jugs away.** The scorecard then offers the new day's, and so does a reload.

### Flights

- **The jugs** have no end. Each ten has each shape once, no shape comes twice running, and the sky goes round the five hours. Every jug holds at least 190, which keeps down the trial drops that find its answer among the pile's right totals.
- **The room** between beak and brim is 16 at jug 1, and shrinks by one a jug until it's 6. A jug's **need,** its least right total, is from 40 to 110, and at least 20 from the one before.
- **The pile** has 12 to 16 pebbles that total 160 to 205, and at least four are 8 or less. Their volumes are drawn with no regard to the need.
- **The feathers** start at three, and a miss costs one. Three jugs in a row won without a miss give one back, up to three. The count restarts then, and after a miss, whose jug doesn't count.
- **A flight ends** with its last feather, or with "End flight", which is offered after a miss or a jam and leaves the remaining feathers in the header. Its pebbles then can't be picked, and its bar offers an answer, even after a reload. Its **length** is the number of jugs won.
- **The log** takes the scorecard's place. It has the length, the best length in this browser and each jug reached, which a jug is once the one before it is won. It says "New best!" when the flight is longer than every other, and at least 1. The jug that took the last feather has only its misses for marks.
- **A flight has been played** once a win, a miss or "End flight" has counted in it, and not when it has only been looked at.
- **"Long flight",** on the scorecard and in the help, goes back to the flight last played, or starts a new one if that has ended. The help's "Long flight" doesn't ask before it leaves the flight on the screen.
- **"New flight",** in the log, asks first if the flight has been played and hasn't ended, since only its link will lead back to it. The old flight doesn't end. The log's main button is then "Keep flying", which closes it. While pebbles are falling, the log treats the flight as played and not ended, so it gives away no verdict.
- **A tab that has fallen behind** keeps its jug, says that a drop there scores nothing, and offers "Next jug".

### The drink

- **After a win,** even one that scores nothing, the crow drinks all that it can reach. The water sinks to the dashed line in the jug and the cylinder, and within four seconds the crow is content. A faint ring stays where the water had stood. The drink isn't saved or shared.
- **The bar adds** the amount to the verdict, as in "The crow drank 11." If the drink is nothing, it adds "The crow just wet its beak.", and there's no ring.
- **The crow drinks only water.** If stone stands above the dashed line or didn't fit, the drink is less than the bar's sum less the beak.
- **The cylinder's figures** then give the water that's left and the water that was drunk. Stone that the drink uncovers moves above the water, and is "left dry".
- **The crow takes two sips,** before and after the slices slide out, or one to wet its beak. Like the fall, the drink waits while the tab is hidden, and with reduced motion it's finished at once.
- **At an answer that's shown,** the crow dips its beak for as long as it's watched, but takes no water.

### Links and saves

- **A link always gives the same jugs,** and a saved score belongs to them. `?jugs=N` is a day and `?flight=N` is a flight, for any whole number. An address that names `jugs` gives a day, even if its number can't be read.
- **An answer can be replaced.** Puzzles are chosen by trial falls that are never shown. If the answer doesn't win under water in the fall that is shown, another right total takes its place. Only if none did would the link get another jug, which happened in none of 100,000.
- **Scores are kept in the browser.** A drop is scored as it begins, so reloading doesn't undo a miss.

### Screen and sound

- **All that the player has to judge or press is in view,** with any font up to 24 pixels, on every screen from 568x320 up. The words in the bar and the dialogs follow the font, and scroll where they don't fit. The bar, the titles and the buttons grow only as far as the window has room.
- **On a sideways phone** the bar is one row, 88 pixels high. The picture's writing is enlarged on small screens.
- **The page stays light** in dark mode, since its sky tells the hour.
- **The buttons that drop, go on and give up** ignore a press for 0.4 seconds after the bar changes.
- **Every drop is heard** while the sound is on, whichever button or key started it.

## Limits

- **A fall is cut off** 2.5 seconds after the last stone is let go. In about 1 in 100, a stone is still moving then, and is measured where it is. That can leave it hanging in the water, or turn a win into a jam. In about 1 in 3,000, two stones end up overlapping by a few pixels.
- **A heap is measured to the nearest unit,** so a right total that lacks less than half a unit of water wins. Among crowded stones, that has left the surface as much as 19 pixels below the beak on a desktop. The drink is rounded in the same way, so wetting the beak can take up to half a unit.
- **A pebble can be left out though there's room in the end,** since each has one turn, and a smaller one can then knock the heap down. Of picks that were far too large, about 1 in 1,000 left a gap for such a pebble, and about 1 in 10,000 left the mouth clear.
- **After a spill, the jug can be less than full** while the cylinder is full to the brim. Rarely, the water even ends below the dashed line, and nothing explains it.
- **Two figures can touch** on the smallest screen, very rarely. Both can still be read.
- **Notices cover the bar's buttons** until they go or are dismissed. The warning that storage is full doesn't go by itself.
- **A day's jugs start a third to just over half full,** since the answer must lie under water. A flight's start up to four fifths full.
- **A flight is only as safe as the browser's storage.** If that's full, the page says so and plays on, but a reload goes back to what was saved. It has no lock either, so of two drops made in two tabs within a few milliseconds, one may be lost.
- **A save that can't be read is dropped without a word.** Its text is kept in the browser, but the page never offers it.
- **"End it" doesn't end a flight whose jug was won in another tab** while it was asking. An answer is shown, and the page doesn't say that the flight goes on.

## The code

`stet prove` proves the claims, and `stet test` runs the tests, which need Chromium. `stet test --scripts` also runs the scripts in test/, since a page test can neither set the browser's font nor hear.

**Code that's marked FROZEN decides which jugs a link gives, and must never answer differently.** The top of site/src/rules/sieve.stet lists it, and site/src/links.tests holds it to known figures and checksums.

| In site/src | What it does |
|-|-|
| rules/ | It makes puzzles, drops stones and keeps score, and has most of the claims. |
| scene/ | It says where the camera, the pile, the stones and the crow are at each moment. |
| paint/ | It paints each thing, and picture.stet puts them together. |
| address.stet, game.stet | They hold which jugs were asked for, and the state of play. |
| day.stet, flights.stet | They save the scorecards and the flights. |
| The other .stet files | They hold the views, their words and the sound. |
| playing.tests, rules/samples.tests | They hold the helpers that the tests share, for the page and for the rules. |

The page uses Stet's look, icons, dialog, toasts, tooltips and shortcuts. It leaves out extra/data_table, because the scorecard and the log are lists in a fixed order, with nothing to sort or filter.
