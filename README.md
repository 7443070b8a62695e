# Just Enough Pebbles

A thirsty crow is perched on a glass jug. Pick by eye the pebbles that will raise the water to its beak without spilling, and drop them all at once. The jugs flare, pinch and bulge, so height is a poor guide. After each drop, slices of the jug slide into a plain cylinder, which shows how near you came.

    stet run     # serves the page, and prints its address
    stet test    # needs Node 22.15 or later, and Chromium. Add --scripts for the font and the sound
    stet prove

Click or tap a pebble to pick it, or use Tab and Space. The `?` key lists the shortcuts. Each day has five jugs, from dawn to sunset, with less room for error in each. A jug earns three feathers on the first try, two on the second and one after that. Giving up shows an answer, and earns none. The scorecard, behind the feather in the corner, offers five more jugs, and copies your score with a link that gives a friend the same ones. It also offers a long flight, in which only a good eye gets far. Scores are kept in the browser.

It's written in Stet, whose pages are experimental. It has been tried only in Chromium.

## The rules that it keeps

1. Stone volumes are whole units, and water is conserved, including any that spills.
2. Each puzzle is built around a known selection that succeeds with all its stones submerged.
3. A stone's drawn size always agrees with its volume.
4. Only a right total ever wins, and a right total never costs a feather.
5. The number of a miss is exactly how far the total was from the nearest right one.

A pick's **total** is the volume of every pebble picked, whether it went in or not. It's **right** if the starting water plus the total is from the beak to the brim, both included.

| The total | The water | The verdict |
|-|-|-|
| is too small | | Short, by the beak less the water and the total |
| is right | reaches the beak | "Just enough!" |
| is right | stays below it | "Jammed!", which is neither a win nor a miss |
| is too large | | Over, by the water and the total less the brim. The page says "You spilled" if just that much spilled, and otherwise "Too much stone" |

SPEC.md leaves the rest open, and these are the choices that were made.

- **The world is flat.** A unit of volume is one fixed area, whether of stone, water, puddle or empty glass. So all that the player has to judge is on the screen.
- **Stones really pile up,** largest first, whatever order they were picked in. Only stone that lies below the beak helps the water reach it, and only stone below the brim spills any. Each waits on the ground until the mouth is clear for it. If it would then overflow, but the heap leaves a gap in the mouth, it waits for the heap to settle and is aimed at that gap. A stone that still doesn't fit stays on the ground, and smaller ones may still go in after it.
- **No pebble that has reached the jug flies higher than the crow's head.** That's the middle of the head, as the crow stands to watch. A stone that would take the heap that high doesn't fit.
- **A jam costs nothing, and isn't saved or shared.** The player may try again or give up. The next prompt says that the last try jammed, until the page is reloaded.
- **Spilled water stays spilled,** even if the stones rebound and make room for it again.
- **The words add up the whole pick,** even after a win. They then say what spilled, what sat too high and which pebbles didn't fit, if any stone lifted no water.
- **The cylinder** has the stone that lifts the water at its bottom: all that's under water or below the beak, or after a spill, all that was below the brim. Then come the water that's kept, the water that spilled and the stone that sat too high. Pebbles that didn't fit lie on the ground with their volumes. So each part of the pick has one figure, and they add up to the verdict.
- **Any font up to 24 pixels leaves all that the player has to judge or press in view,** on every screen from 568x320 up. The words in the bar and the dialogs follow the font, and scroll where they don't fit. The bar itself, the titles and the buttons grow only as far as the window has room, so on a small phone they hardly do.
- **On a sideways phone** the bar is one row, 88 pixels high. The picture's writing is enlarged on small screens.
- **The buttons that drop, go on and give up ignore a press** for 0.4 seconds after the bar changes.
- **Every drop is heard while the sound is on,** whichever button or key started it.
- **Midnight takes no jugs away.** The scorecard then offers the new day's, and so does a reload.
- **A drop is scored as it begins,** so reloading doesn't undo a miss.
- **A link always gives the same jugs,** and a saved score belongs to them. Puzzles are chosen by trial falls of their own, in rules/sieve.stet, which are never shown and mustn't change. They share the way that stones move and collide, so site/src/links.tests fails if that changes. If the answer that a puzzle was built around doesn't win under water in the fall that's shown, another right total takes its place. Only if none did would the link get another jug, and that happened in none of 100,000.

## Flights

`?flight=N` is a flight: jugs without end, always the same for that whole number, on three feathers. "Long flight", on the scorecard and in the help, goes back to the flight last played, or starts a new one if that has ended. The five rules above hold in a flight, and so do these.

6. A flight's feathers and length are exactly what its moves add up to. No reload or second tab undoes a miss or counts a jug twice, and an ended flight never changes.
7. No total that's right for one jug of a flight is right for the next.

- **The jugs.** Each ten has each shape once, and no shape comes twice running. The room between beak and brim is 16 at jug 1, and shrinks by one a jug until it's 6. A jug's **need**, its least right total, is from 40 to 110, and at least 20 from the one before. The sky goes round the five hours.
- **The pile** has 12 to 16 pebbles that total 160 to 205, and at least four are 8 or less. Their volumes are drawn with no regard to the need.
- **The feathers.** A miss costs one, and a jam changes nothing. Three jugs in a row won without a miss give one back, up to three. The count restarts then, and after a miss, whose jug doesn't count. A flight ends with its last feather, or with "End flight", and its **length** is the number of jugs won.
- **The log,** behind the feather in the corner, has the length, the best length in this browser and each jug reached. It says "New best!" when the flight is longer than every other, and at least 1.
- **Leaving.** While the flight on the screen has been played and hasn't ended, the log's main button is "Keep flying", which closes it. "New flight" then asks first, since only the old flight's link will lead back to it. The old flight doesn't end. The help's "Long flight" doesn't ask before it leaves the flight on the screen.

These are the choices that were made for flights.

- **A flight has been played** once a win, a miss or "End flight" has counted in it. So looking at a friend's link, or at an old log, doesn't change where "Long flight" leads.
- **While pebbles are falling,** the log treats the flight as played and not ended, so its buttons give away no verdict.
- **An address that names `jugs`** gives a day, even if its number can't be read.
- **"End flight"** is offered where "Give up" is: after a miss or a jam. The feathers that were left stay in the header.
- **An ended flight's pebbles can't be picked.** Its bar offers an answer, even after a reload.
- **A jug is reached** as soon as the one before it is won. The jug that took the last feather has only its misses for marks.
- **A tab that has fallen behind** keeps its jug, says that a drop there scores nothing, and offers "Next jug".
- **A flight's known answer** is found among the pile's right totals by trial drops. Its jugs hold at least 190, which keeps those few.

## The drink

After a win, in a day or a flight, the crow drinks all that it can reach. The water sinks to the dashed line, in the jug and in the cylinder, and within four seconds the crow is content. A faint ring stays where the water had stood. The bar adds "The crow drank 11." with the verdict, or "The crow just wet its beak." if that's nothing, and then there's no ring. A win that scores nothing gets its drink too, and with reduced motion it's finished at once. It isn't saved or shared.

8. The crow drinks only after the player's own win, and never takes the water below the dashed line.
9. Drinking changes no verdict, feather, saved score or link.

These are the choices that were made for the drink.

- **The crow drinks only water.** Stone that stands above the dashed line, or didn't fit, is no part of the drink. So after such a win, the crow drinks less than the bar's sum less the beak.
- **The cylinder's figures still add up to the verdict.** They give the water that's left and the water that was drunk. Stone that the drink uncovers moves above the water, and is "left dry".
- **The crow takes two sips,** before and after the slices slide out of the jug, or one to wet its beak. Like the fall, the drink waits while the tab is hidden.
- **At an answer that's shown,** the crow dips its beak for as long as it's watched, but takes no water.

## Limits

- **A fall is cut off** 2.5 seconds after the last stone is let go. In about 1 in 100, a stone is still moving then, and is measured where it is. That can leave it hanging in the water, or turn what would have been a win into a jam. In about 1 in 3,000, two stones end up overlapping by a few pixels.
- **A heap is measured to the nearest unit.** So a right total that lacks less than half a unit of water wins. Among crowded stones, that has left the surface as much as 19 pixels below the beak on a desktop, where the crow leaves it. The drink is rounded in the same way, so wetting the beak can take up to half a unit.
- **A pebble can be left out though there's room in the end,** since each has one turn, and a smaller one that follows can knock the heap down. A gap was left for a pebble in about 1 in 1,000 picks that were far too large, and the mouth was clear in about 1 in 10,000.
- **After a spill, the jug can be less than full** while the cylinder is full to the brim, since spilled water stays spilled. Rarely, the water even ends below the dashed line, and nothing explains it.
- **Two figures can touch** on the smallest screen, very rarely. Both can still be read.
- **Notices cover the bar's buttons** until they go or are dismissed. The warning that storage is full doesn't go by itself.
- **A day's jugs start a third to just over half full,** since the answer must lie under water. A flight's start up to four fifths full.
- **A flight is only as safe as the browser's storage.** If that's full, the page says so and plays on, but a reload goes back to what was saved. It has no lock either, so of two drops made in two tabs within a few milliseconds, one may be lost.
- **A save that can't be read is dropped without a word.** Its text is kept in the browser, but the page never offers it.
- **"End it" doesn't end a flight whose jug was won in another tab** while it was asking. An answer is shown, and the page doesn't say that the flight goes on.

## What's proved

The proofs are about the game's rules, counted in whole units. They don't show that the game never panics or hangs, and they share three gaps, which are only tested:

- **What the page shows:** the painting, the words in the bar and on the cylinder, the scorecard and the log.
- **Measuring:** how much of a stone lies below a height, and how high the water and the dashed line stand. The proofs take these on trust, and don't say that the stones fall as real ones would.
- **Getting from a press to a saved score:** that the pebbles dropped are the ones ticked on the screen, that each drop is recorded once and for that jug, and that a reload or another tab reads the same score back.

Within those bounds, these are proved.

- **Water.** The water that's kept and the water that's spilled add up to what there was. None spills unless the jug runs out of room, and the water that's kept had room all through the fall.
- **Verdicts.** However the stones lie, only a right total wins. A right total never spills and is never a miss: it wins if the water and the stone below the beak reach the beak, and otherwise jams. Any other total is a miss by just its distance from the nearest right one.
- **The heap** is measured at the beak when the fall ends, and at the brim when the jug is fullest. A stone that's found to be wholly below counts in full, and one wholly above counts for nothing.
- **The stones that fall** are the ones that were picked, each once and largest first. A stone is left out only if every trial overflows: one of the whole pick, one of that stone after those that went in before it, and one aimed at any gap that was found among them. A trial overflows if it ends with some stone's middle above the brim, or ever takes a stone above the crow's head. That doesn't prove that it had no room. Finding the gap is only tested, and another order might fit more.
- **No flying pebbles.** In no frame of a drop is any part of a stone that has reached the jug more than a fixed height above the brim. This is checked on every drop, which leaves stones out until it holds, and what's proved is that no drop can skip the check. That the height is that of the crow's head is only tested.
- **Puzzles.** Every puzzle's answer wins, with no stone left out and every stone under water. This is checked on every puzzle by a trial drop, and what's proved is that no puzzle can skip the check. That an answer is always found is only tested. Each jug of a day leaves less room between beak and brim than the one before.
- **The explanation's numbers.** The slices' numbers add up to what the jug holds, with no part missed or counted twice. Each picked stone's number is its volume, whether it went in or not, and those add up to the total. So do the stone that lifts the water, the stone that sat too high and the pebbles that didn't fit.
- **A day's score.** A win earns three feathers with no misses, two with one and one after that, and nothing else earns any. Each miss is kept as its exact amount, and a jam changes no score. No move changes a finished jug's score, or another jug's.
- **A flight's jugs.** In every jug of every flight, the room, the need, and the pile's count, total and small pebbles keep to the figures under "Flights". No total is right for two jugs running. The order of the shapes, the spread of the needs, and that the pile gives no hint of the need are only tested.
- **A flight's score.** It starts with three feathers, and each move changes the feathers and the length as "Flights" says. A miss is kept as its exact amount, and only a wrong total costs a feather. Nothing is changed by a jam, by a move at any jug but the one reached, or by any move in an ended flight. No move takes back a win or a miss, or changes another flight. The best length, "New best!" and the flight to go back to follow their rules too.
- **What the buttons can record.** The page records only the verdict of a drop that it has made, or giving up. It ends a flight early only once the player has agreed, and it checks the buttons' pause before every move. The pause itself is only tested. "New flight" leaves a flight that was found to be at stake only once the player has agreed. A flight is under way from its first move that counts until it ends, but that the log goes by the flight on the screen is only tested. Every drop is preceded by a call to wake the sound, and that it's then heard is only tested. These claims rest on Stet's experimental model of a page.
- **The drink.** The crow drinks after each of the player's own wins, and never after a miss, a jam or an answer that's shown. It drinks the water that has no room below the beak. That's the starting water plus the total, less the beak, if all the stone lies below the beak, and it's never more. The drink never takes the water below the dashed line, in the jug or in the cylinder, and it leaves the cylinder's water at the line. Without a drink, the water stays where the stones left it. There's no ring then, or after a drink of nothing. That the jug's water gets to the line in four seconds, and that drinking changes no score, are only tested.

## What's only tested

- Everything in floating point: that a stone's outline encloses its volume, that stones come to rest inside the glass, that the water's level and the spill add up all through a fall, that a puddle never shrinks, that the right stone is said to lift the water, and that a slice keeps its area on its way to the cylinder. Tall heaps are counted on a grid, and verdicts are compared with the water's level.
- That no stone is let go inside another, and that none is left out of a mouth that was clear for it at its turn.
- That a link keeps its jugs. One jug of each of the ten styles is held to known figures, and won on the page. Checksums cover all the jugs of a month and of ten other numbers, and 14 jugs from each of six flights.
- The painting, for the first jug of `?jugs=1`. Tests read pixels back for the size of a stone in the pile, in the air and under water, the areas of the water and the puddle, the beak and its line, and the cylinder's width and layers. They see that the numbers are written, but can't read them. Ticks are measured against their pebbles on four screens.
- The painting of stone that sat too high and of pebbles that didn't fit, in three other jugs, and the band's contrast at all five hours.
- That the picture's figures add up to the verdict, for random picks. On eight screens from 568x320 up, that they're large enough to read and clear of each other, and that with the usual font the bar holds a long account without scrolling.
- That the pebbles, the figures and the buttons are in view and uncovered, and that the bar's words can be read to their end. Scripts in test/ measure the built page at eight stages of play, on fourteen screens, with fonts from 12 to 24 pixels and with a mouse or touch.
- The page's words and figures, the keys, saving, full storage, midnight, several tabs at once, a small phone, double clicks, late taps, interrupted drops and changes to reduced motion.
- Flights on the page: the header, the prompts, the log, its copy and its question, that nothing shows a result before the stones settle, tabs that are behind or drop at once, the keys, and a log of 30 jugs on a small phone. The feathers are also compared with a plain model, through a save after every move.
- Where the crow puts its beak after each verdict, that the water sinks only while the beak is in it, and that the crow ends up content.
- The drink on the page: its words on nine screens, the painted water in the jug and the cylinder, the ring on a desktop and two phones, leaving in mid-drink, and wins that score nothing. For random picks, its figure is compared with the water that's drawn above the line.
- That each button and key that starts a drop is heard, and that none is with the sound off. A script counts the tones that the page starts, but can't tell how they sound.

## The code

| In site/src | |
|-|-|
| rules/ | Water, stones, jugs, the fall, puzzles and their sieve, slices, the drink, scores and flights, with most of the claims |
| scene/ | Where things are at each moment: the camera, the pile, flying stones and the crow |
| paint/ | How each thing is painted. picture.stet puts them together |
| game.stet, day.stet, flights.stet | The state of play, the saved scorecards and the saved flights |
| The other files | The views, their words and the sound |

The scripts in test/ drive the built page in Chromium, since a page test can neither set the browser's font nor hear.

The page uses Stet's look, icons, dialog, toasts, tooltips and shortcuts. It leaves out extra/data_table, because the scorecard and the log are lists of jugs in a fixed order, with no columns to sort or filter. The page stays light in dark mode, since its sky tells the hour.
