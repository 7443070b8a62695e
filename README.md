# Just Enough Pebbles

A thirsty crow is perched on a glass jug. Pick by eye the pebbles that will raise the water to its beak without spilling, and drop them all at once. The jugs flare, pinch and bulge, so height is a poor guide. After each drop, slices of the jug slide into a plain cylinder, which shows how near you came.

    stet run     # serves the page, and prints its address
    stet test    # needs Node 22.15 or later, and Chromium
    stet prove

Click or tap a pebble to pick it, or use Tab and Space. The `?` key lists the shortcuts. Each day has five jugs, from dawn to sunset, with less room for error in each. A jug earns three feathers on the first try, two on the second and one after that. Giving up shows an answer, and earns none. The scorecard, behind the feather in the corner, offers five more jugs, and copies your score with a link that gives a friend the same ones. Scores are kept in the browser.

It's written in Stet, whose pages are experimental. It has been tried only in Chromium.

## The rules that it keeps

1. Stone volumes are whole units, and water is conserved, including any that spills.
2. Each puzzle is built around a known selection that succeeds with all its stones submerged.
3. A stone's drawn size always agrees with its volume.

SPEC.md leaves the rest open, and these are the choices that were made.

- **The world is flat.** A unit of volume is one fixed area, whether of stone, water, puddle or empty glass. So all that the player has to judge is on the screen.
- **Stones really pile up,** largest first, whatever order they were picked in. Only stone that lies below the beak helps the water reach it, and only stone below the brim spills any. A heap that stands higher is measured to the nearest unit, and stones that find the jug full stay on the ground. So now and then the right total misses, or too large a one wins. The page says when stone didn't count.
- **A drop is scored as it begins,** so reloading doesn't undo a miss.

## What's proved

These hold for calls that return. Nothing is proved about panics.

- However much stone is in the jug, the water that's kept and the water that's spilled add up to what there was. None spills while there's room, and none is kept that has no room.
- A drop wins just when the water reaches the beak and none spills, and a miss is given as its exact amount. This goes by the measured heap. The fall, and measuring the heap, are only tested.
- Every puzzle's answer wins, with no stone left out or dry. This rule is checked on every puzzle by a trial drop, and what's proved is that no puzzle can skip the check. That the generator always finds such an answer is only tested, and so is the check's own idea of dry.
- The numbers on the slices add up to what the jug holds, with no gap or overlap.
- Only a win earns feathers, and only a win with no misses earns three. Recording a move never changes a finished jug's score, or another jug's. That the page records the right move is only tested.

## What's only tested

- Everything in floating point: that a stone's outline encloses its volume, that stones come to rest inside the glass, that the water's level and the spill add up all through a fall, and that a slice keeps its area on its way to the cylinder.
- The painting. Tests read pixels back for the size of the stones, the water's level, the tip of the beak, the puddle and the cylinder's layers.
- The page's words and figures, the keys, saving, links, two tabs at once, a small phone, double clicks and interrupted drops.

No test listens to the sound.

## The code

| In site/src | |
|-|-|
| rules/ | Water, stones, jugs, the fall, puzzles, slices and scores, with all the claims |
| scene/ | Where things are at each moment: the camera, the pile, flying stones and the crow |
| paint/ | How each thing is painted. picture.stet puts them together |
| game.stet, day.stet | The state of play, and the saved scorecards |
| The other files | The views, their words and the sound |

The page uses Stet's look, icons, dialog, toasts, tooltips and shortcuts. It leaves out extra/data_table, because the scorecard is a fixed list of five jugs, with no columns to sort or filter. The page stays light in dark mode, since its sky tells the hour.
