# It Went Up Somehow

Plotter sheets for a cut-out race. Five firms of movers each have a paper wardrobe, and only one of those can be slid around the turn of the stairs. It's never the smallest, and about nine times in ten it has to duck into the doorway and reverse out.

    stet build -o tmp/went-up
    tmp/went-up 7 --out sheets

That saves race number 7 as four A4 sheets, and lists them. It usually takes a few seconds, and sometimes twenty. A seed is any whole number from 0 up, and if you leave it out, you get a random one.

| Sheet | Plot | Then |
|-|-|-|
| `7-stairs.svg` | one for each player | leave it whole |
| `7-walls.svg` | one for each player, on thick card of a second color | cut out both walls, and glue them on the stairs' hatching |
| `7-wardrobes.svg` | one for the table, on thick card | cut out all five |
| `7-answer.svg` | one | keep it face down |

Shout go, grab a wardrobe, and slide it flat from start to finish on your own stairs. If it sticks, grab another. The answer traces every attempt as a fan of outlines, with starbursts where the losers wedge.

Plot at 100%, and not "fit to page". Everything is a pen stroke, including the lettering. Each pen has its own Inkscape layer: 1 to 3 are black, blue and orange decoration, and 4 has the red cutting lines, which decoration stays 1 mm away from.

## How sure it is
**Checked on every run,** before anything is saved. It's proved that the search only returns a race that has passed these checks, but the geometry inside them is only tested.
- The winner has a route that stays 1.5 mm from the walls at every moment.
- Each loser jams even with 1.5 mm trimmed off all round, whichever end goes first and whichever face is up.
- Some loser has at least 5% less paper than the winner, and is at least 6 mm shorter.
- Each loser's drawn attempt passes through no wall, and ends within 2 mm of the walls on both sides.

**Proved**
- When the search of a grid of positions and angles reports no way through, that grid has none. That the jam check's grid leaves out no real position is only tested.
- Exactly one of the five lettered wardrobes is marked as the winner, and it's the race's winner. Drawing it on the answer is only tested.

**Only tested**
- The sheets have nothing but strokes, stay on the page and keep decoration off the cuts.
- A seed gives the same sheets each time, the winner usually reverses, and the search for a race ends.
- test/cut_out_and_race.py takes the red lines from the saved sheets and races them by a method of its own. slow/more_seeds.sh does that for more seeds.

Nobody has tried it with real card and scissors yet.

## The code
In src/, `stairs` and `wardrobe` make the shapes. `route` finds ways through and `jam` rules them out, both by searching a `maze`, and `race` puts those together. `pages` and `answer` lay out the sheets.
