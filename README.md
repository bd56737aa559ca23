# It Went Up Somehow

This program makes plotter sheets for a cut-out race. Five firms of movers each have a paper wardrobe, and only one of those can be slid around the turn of the stairs. It's never the smallest, and about 19 times in 20 the answer has it duck into the doorway and reverse out. Nobody has tried it with real card and scissors yet.

## Make a race

    stet build -o tmp/went-up
    tmp/went-up 7 --out sheets

That saves race number 7 as four A4 sheets in the folder `sheets`, and lists them. It usually takes a few seconds, and sometimes twenty.

- Plot `7-stairs.svg` once for each player, and leave it whole.
- Plot `7-walls.svg` once for each player, on thick card of a second color. Cut out both walls, and glue them on the stairs' hatching.
- Plot `7-wardrobes.svg` once, on thick card, and cut out all five.
- Plot `7-answer.svg` once, and keep it face down.

The race's number is its seed, which can be any whole number from 0 to 2^63 - 1. If you leave it out, you get a random one. A seed's race may change from one version of the program to the next, so plot a whole set with one version.

Plot at 100%, and not "fit to page". Everything is a pen stroke, and each pen has its own Inkscape layer. Layers 1 to 3 are black, blue and orange decoration, and layer 4 has the red cutting lines.

## Play it
Shout go, grab a wardrobe, and slide it flat up your own stairs: in at the start, and all the way out past the finish. Just touching the word FINISH doesn't count, since some losers can. If it sticks, grab another.

**If you're the host, keep rulers off the table.** A player with one can pick the winner without trying any. Leave out the one or two short wardrobes, and it's almost surely whichever of the rest has the least height times width.

The answer traces every attempt as a fan of outlines, with starbursts where the losers wedge. It blames the drawer of a loser that would easily go up with that shut. Any other blame only names a part that touches a wall, and cutting that part off may not help.

## Play a match
To glue once and play all evening, ask for 1 to 6 rounds on the same stairs.

    tmp/went-up 7 --rounds 6 --out sheets

**A match can take over a minute to find,** and one of two or more rounds says so on standard error before it searches. Six rounds usually take about 11 seconds on four cores, but `24747 --rounds 6`, the slowest that's known, can take over 70.

The stairs and walls are the seed's usual sheets, so any that you've glued still serve. Each round has two sheets of its own, such as `7-round-1-wardrobes.svg` and `7-round-1-answer.svg`, and its wardrobes carry its mark, from R1 to R6. Plot `7-scores.svg` once, and write in the players' names.

For each round, put out just the five wardrobes with its mark. Whoever gets one all the way out scores 1 point, and counts to three before grabbing in the next round. Most points wins, and a tie goes to whichever of the tied players scored last.

Round 1 is the seed's usual race, with the same letters and firms. Those are dealt afresh for each later round, and no wardrobe comes back. A round's sheets are the same however many rounds you ask for, so you can plot two today and the rest next week. Only the score sheet changes.

## Name your own firms
To put your guests' names on the wardrobes, give `--firm` up to five times.

    tmp/went-up 11 --firm "Ada & Co." --firm "Bob's Vans" --out party

Wardrobe A is now ADA & CO. and B is BOB'S VANS, in every round if it's a match. The others keep their usual firms, except that one which reads like a name of yours gives way to another. It's the same race, in the same files.

Spaces at a name's ends go, and a run of them becomes one. The name then needs 1 to 30 characters, with at least one letter or digit. It may use A to Z in either case, digits, spaces and `. , : ! ' - ? &`. Names are lettered in full and in capitals, so no two may read the same that way. If a starburst would hide any of a name, it's left off that drawing, and the caption still gives it.

## How sure it is
### Checked on every run
The search throws away any race or round that fails these checks. It's proved that it only returns one that meets them, but not that it ends.

- The winner has a route from below the stairs, around the turn, to above them, which stays 1.5 mm from the walls at every moment. If it swaps ends, it has passed a check that it goes into the doorway.
- None of the four losers has a way up on a grid of positions and angles, face up or face down, even with 1.5 mm trimmed off all round.
- One and the same loser is at least 6 mm shorter than the winner, and has at least 5% less paper, 3% less height times width and 3% less area inside a rubber band.
- Each loser's attempt starts below the stairs, passes through no wall, and ends within 2 mm of both walls. Its nose gets over 5 mm past the post's middle, along the lower flight. Face up and cut on its line, it can't get 15 mm farther on the grid.
- No two wardrobes in a race or a match have the same cornice, front and feet.

### Also proved
- A match has as many races as you asked for, all on the seed's usual stairs. The first is its usual race, and asking for one more changes none of the others.
- A match of two or more rounds prints to standard error before it searches.
- Letters A to E are dealt to the race's five wardrobes, and only the one that gets through counts as the winner.
- Your names go to A, B and so on, and change nothing in that deal but the firms. No two of the five firms read alike in capitals.
- A shut drawer is never blamed. If a loser's drawer is open and another part is blamed, the grid has no way up for it face up, with that drawer shut and 1.5 mm to spare.

The compiler also keeps the clock, files and fresh randomness away from the code that turns a seed into sheets.

### Only tested
- The proofs rest on geometry that is only tested, such as placing a shape and measuring its size or its gap to a wall. It's only tested that no way on the grid means no way on paper, and that the doorway check means a real reverse.
- Everything on the sheets is only tested. That includes whether they show the race, names, round marks and blame that were worked out, whether the margins survive rounding, and whether decoration stays 1 mm from the cuts.
- It's only tested that a blamed part either touches a wall or is a drawer that stops the loser, and that the starbursts are in the right places.
- Reading the command line and your names is only tested, as are the messages and exit codes.
- It's only tested that the search ends, that there's always a built-in firm to spare, that the winner's letter is no clue, and that most winners reverse. Nothing checks that a winner has no other way up.

## The code
SPEC.md is the owner's brief, and NOTES.md has the exact rules. The modules and their tests are in src/.

- `main` reads the command line and saves the sheets, and `own_firms` checks your names.
- `stairs` and `wardrobe` make the shapes, using `geometry` and the random choices in `dice`.
- `route` finds ways up and `jam` rules them out. Both search a `maze`, using the quick estimates in `clearance`. `route_rules` says what the claims about routes mean.
- `race` says what makes a race fair, and checks it. `search` finds a seed's races, from the wardrobes that `casting` finds one at a time. `streams` says which random stream each job uses.
- `lineup` deals the letters and firms, and `blame` judges which part stops a loser.
- `pages`, `answer` and `scores` lay out the sheets. They draw with `stairs_art`, `wardrobe_art`, `lettering` and the pen strokes in `art`. `sheet` names a page and writes its SVG.

The scripts in test/ run the built program. They read its sheets back and race the cut-out shapes with test/checker/, which has its own font and geometry on purpose. These two commands run the proofs, the tests and those scripts:

    stet prove --thorough
    stet test --thorough --scripts

The scripts in slow/ try many more seeds, and take 10 to 15 minutes each. Run them by hand, with `PROGRAM` set to the built program's full path.
