# It Went Up Somehow

Plotter sheets for a cut-out race. Five firms of movers each have a paper wardrobe, and only one of those can be slid around the turn of the stairs. It's never the smallest, whether you go by paper, by height, by height times width or by a rubber band around it. About 19 times in 20 (189 of seeds 0 to 199), the answer has it duck into the doorway and reverse out.

    stet build -o tmp/went-up
    tmp/went-up 7 --out sheets

That saves race number 7 as four A4 sheets, and lists them. It usually takes a few seconds, and sometimes twenty. A seed is any whole number from 0 to 2^63 - 1, and if you leave it out, you get a random one. A seed's race may change from one version of the program to the next, so plot a whole set with one version.

| Sheet | Plot | Then |
|-|-|-|
| `7-stairs.svg` | one for each player | leave it whole |
| `7-walls.svg` | one for each player, on thick card of a second color | cut out both walls, and glue them on the stairs' hatching |
| `7-wardrobes.svg` | one for the table, on thick card | cut out all five |
| `7-answer.svg` | one | keep it face down |

Shout go, grab a wardrobe, and slide it flat up your own stairs: in at the start, and all the way out past the finish. Just touching the word FINISH doesn't count, since some losers can. If it sticks, grab another. The answer traces every attempt as a fan of outlines, with starbursts where the losers wedge.

If a loser would go up with its drawer shut, face up and with 1.5 mm to spare, the answer says "It's the drawer." Any other blame only names a part that touches a wall, and cutting that part off may not help.

If you're the host, keep rulers off the table. A player with one can pick the winner without trying any: leave out the one or two short wardrobes, and it's almost surely whichever of the rest has the least height times width.

Plot at 100%, and not "fit to page". Everything is a pen stroke, including the lettering. Each pen has its own Inkscape layer: 1 to 3 are black, blue and orange decoration, and 4 has the red cutting lines, which decoration stays 1 mm away from.

## A match
To glue once and play all evening, ask for 1 to 6 rounds on the same stairs.

    tmp/went-up 7 --rounds 6 --out sheets

Six rounds usually take about 11 seconds on four cores, but some stairs are much slower. The worst that's known is `24747 --rounds 6`, which can take over 70 seconds. So before it searches, a match of two or more rounds says so on standard error: `Finding 6 rounds. This can take over a minute.`

It saves and lists these:

| Sheet | Plot | Then |
|-|-|-|
| `7-stairs.svg`, `7-walls.svg` | as above | they're seed 7's usual ones, so walls that you've already glued still serve |
| `7-round-1-wardrobes.svg`, and one for each later round | one for the table, on thick card | cut out all five, which are marked `R1` to `R6` by their round |
| `7-round-1-answer.svg`, and one for each later round | one | keep it face down until that round is won |
| `7-scores.svg` | one | write in the players' names |

For each round, put out just the five wardrobes with its mark, and race as above. Whoever gets a wardrobe all the way out scores 1 point, and counts to three before grabbing in the next round. Most points wins, and a tie goes to whichever of the tied players scored last.

Round 1 is the seed's usual race. No wardrobe comes back, and the letters and firms are dealt afresh each round. A round's sheets are the same however many you ask for, so you can plot two today and the rest next week. Only the score sheet changes, since it has a column for each round.

## Your own firms
To put your guests' names on the wardrobes, give `--firm` up to five times.

    tmp/went-up 11 --firm "Ada & Co." --firm "Bob's Vans" --out party

Wardrobe A is now ADA & CO. and B is BOB'S VANS, in every round if it's a match. The others keep their usual firms, except that one which reads like a name of yours gives way to another. Only the lettering changes, so it's the same race, in the same files.

Spaces at a name's ends go, and a run of them becomes one. It then needs 1 to 30 characters, with at least one letter or digit. It may use A to Z in either case, digits, spaces and `. , : ! ' - ? &`. No two names may read the same in capitals.

Names are lettered in capitals, in full and at least 2 mm tall. They're smaller in the answer's scaled drawings. If a starburst would hide any of a firm's name there, all of it is left off that drawing, and the caption still gives it. A name of 20 characters or more may take two lines on its wardrobe's side.

## How sure it is
**Checked on every run,** before any sheet is saved. A race that fails is thrown away, and each round of a match is a race.
- The winner has a route around the turn that stays 1.5 mm from the walls at every moment. If it swaps ends, the end that led goes over 20 mm into the doorway.
- Each loser jams even with 1.5 mm trimmed off all round, whichever end goes first and whichever face is up.
- One and the same loser is at least 6 mm shorter than the winner, and has at least 5% less paper, 3% less height times width and 3% less area inside a rubber band.
- Each loser's attempt passes through no wall, and ends within 2 mm of both walls. Its nose gets over 5 mm past the post's middle, along the lower flight, so it may still be beside the post. Face up and cut on its line, the loser can't get 15 mm farther.
- No two wardrobes in a match have the same cornice, front and feet.

**Proved.** The search only returns a race that has passed those checks, and the first table says what that guarantees. It isn't proved that the search ends.

Two things are only tested, for all the rules below:
- **The geometry:** placing a shape, measuring its size, its travel and its gap to the walls, and telling where it is on the stairs.
- **The sheets:** that they draw the walls, wardrobes and routes that were checked, with the right letters, names and round marks, and that the answer names the right winner.

| Proved of every race | Also only tested |
|-|-|
| The winner's route starts wholly below the stairs, goes by way of the turn, and ends wholly above them. It keeps 1.5 mm from the walls all the way, with no moment skipped. | |
| There are four losers. For each, face up and face down, a search over a grid of positions and angles finds no way up, and it misses none that the grid has. | That no way on the grid means no way on paper, even with 1.5 mm trimmed off. |
| Each loser's attempt starts below the stairs and passes through no wall. It ends within 2 mm of both walls, with its nose over 5 mm past the post's middle, along the lower flight. | |
| Face up and cut on its line, a loser has no way on the grid to get 15 mm farther than that. | That the same goes on paper. |
| One and the same loser is at least 6 mm shorter than the winner, and has at least 5% less paper, 3% less height times width and 3% less area inside a rubber band. | That those margins survive the sheet's rounding. |
| A winner that swaps ends has passed the doorway check. | That the check means a real reverse, over 20 mm into the doorway. |

| Proved of letters, names, matches and blame | Also only tested |
|-|-|
| Wardrobes A to E are the race's five, each with a different firm. Only the one that gets through counts as the winner. | That its letter is no clue. |
| Naming firms changes no wardrobe, letter, attempt or winner. The names go to A, B and so on. Each other wardrobe keeps its firm, or gets another built-in one if its own reads like one of yours. No two of the five read alike in capitals. | That your names are taken from the command line in order, tidied or refused, and passed to every round. That there's always a built-in firm to spare, and that only the lettering changes on the sheets. |
| A match has as many races as you asked for. The first is the seed's usual one, and all are on its stairs and have passed the checks. Asking for one more changes none of the others. | That each race goes on its own round's sheets, and that those and the stairs come out the same, byte for byte. |
| A match of two or more rounds prints to standard error before it searches. | What it says there, that other runs don't say it, and that the sheets are saved even if that stream is closed. |
| Any two wardrobes in a match have a different kind of cornice, front or feet. | |
| All five wardrobes in a round get the same mark, so it doesn't give the winner away. | That the mark is clear of the cut and of other strokes. |
| A loser whose drawers are shut is never said to be caught by one. | |
| If a loser's drawer is open and another part gets the blame, the grid has no way up for it face up, with that drawer shut and 1.5 mm to spare. | That the same goes on paper. That the part which gets the blame is one that touches, unless it's a drawer and shutting it lets the loser go up. Where the starbursts go. |

The compiler also keeps the clock, files and fresh randomness away from the code that turns a seed into sheets.

**Only tested**
- test/cut_out_and_race.py reads the saved sheets of two seeds, one of whose winners doesn't reverse, and test/race_cornice_first.py gives it a third. It shares no code with the program, but knows its font and layout. slow/more_seeds.sh does the same for 14 more.
  - The sheets have nothing but strokes, stay on the page and keep decoration off the cuts.
  - With 1.5 mm trimmed off, just one piece gets through, on a grid of 0.5 mm and 1 degree. That one can follow the answer's fan with the whole 1.5 mm to spare, by exact geometry.
  - One loser's cutting line is smaller than the winner's in all four ways, by the whole margins. test/size_them_up.py measures four more seeds.
  - Each piece's letter and firm match its caption and its panel on the answer. A drawing has all of its firm's name, or none if a starburst would hide some. test/keep_names_whole.py adds two parties where one would.
  - Each fan is of the right piece and clear of the walls, and each starburst is where a loser is within 2 mm of one.
  - A loser that goes up on the grid with its drawer shut and 1.5 mm to spare is blamed on that drawer, which has a starburst if it's that near a wall. One that still sticks is blamed on a part that touches. test/blame_the_drawer.py adds four losers whose drawers are at fault, though other parts are nearer to the walls.
  - The printed rules ask for all the way out, and the printed directions are what the winner's drawing does.
- test/push_the_losers.py pushes the saved losers of three seeds on the same grid, and none gets 15 mm past its starbursts. slow/more_seeds.sh runs that too.
- Most answers reverse in the doorway, and some don't. Nothing checks that the winner has no other way. The tests ask for 16 to 19 of 20 seeds. slow/many_answers.py asks for 170 to 190 of 200, and makes all the checks above on those, except that only shut drawers are raced on the grid.
- test/play_a_match.py reads every sheet of a six-round match, and makes the checks above on each round, except that only shut drawers are raced on the grid. test/race_a_late_round.py makes the rest too, on one round of another.
  - No two cutting lines have the same cornice, front and feet.
  - Each mark names its round, is at least 2.5 mm tall and over 1 mm inside the cut, and touches no other stroke.
  - The score sheet has its columns, five blank rows, no box under 15 mm, and the rules.
- test/plot_more_later.py compares a seed's single race with its matches of two and three rounds.
- test/wait_for_a_match.py reads the warning while the search is still going, and saves a match with nobody listening.
- test/name_the_firms.py saves four races and two matches, with and without names of up to 30 characters. Each name reads the same on its wardrobe, its caption and the answer, and is at least 2 mm tall. Away from the names and the answer's drawings, no stroke differs, and those drawings pass the checks above.
- slow/many_matches.py times and checks six rounds of 31 seeds, and races a later round of 11. Of those 186 winners, 175 reverse. The same letter wins two rounds running 25 times in 155.
- The search for a race or a round ends, and two runs of one seed save the same files.

Nobody has tried it with real card and scissors yet.

## The code
In src/, `stairs` and `wardrobe` make the shapes. `route` finds ways through and `jam` rules them out, both by searching a `maze`, and `race` puts those together. `rematch` finds a match's later rounds. `own_firms` checks your names, and `lineup` deals the letters and firms. `route_rules` says what the claims about routes mean. `pages`, `answer` and `scores` lay out the sheets.
