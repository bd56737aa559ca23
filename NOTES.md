# Notes

## Open questions about the spec
None.

## Rules that must always hold
1. One wardrobe can be slid face up from the bottom of the stairs to the top, even if I cut it 1.5 mm too big all round.
2. No other wardrobe can, whichever end goes first and whichever face is up, even if I cut it 1.5 mm too small all round.
3. The winner is never the smallest, whether I go by paper, by height, by height times width or by a rubber band. One and the same loser has at least 5% less paper, is at least 6 mm shorter, and has at least 3% less height times width and 3% less area inside a rubber band.
4. The answer tells the truth: it names that winner, no outline in it passes through a wall, and each loser ends up wedged, at a place that I can't push it well past.
5. My plotter can draw all of it: there are only pen strokes, all on the page, and decoration never shares a layer with a cutting line or touches one.
6. A seed always gives the same sheets, apart from any firms that I name, so everyone races on the same stairs.
7. Each round of a match is a whole race, and keeps all the rules above. No round mark comes within 1 mm of a cutting line.
8. A seed's round is always the same race on that seed's usual stairs, however many rounds I ask for.
9. No wardrobe comes twice in a match. Any two differ in cornice, front or feet.
10. Naming firms changes only the lettering. The stairs, cutting lines, order and winners are the seed's usual ones.
11. Each of my names reads the same on its wardrobe, its caption and the answer, and no two firms in a race read alike in capitals.
12. A loser that would go up face up with its drawer shut, with 1.5 mm to spare, is never blamed on another part.
13. No drawing shows only part of a firm's name.

## Other rules
- Ordinary scissor work is 1.5 mm all round, for the wardrobe's cut, the wall's cut and the gluing together.
- Sizes are measured on the cutting lines. Height and width are overall, as a wardrobe stands on the sheet, with cornice, feet and any open drawer. The smaller loser may be wider than the winner.
- The winner needn't be hard to guess. A player with a ruler can pick it.
- A race has five wardrobes, each with a different cornice and a different firm.
- One or two losers are only 64 to 66 mm tall, with their drawers halfway up.
- Every loser fits onto the stairs, and before it wedges, its nose gets over 5 mm past the post's middle, along the lower flight.
- The doorway leads to a dead-end room across the outer corner. The radiator always faces the post.
- A winner either reverses in the doorway or keeps the same end first all the way. One that keeps going may still swing its tail over the threshold.
- A reverse is a three-point turn: the end that leads goes over 20 mm past the threshold, and the other end leads from there on. It needn't be the winner's only way.
- The answer shows each loser's farthest attempt face up, which isn't the only place where it can stick. Cut on its line, its middle can't get 15 mm farther than that, counted along both flights together. One that's cut too small or turned face down may stick farther up.
- If a drawer that gets the blame is within 2 mm of a wall, that wall's starburst is on it. Any other starburst is where the loser comes nearest to its wall.
- A loser that would still stick with its drawer shut, cut on its line, is blamed on a part that has a starburst: the first of drawer, cornice, feet, front and back. One that would go up with under 1.5 mm to spare may be blamed on that or on its drawer.
- A starburst may cover a loser's letter, since the caption names it.
- A starburst also hides what's within 1 mm of it, at the wardrobe's full size. If that's any of a firm's name, built-in or mine, on one line or two, all of the name is left off that drawing. Otherwise it stays.
- A match has 1 to 6 rounds, and every seed gives all six. Its stairs and walls are the seed's usual sheets, byte for byte.
- A match's warning that it may be slow comes once the folder has been made, so a run that can't make it only prints the error. The warning is dropped if standard error is closed or broken.
- Round 1 is the seed's usual race, with the same cutting lines, letters, firms and winner.
- Letters and built-in firms are dealt afresh each round, without regard to the last, and my names stay on their letters. So a firm may come back, and the same letter wins two rounds running about one time in five.
- Once one winner in a match hasn't reversed, the later ones do, unless such winners are hard to find on those stairs.
- A match's winners may have much the same build, and on awkward stairs so may its small losers, though never the same cornice, front and feet.
- The headings and titles of a round's two sheets name the round, and not how many there are.
- Each cut-out in a match shows its round, as R1 to R6, even if there's only one. It's on the lower drawer, in place of the knobs, and in the answer's drawings too. The mark is at least 2.5 mm tall, no other stroke crosses it, and it hides neither the letter nor the firm. Winners and losers are marked alike.
- The score sheet has five rows, with a column for a name, one for each round and one for the total. No box is under 15 mm either way. It gives away nothing about the wardrobes.
- `--firm` takes the next argument as the name, even if it starts with a dash. Only plain spaces are tidied, so a tab or a line break is refused.
- A built-in firm that reads like one of my names gives way to one that the race wouldn't have had.
- Wherever my name is lettered, it's in full. It's at least 2 mm tall, except in the answer's scaled drawings. A long one shrinks toward that, and is always on one line in the captions and the answer's headline.
- A name that's still too long for its wardrobe's side takes two lines there, which only happens from 20 characters up. It breaks at the space nearest its middle, and the lines are centered. If no space will do, it breaks after a hyphen, or else in the middle of the name. Then nothing is added, and the lines are staggered to show that they run on.
- Sheets that are already in the folder under the same names are replaced. Other files are left alone, even the later rounds of a longer match.
- It exits with 2 for a bad command line, and with 1 if it can't save a sheet. Then it lists none, though the earlier sheets stay saved.
- A seed's race may change from one version of the program to the next, so plot a whole set with one version.
