# Notes

## Open questions about the spec
None.

## Rules that must always hold
1. One wardrobe can be slid face up from the bottom of the stairs to the top, even if I cut it 1.5 mm too big all round. That margin is for the wardrobe's cut, the wall's cut and the gluing together.
2. No other wardrobe can, whichever end goes first and whichever face is up, even if I cut it 1.5 mm too small all round.
3. The winner is never the smallest. One and the same loser has at least 5% less paper, is at least 6 mm shorter, and has at least 3% less height times width and 3% less area inside a rubber band, though it may be wider. Sizes are taken on the cutting lines, as a wardrobe stands on the sheet, with its cornice, its feet and any open drawer.
4. The answer tells the truth: it names that winner, no outline in it passes through a wall, and each loser ends up wedged, at a place that I can't push it well past. Face up and cut on its line, a loser's middle can't get 15 mm farther, counted along both flights together. It may stick sooner, or farther up if it's cut too small or turned face down.
5. My plotter can draw all of it: there are only pen strokes, all on the page, and decoration, including a round mark, never shares a layer with a cutting line or comes within 1 mm of one.
6. A seed always gives the same sheets, apart from any firms that I name, so everyone races on the same stairs. That holds within one version of the program.
7. Each round of a match is a whole race, and keeps all the rules above.
8. A seed's round is always the same race on that seed's usual stairs, however many rounds I ask for.
9. No wardrobe comes twice in a match. Any two differ in cornice, front or feet, though the winners may have much the same build, and on awkward stairs so may the small losers.
10. Naming firms changes only the lettering. The stairs, cutting lines, order and winners are the seed's usual ones.
11. Each of my names reads the same on its wardrobe, its caption and the answer, and no two firms in a race read alike in capitals.
12. A loser that would go up face up with its drawer shut, with 1.5 mm to spare, is never blamed on another part. One that would still stick, cut on its line, is blamed on a part that has a starburst: the first of drawer, cornice, feet, front and back. One in between may be blamed either way. Each wall's starburst is on a blamed drawer if that's within 2 mm of the wall, and otherwise where the loser comes nearest to it.
13. No drawing shows only part of a firm's name, built-in or mine, on one line or two. All of it is left off a drawing if a starburst would hide any of it, and otherwise it stays. A starburst hides what's within 1 mm of it too, at the wardrobe's full size, and it may hide a loser's letter, since the caption gives that.

## Other rules
- Each wardrobe in a race has a different cornice.
- One or two losers are only 64 to 66 mm tall, with their drawers halfway up.
- The doorway leads to a dead-end room across the outer corner. The radiator always faces the post.
- A winner either reverses or keeps the same end first all the way, when it may still swing its tail over the threshold. A reverse is a three-point turn: the end that leads goes over 20 mm past the threshold, and the other end leads from there on. It needn't be the winner's only way.
- Every seed gives all six rounds.
- Once one winner in a match hasn't reversed, the later ones do, unless such winners are hard to find on those stairs.
- Each round is dealt without regard to the last. So a firm may come back, and the same letter wins two rounds running about one time in five.
- The headings and titles of a round's two sheets name the round, and not how many there are.
- A cut-out has its round mark even in a match of one round. The mark is on the lower drawer, in place of the knobs, and in the answer's drawings too. It's at least 2.5 mm tall, no other stroke crosses it, and it hides neither the letter nor the firm. Winners and losers are marked alike.
- The score sheet has five rows, with a column for a name, one for each round and one for the total. No box is under 15 mm either way. It gives away nothing about the wardrobes.
- A match's warning that it may be slow comes once the folder has been made, so a run that can't make it only prints the error. The warning is dropped if standard error is closed or broken.
- `--firm` takes the next argument as the name, even if it starts with a dash. Only plain spaces are tidied, so a tab or a line break is refused.
- A built-in firm that reads like one of my names gives way to one that the race wouldn't have had.
- My names are at least 2 mm tall, except in the answer's scaled drawings. A long one shrinks toward that, and is always on one line in the captions and the answer's headline. If it's still too long for its wardrobe's side, which only happens from 20 characters up, it takes two lines there. It breaks at the space nearest its middle, and the lines are centered. If no space will do, it breaks after a hyphen, or else in the middle of the name. Then nothing is added, and the lines are staggered to show that they run on.
- The folder is made if it's missing, along with any above it. Sheets that are already there under the same names are replaced. Other files are left alone, even the later rounds of a longer match.
- It exits with 2 for a bad command line, and with 1 if it can't save a sheet. Then it lists none, though the earlier sheets stay saved.
