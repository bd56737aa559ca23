# Notes

## Open questions about the spec
None.

## Rules that must always hold
1. One wardrobe can be slid face up from the bottom of the stairs to the top, even if I cut it 1.5 mm too big all round.
2. No other wardrobe can, whichever end goes first and whichever face is up, even if I cut it 1.5 mm too small all round.
3. The winner is never the smallest, whether I go by paper, by height, by height times width or by a rubber band. One and the same loser has at least 5% less paper, is at least 6 mm shorter, and has at least 3% less height times width and 3% less area inside a rubber band.
4. The answer tells the truth: it names that winner, no outline in it passes through a wall, and each loser ends up wedged, at a place that I can't push it well past.
5. My plotter can draw all of it: there are only pen strokes, all on the page, and decoration never shares a layer with a cutting line or touches one.
6. A seed always gives the same sheets, so everyone races on the same stairs.

## Other rules
- Ordinary scissor work is 1.5 mm all round, for the wardrobe's cut, the wall's cut and the gluing together.
- Sizes are measured on the cutting lines. Height and width are overall, as a wardrobe stands on the sheet, with cornice, feet and any open drawer. The smaller loser may be wider than the winner.
- A race has five wardrobes, each with a different cornice and a different firm.
- One or two losers are only 64 to 66 mm tall, with their drawers halfway up.
- Every loser fits onto the stairs, and gets its nose past the post before it wedges.
- The doorway leads to a dead-end room across the outer corner. The radiator always faces the post.
- A winner either reverses in the doorway or keeps the same end first all the way. One that keeps going may still swing its tail over the threshold.
- A reverse is a three-point turn: the end that leads goes over 20 mm past the threshold, and the other end leads from there on. It needn't be the winner's only way.
- The answer shows each loser's farthest attempt face up, which isn't the only place where it can stick. Cut on its line, its middle can't get 15 mm farther than that, counted along both flights together. One that's cut too small or turned face down may stick farther up.
- A starburst may cover a loser's letter, since the caption names it.
- Sheets that are already in the folder under the same names are replaced.
- It exits with 2 for a bad command line, and with 1 if it can't save a sheet. Then it lists none, though the earlier sheets stay saved.
- A seed's race may change from one version of the program to the next, so plot a whole set with one version.
