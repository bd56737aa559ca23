# Notes

## Open questions about the spec
- **How much is "ordinary scissor work"?** We take 1.5 mm all round, for the wardrobe's cut, the wall's cut and the gluing together.
- **What is "the smallest"?** We go by paper and by height: some loser has less paper than the winner, and is shorter too. That loser is wider, because something has to stop it. So by height times overall width, the winner is the smallest in about four races in five, and by the area inside a rubber band, in two in five. Should either of those count too?
- **Is face down still "lying flat"?** We say yes, so the losers have to jam face down too. The winner only has to get through face up.
- **What is a "reverse into the doorway"?** We take it as a three-point turn: the end that leads goes over 20 mm past the threshold, and the other end leads from there on.
- **Must the reverse be the only way?** We say no: the answer shows a way with 1.5 mm to spare. About one reversing winner in four can also squeeze around without swapping ends if it's cut on its line, as on seed 1.
- **Must a loser's portrait show its letter?** We say no: a starburst may cover part of it, and the caption names it.

## Rules that must always hold
1. One wardrobe can be slid from the bottom of the stairs to the top, even if I cut it 1.5 mm too big all round.
2. No other wardrobe can, whichever end goes first and whichever face is up, even if I cut it 1.5 mm too small all round.
3. The winner is never the smallest.
4. The answer tells the truth: it names that winner, no outline in it passes through a wall, and each loser ends up wedged, at a place that I can't push it well past.
5. My plotter can draw all of it: there are only pen strokes, all on the page, and decoration never shares a layer with a cutting line or touches one.
6. A seed always gives the same sheets, so everyone races on the same stairs.

## Other rules
- A race has five wardrobes, each with a different cornice and a different firm.
- Every loser fits onto the stairs, and gets its nose past the post before it wedges.
- The doorway leads to a dead-end room across the outer corner. The radiator always faces the post.
- A winner either reverses in the doorway or keeps the same end first all the way. One that keeps going may still swing its tail over the threshold.
- The answer shows each loser's farthest attempt face up, which isn't the only place where it can stick. Cut on its line, its middle can't get 15 mm farther than that, counted along both flights together. One that's cut too small or turned face down may stick farther up.
- Sheets that are already in the folder under the same names are replaced.
- It exits with 2 for a bad command line, and with 1 if it can't save a sheet. Then it lists none, though the earlier sheets stay saved.
- A seed's race may change from one version of the program to the next, so plot a whole set with one version.
