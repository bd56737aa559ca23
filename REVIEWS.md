# Reviews

## 2027-01-07, at 156da46
**No bug found.**

### What I tried
- 128 single races and 128 six-round matches on random seeds, with up to five random names of 1 to 30 characters, read back by the checks in test/. They passed, except that the checker can't read a line of nothing but punctuation, which came up with two names. I looked at a sheet of each, and the names are whole.
- 195 more six-round matches, looking for a panic or a search that doesn't end. All finished.
- The losers of 20 of the first set's races, among them late rounds of three slow matches, on the checker's grid. None gets through on either face with 1.5 mm trimmed off. Face up and cut on its line, none gets 15 mm past its starbursts.
- Names that are empty, aren't ASCII or look like options, odd seeds, repeated options, odd folders and links.
- Two runs into one folder at once, one core, a sheet cut short, a save that fails partway, and a shorter match over a longer one.

### For the owner to decide
None of these breaks a written rule. The one that matters most is first.

1. **A player can pick the winner without trying any.** Ignore the one or two short wardrobes (64 to 66 mm), and take whichever of the rest has the least height times width. That was the winner in all 884 races that I measured. More simply, ignore the tallest and take the narrowest, which won 659 of them. On seed 7, B is the short one, and the winner E is 90 by 45 mm, against 109 by 44, 111 by 44 and 96 by 50. You've accepted that winners have much the same build, but a guest who spots this can grab the right one every round. Should some races have a full-size loser that takes less room than the winner?
2. **Starbursts often hide guests' names in the answer's drawings.** With `18 --firm Joanna --firm Anna --firm "Ada & Co." --firm "Bob's Vans" --firm Christopher`, about a quarter of JOANNA is left, a third of ANNA and half of CHRISTOPHER. With those names on seeds 0 to 19, 27 of 80 losers lose some of theirs, on 16 of the 20 answers. The captions and the cut-outs are whole, and built-in firms are hidden in the same way. NOTES.md allows it, but the ticket asks for names "in full", and only excuses those drawings from the 2 mm.
3. **A loser that's cut a little small often slides past its starbursts.** With 1.25 mm trimmed off, 16 of 80 losers got over 15 mm farther than the answer shows, such as A on seed 888598. Face down and cut on the line, 2 of 80 did. They all still stick, so the winner is the same, but a player may think that the answer is wrong.
4. **A few matches take most of a minute, and print nothing meanwhile.** `681098 --rounds 6` took 50 s on four idle cores, and 799943 took 42 s, where seed 7 took 13 s. Each is nearly two minutes of processor time. Those were the worst two of 323.

A winner that's shown reversing needn't always do so: 5 of the 18 on seeds 0 to 19 can also go up with one end first all the way, if cut on the line. NOTES.md says so, and it does no harm.
