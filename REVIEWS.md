# Reviews
The owner has since settled all the questions below. NOTES.md and README.md say what holds today.

## 2027-01-07, at 156da46
**No bug found.**

### What I tried
- 128 single races and 128 six-round matches on random seeds, with up to five random names of 1 to 30 characters, read back by the checks in test/. They passed, except that the checker can't read a line of nothing but punctuation, which came up with two names. I looked at a sheet of each, and the names are whole.
- 195 more six-round matches, looking for a panic or a search that doesn't end. All finished.
- The losers of 20 of the first set's races, among them late rounds of three slow matches, on the checker's grid. None gets through on either face with 1.5 mm trimmed off. Face up and cut on its line, none gets 15 mm past its starbursts.
- Names that are empty, aren't ASCII or look like options, odd seeds, repeated options, odd folders and links.
- Two runs into one folder at once, one core, a sheet cut short, a save that fails partway, and a shorter match over a longer one.

### For the owner to decide
None of these breaks a written rule. The one that matters most is first.

1. **A player can pick the winner without trying any.** Ignore the one or two short wardrobes (64 to 66 mm), and take whichever of the rest has the least height times width. That was the winner in all 884 races that I measured. More simply, ignore the tallest and take the narrowest, which won 659 of them. On seed 7, B is the short one, and the winner E is 90 by 45 mm, against 109 by 44, 111 by 44 and 96 by 50. You've accepted that winners have much the same build, but a guest who spots this can grab the right one every round. Should some races have a full-size loser that takes less room than the winner?
2. **Starbursts often hide guests' names in the answer's drawings.** With `18 --firm Joanna --firm Anna --firm "Ada & Co." --firm "Bob's Vans" --firm Christopher`, about a quarter of JOANNA is left, a third of ANNA and half of CHRISTOPHER. With those names on seeds 0 to 19, 27 of 80 losers lose some of theirs, on 16 of the 20 answers. The captions and the cut-outs are whole, and built-in firms are hidden in the same way. NOTES.md allows it, but the ticket asks for names "in full", and only excuses those drawings from the 2 mm.
3. **A loser that's cut a little small often slides past its starbursts.** With 1.25 mm trimmed off, 16 of 80 losers got over 15 mm farther than the answer shows, such as A on seed 888598. Face down and cut on the line, 2 of 80 did. They all still stick, so the winner is the same, but a player may think that the answer is wrong.
4. **A few matches take most of a minute, and print nothing meanwhile.** `681098 --rounds 6` took 50 s on four idle cores, and 799943 took 42 s, where seed 7 took 13 s. Each is nearly two minutes of processor time. Those were the worst two of 323.

A winner that's shown reversing needn't always do so: 5 of the 18 on seeds 0 to 19 can also go up with one end first all the way, if cut on the line. NOTES.md says so, and it does no harm.

## 2027-01-07, a second look, at 96f5f88
**No bug found.** The four questions above are still open.

### What I tried
- Six-round matches on 204 seeds that I picked for their extreme stairs, such as the widest pinch, the most and least skew, and the tallest plan. All finished. 77 of them, with the 20 slowest, went through the sheet checks in test/, and passed.
- Scissor work on the walls, where the tests only recut the wardrobes. I raced 171 of those rounds with a search of my own, on a grid of 0.5 mm and half a degree. With both walls cut 1.5 mm too small, none of the 684 losers gets through on either face. Every winner does with the walls 1.5 mm too big, and also when it's itself cut 1.5 mm too big with square corners.
- "Byte for byte as today", against builds of older commits. Twelve single races and two six-round matches are the same as before `--firm`, and the single races are the same as before `--rounds`.
- Whether the part that the answer blames is the one at fault, and how far each loser gets past the post, on 272 losers.
- I looked at the stairs of eight seeds, and at each kind of sheet for the largest seed. No words run into a wall or into each other.
- Each way to write `--out`, folders with `..` or bytes that aren't UTF-8, a name left unquoted or with a curly apostrophe, and a full or closed standard output.

### For the owner to decide
None of these changes who wins.

1. **The answer sometimes blames the cornice or the feet when the drawer is at fault.** On seed 101, B says "It's the cornice", but its open drawer is hooked behind the radiator, with no starburst on it. With the whole cornice cut off it still sticks, and with just the drawer shut it goes up. 15 of the 272 losers are like that, including B on seeds 103 and 104. README.md only promises a part that touches. Should it be the part that stops the wardrobe?
2. **"Past the post" only means 5 mm past the post's middle.** On seed 102, A wedges with its nose beside the post, 3.7 mm short of its far side. 15 of the 272 losers stop short like that, by up to 4.2 mm. NOTES.md says that every loser "gets its nose past the post". If you meant the whole post, these break that rule.
3. **There's a slower match than those in question 4 above.** `24747 --rounds 6` took 42 s on four idle cores, and 100 s of processor time. On the same machine, 681098 took 28 s and seed 7 took 9 s. The slow stairs that I saw have a wide pinch, and the radiator on a short upper flight. I tried about 150 of that kind, and none was slower.

`--out new/../sheets` exits with 1 and "access is denied" if there's no folder called new. It saves nothing, and does no harm.
