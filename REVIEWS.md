# Reviews

## 2027-01-09, after "Let me skip the wait at the fire"
No bug was found.

### For the owner to decide
These are all as NOTES.md has them. The first is the one that players will meet most.

1. **Tab seems to do nothing while a swing is up, and the next blow is lost.** Take the chisel, and press Space, F, Tab and Space within half a second. The ticket has Tab skip at once, so the second Space would be a blow at about 5 s. Here the screen still says "In the fire for 5s" and "Tab skip", and that Space is ignored. The clock then jumps at 0.9 s, with no sign beforehand that Tab was heard. The wait is meant to let the swing be seen, but no sledge is drawn in the fire, and "The sledge rings on the bare anvil" is skipped too. Only the ball and "SLEDGE: light" show it. In random play, 16 of one run's 33 skips had to wait. This is the open question in NOTES.md.
2. **The peen's reason stays up after a peen blow has worked.** Press Space at 0 s, W at once, and D at 0.75 s and 0.95 s. The second D is a blow, and leaves 7. Half a second later the advice still says "The peen has to wait until the sledge has landed". Likewise at the tip, D and then A says "The peen can't send metal that way", though A did. A player who believes it may spend another of the eight.
3. **"Out of turn!" outlives a skip.** Press Space at 0 s, and Space, F and Tab at 0.8 s. At 5.8 s the bar is out, YOU is lit and no swing is up, but the advice says "Let the sledge land, and then strike once" for most of a second. Waiting wouldn't show that.
4. **A swing's weight can still put black in the metal,** since the label keeps its dark ground. It's rare: a simulated smith who made a perfect hook saw it in one frame of 62 swings.

### What was tried
- Two games given the same random keys, 12 times over, where one skipped each reheat and the other waited. The jobs and best scores always matched, and so did the screens, apart from item 3.
- The built program on a pseudo-terminal: holding Tab, skipping a whole job to its deadline, a worse try after a best score, Esc twice, and 30,000 random bytes. Nothing panicked.
- Tab with the terminal frozen or shrunk, and with the program stopped and continued. No part of a swing was lost. A hang-up ends the program.
- Terminals from 0 by 0 to 1000 by 300. The clock kept real time on those that were large enough.
- Handles and sparks in each frame of a simulated smith's three orders, and beside heaps too tall to draw. They left no black in the metal. Nor did they in the ticket's case 7, with 16, 256 or all colors.
