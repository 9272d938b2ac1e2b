# Reviews
The owner has since decided all nine items below, and NOTES.md and README.md have the outcome.

## 2027-01-09, after "Let me skip the wait at the fire"
No bug was found.

### For the owner to decide
These are all as NOTES.md has them. The first is the one that players will meet most.

1. **Tab seems to do nothing while a swing is up, and the next blow is lost.** Take the chisel, and press Space, F, Tab and Space within half a second. The ticket has Tab skip at once, so the second Space would be a blow at about 5 s. Here the screen still says "In the fire for 5s" and "Tab skip", and that Space is ignored. The clock then jumps at 0.9 s, with no sign beforehand that Tab was heard. The wait is meant to let the swing be seen, but no sledge is drawn in the fire, and "The sledge rings on the bare anvil" is skipped too. Only the ball and "SLEDGE: light" show it. In random play, 16 of one run's 33 skips had to wait. This is the open question in NOTES.md.
2. **The peen's reason stays up after a peen blow has worked.** Press Space at 0 s, W at once, and D at 0.75 s and 0.95 s. The second D is a blow, and leaves 7. Half a second later the advice still says "The peen has to wait until the sledge has landed". Likewise at the tip, D and then A says "The peen can't send metal that way", though A did. A player who believes it may spend another of the eight.
3. **"Out of turn!" outlives a skip.** Press Space at 0 s, and Space, F and Tab at 0.8 s. At 5.8 s the bar is out, YOU is lit and no swing is up, but the advice says "Let the sledge land, and then strike once" for most of a second. Waiting wouldn't show that.
4. **A swing's weight can still put black in the metal,** since the label keeps its dark ground. It's rare: a simulated smith who made a perfect hook saw it in one frame of 62 swings.

### What was tried
- Two games given the same random keys, 12 times over, where one skipped each reheat and the other waited. The jobs and best scores always matched, and so did the screens, apart from item 3.
- The built program on a pseudo-terminal: holding Tab, skipping a whole job to its deadline, a worse try after a best score, Esc twice, and 30,000 random bytes. Nothing panicked.
- Tab with the terminal frozen or shrunk, and with the program stopped and continued. No part of a swing was lost. A hang-up ends the program.
- Terminals from 0 by 0 to 1000 by 300. The clock kept real time on those that were large enough.
- Handles and sparks in each frame of a simulated smith's three orders, and beside heaps too tall to draw. They left no black in the metal. Nor did they in the ticket's case 7, with 16, 256 or all colors.

## 2027-01-09, a second look
No bug was found. This review left skipping and the handles alone, and the four items above are still open.

### For the owner to decide
Each was seen in the built program. The first is the one that players will meet most.

1. **After a reheat, the row of paces picks out a pace that the next swing won't have.** Press Space four times, 0.95 s apart, then F, and wait. The bar comes out with "quick, heavy" lit, but the next Space starts a light swing. The row follows the last three blows, and only changes at the next one. A player who goes by it lines up a blow of 10 units, and gets 4. The swing itself is labeled rightly.
2. **A Q that's meant to pause can end the program.** If the deadline comes just before it, the score screen takes that Q and quits at once. The job's score is hardly seen, and all the best scores are lost. NOTES.md has Q quit there, and nothing saved.
3. **Keeping the beat through a stall or a freeze costs a fault.** Press Space at 0, 1.2 and 2.2 s, with the program stopped or the terminal frozen from just before the second until 3.2 s. That's one fault, though each blow would have been in turn. NOTES.md has such blows judged like any others. A link of 10 KB a second did the same to a blow every 1.8 s, with three faults in 12 seconds.
4. **A slow link that buffers leaves the screen far behind, with no warning.** After 12 seconds at 10 KB a second, the screen said "Time 1:27" and "Heat 1090°C", when the job was at 1:18 and 790°C. README.md only says that such a link can hide a swing.
5. **An arrow key that arrives in two parts can spend a peen blow.** While you're alone, send ← with 60 ms between its first byte and the rest. The bar doesn't slide, and the peen strikes as for D. Likewise ↑ strikes as for A. A gap of 30 ms is harmless, so it takes an uneven link, and README.md asks for a local terminal.

### What was tried
All of it was on the built program, on a pseudo-terminal.
- Six whole jobs, played from the screen alone, which covered each order, and 16, 256, all and no colors. In each of about 27,000 frames the numbers added up to one bar's metal, and gave the header's fit. "It fits!" showed just when it should, and no text had its ground's color. Each swing was shown for its beat, to within a frame. Each score and best score matched README.md's sum.
- A hook whose tip was heaped to 68 units. The picture was cut off, and the numbers stayed right.
- Other keys as terminals send them: both forms of ←, Shift and Alt with keys, function keys (the Linux console's too), the keypad's Enter, Ctrl-S, a paste, a stray Latin-1 byte, and 6,000 arrows at once. None made a wrong move or blocked the next key. Esc and an arrow within 40 ms are both dropped.
- Ctrl-Z in a swing, and then `fg`, or `bg` and `fg`. The clock stood still, and the screen and the swing came back. So did the swing after the terminal had stopped reading for 10 seconds.
- Input or output that's a file or a pipe, and the program piped into itself. Each is refused with a message. It also starts with `TERM=dumb`, an empty `TERM` and `LANG=C`.
- 1,800 short jobs in one sitting. Memory stayed near 3 MB, and the idle order book takes 2% of a core.
