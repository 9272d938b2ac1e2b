# Notes

## Rules that must always hold
1. No blow makes or loses metal, and none cuts through the bar.
2. A blow moves whole units, out of the spot that it hits and into the metal next to it. Only the peen's sideways blow sends nothing to another section. A harder blow or a hotter spot never moves less, and cold metal doesn't move.
3. The helper takes the tempo from my recent blows, and from nothing else.
4. I see every swing for a whole beat before it lands, even one that will hit the bare anvil, and it lands when and how it was shown.
5. Unless I'm alone, we take turns: besides the blows that I strike alone, I get one between two of the helper's, and a blow out of turn moves nothing.
6. The bar only gets hotter in the fire, and the clock runs while it's there.
7. A closer fit never scores less, and a bar that I haven't worked scores nothing.
8. One swing of the sledge never costs me more than one fault, and my first blow out of turn in it always costs that one.
9. I see "Out of turn!" for a whole second of play after any blow out of turn, unless the job ends first.
10. No job is scored before I've struck a blow.
11. From when I wave the helper off until I call the helper back, no swing starts.
12. No job gets more than eight peen blows, and each one that I'm charged for moved metal, all of it to where I aimed.
13. Skipping the wait at the fire never gains or loses me anything. It leaves the bar, the clock, the helper and the score as waiting would have.
14. On a terminal that's large enough, a Q in the second after time runs out never takes my score off the screen. A Q is judged when the game reads it.
15. When my blow wakes a resting helper, the swing has the weight that the row of paces picks out at the moment of the blow, whatever the last frame showed.

## Other rules
These are the ones that neither SPEC.md nor README.md gives.

### The metal
- Unless it's the peen's, a third of what a blow moves, rounded down, bulges sideways. The neighbors share the rest, with an odd unit going toward the tip, and an end section gives it all to its one neighbor.
- What a blow moves falls evenly from its full force at 1200°C to nothing at 600°C, and is rounded up to a whole unit. No section gets thinner or narrower than 2 units, and there's no upper limit.
- Slight sections cool sooner, and the one on the anvil cools twice as fast.
- Nothing bends. The hook is a thin strap, whose tip is heaped up until it stands tall.
- The fit is the share of a new bar's misfit that has been put right, rounded down. Only the units by which a spot is more than 2 off the pattern are misfit. Neither the fit nor the score goes below 0.

### The helper
- Every job starts with the helper working, and the pace is slow until the smith has struck three times. The peen's blows count toward it.
- Unless the helper is waved off, a blow in the gap starts a swing at once. Without one, the helper starts it a beat after the last one landed, and rests once the smith has been still for five beats. The smith may still strike during such a swing, but not in its last 150 ms.
- The sledge hits whatever is under it when it lands. If the bar has gone to the fire, that's the bare anvil.
- After a blow alone, Space and the peen do nothing until the hammer is up, even if the helper is called back. There's no fault, and no advice about it.

### The keys
- The clock and the cooling start at the first blow. F, W and Enter do nothing before it.
- In the fire, the smith can still slide, turn and wave, even while a skip waits. Space does nothing there, and isn't a fault.
- Esc and Tab do nothing in a pause or on the other screens, and Tab does nothing on the anvil. A pause only puts off a skip that's waiting. Esc leaves its order selected, and records no score.
- A peen key is no blow, and no fault, if the smith isn't alone, none are left, the bar is in the fire, the spot is black or down to 2 units, or there's no section on that side.
- The second in which Q does nothing is a real one. It starts as the score comes up, by a skip or not, and no key, stall or freeze makes it longer.
- The forge's line of keys offers W, the peen while the smith is alone, and Tab in place of F while the bar is in the fire. Just while Esc works, it offers Esc and Q in place of Enter. The score screen's line leaves Q out while it does nothing.

### The advice
- The first of these that applies is shown: the pause message, "It fits!", the warning's words, the peen's reason, a skip that's waiting, and then the advice about the job. "It fits!" and the peen's reason never show while the bar is in the fire.
- Every pause says "Paused. Press P to go on, or Q to quit.", and a waiting skip says "Skipping as soon as the sledge has landed."
- The warning is "Out of turn!", followed by "You struck before the sledge had landed." or by "It fits!". It goes one second of play after the latest blow out of turn. A pause hides it, and neither a pause nor a skip uses up that second.
- If a peen key that does nothing is pressed outside the fire and a pause, the first of the reasons above is given for a second of play, even before the first blow. A skip or a peen blow that works ends it.

### The screen
- The forge always shows how many peen blows are left, and "WAVED OFF" from the wave until the call back. Its header gives the heat of the section under the hammers, rounded up to 10°C.
- The forge's upper picture is labeled "Striking the thickness" or "Striking the width", and the lower one "Turn for the width" or "Turn for the thickness". The section under the hammers is in reverse video in the upper row of numbers, and underlined in the lower. A tall heap is drawn cut off, and under any label that it reaches.
- A spot that's more than 2 off the pattern is always drawn with some pale or blue, which may overstate the miss by up to a row.
- The sledge lies beside the anvil while the smith is alone. No hammer is drawn while the bar is in the fire.
- The hammers and sparks are drawn on the picture's own color, so they leave no black where the metal is. In a cell that the metal only partly fills, a handle goes behind the metal and fills the rest, and a spark isn't drawn. A swing's weight is a label, and keeps its dark ground.
- The score screen draws the pattern from the side and from above. It's as tall as in the other pictures, and three quarters as long.

### Time and the terminal
- Each order has a deadline. When time is up, the piece is scored as it is.
- Best scores last until the program ends. Nothing is saved.
- A stall doesn't pause the game, which jumps at most 0.1 seconds and goes on. Blows typed during one are judged like any others.
- The game stands still while the terminal is too small, or has yet to take the last frame. So it runs slowly on a link that can't carry about 40 KB a second. Keys still work on a frozen terminal. On a small one only Q does, and it always quits.
