# Notes

## Open questions about the spec
- Does rule 15 mean the row at the moment of the blow, or in the last frame that was drawn? It's taken to mean the first. Frames are 20 ms apart, or more in a stall, so a blow that comes between a change of pace and the next frame has the new pace. Going by the frame would change what the same blows do to the bar.

## Rules that must always hold
1. No blow makes or loses metal, and none cuts through the bar.
2. A blow moves whole units, out of the spot that it hits and into the metal next to it. Only the peen's sideways blow sends nothing to another section. A harder blow or a hotter spot never moves less, and cold metal doesn't move.
3. The helper takes the tempo from my recent blows, and from nothing else.
4. I see every swing for a whole beat before it lands, even one that will hit the bare anvil, and it lands when and how it was shown.
5. Unless I'm alone, we take turns: besides the blows that I strike alone, I get one between two of the helper's, and a blow out of turn moves nothing.
6. The bar only gets hotter in the fire, and the clock runs while it's there.
7. A closer fit never scores less, and a bar that I haven't worked scores nothing.
8. One swing of the sledge never costs me more than one fault, and my first blow out of turn in it always costs that one.
9. I see "Out of turn!" for a whole second of play after any blow out of turn, unless the job ends first.
10. No job is scored before I've struck a blow.
11. From when I wave the helper off until I call the helper back, no swing starts.
12. No job gets more than eight peen blows, and each one that I'm charged for moved metal, all of it to where I aimed.
13. Skipping the wait at the fire never gains or loses me anything. It leaves the bar, the clock, the helper and the score as waiting would have.
14. On a terminal that's large enough, a Q in the second after time runs out never takes my score off the screen.
15. When my blow wakes a resting helper, the swing has the weight that the row of paces picked out as I struck.

## Other rules
- The clock and the cooling start at the first blow. F, W and Enter do nothing before it.
- Before the first blow, Esc goes back to the order book, with that order selected and no score recorded. It does nothing in a pause or on the other screens. The forge's line of keys offers it in place of Enter, just while it works.
- The pace is slow until the smith has struck three times.
- Unless the helper is waved off, a blow in the gap starts a swing at once. Without one, the helper starts it a beat after the last one landed, and rests once the smith has been still for five beats.
- The smith may still strike during a swing that the helper started unprompted, but not in its last 150 ms.
- W waves the helper off, or back, in the fire too. A swing that's up lands as shown, with its usual turns and faults. The smith is alone while the helper is waved off and no swing is up. Every job starts with the helper working.
- If the helper is called back while that swing is still up, all goes on as if there had been no wave. Otherwise the helper rests until the next blow, however short the wave was. Blows struck alone count toward the pace, the peen's too.
- After any blow alone, the hammer takes 0.5 seconds of the job's clock to come up, even if the helper is called back. Until then Space and the peen do nothing at all: there's no fault, and no advice about it.
- The peen takes as many units as Space would. A puts them all in the next section toward the tongs, D in the next toward the tip, and S in the same section's other measure. Its blows cost no points.
- A peen key is no blow, and no fault, if the smith isn't alone, none are left, the bar is in the fire, the spot is black or down to 2 units, or there's no section on that side. If the key was pressed outside the fire and a pause, the advice gives the first of those reasons for a second of play, even before the first blow, when the clock is still. The fire, a pause, "Out of turn!" and "It fits!" hide it, and a skip or a peen blow that works ends it.
- In a job that has had its first blow and isn't paused, Q pauses, on a frozen terminal too. For one real second after time runs out, by a skip or not, it does nothing on the score screen, and the line of keys leaves it out. That second starts as the score comes up, and no key, stall or freeze makes it longer. Everywhere else, and on a terminal that's too small, Q quits. Every pause says "Paused. Press P to go on, or Q to quit."
- The forge always shows how many peen blows are left, and "WAVED OFF" from the wave until the call back. The sledge lies beside the anvil while the smith is alone, except that no hammer is drawn while the bar is in the fire. The line of keys offers W, the peen while the smith is alone, and Q only along with Esc.
- "Out of turn!" stays for one second of the job's clock after the latest blow out of turn, not counting time that Tab skips. The pause message takes its place during a pause. It's followed by "You struck before the sledge had landed.", and hides all other advice but "It fits!", which replaces those words. "It fits!" never shows while the bar is in the fire.
- The bar can be slid and turned at any time, even in the fire. The sledge hits whatever is under it when it lands.
- A swing that's under way when the bar goes to the fire lands on the bare anvil. Space does nothing then, and isn't a fault.
- In the fire, Tab skips to when the bar comes out, or to the deadline if that's sooner. It does nothing in a pause, on the anvil or on the other screens. The line of keys offers it in place of F just while the bar is in the fire.
- If a swing is up when Tab is pressed in the fire, play goes on until it has landed, and then the rest is skipped with no second press. Keys work as usual meanwhile, and a pause only puts the skip off. While it waits, the advice is "Skipping as soon as the sledge has landed.", which only a pause or "Out of turn!" hides.
- Unless it's the peen's, a third of what a blow moves, rounded down, bulges sideways. The neighbors share the rest, with an odd unit going toward the tip, and an end section gives it all to its one neighbor.
- No section gets thinner or narrower than 2 units. There's no upper limit, but a tall heap is drawn cut off.
- What a blow moves falls evenly from its full force at 1200°C to nothing at 600°C, and is rounded up to a whole unit. The header gives the heat of the section under the hammers, rounded up to 10°C.
- Slight sections cool sooner, and the one on the anvil cools twice as fast.
- The fit is the share of a new bar's misfit that has been put right, rounded down. Only the units by which a spot is more than 2 off the pattern are misfit. Neither the fit nor the score goes below 0.
- Nothing bends. The hook is a thin strap, whose tip is heaped up until it stands tall.
- Each order has a deadline. When time is up, the piece is scored as it is.
- A stall doesn't pause the game, which jumps at most 0.1 seconds and goes on. Blows typed during one are judged like any others.
- The game stands still while the terminal is too small, or has yet to take the last frame. So it runs slowly on a link that can't carry about 40 KB a second. Keys still work on a frozen terminal, but only Q on a small one.
- The forge's upper picture is labeled "Striking the thickness" or "Striking the width", and the lower one "Turn for the width" or "Turn for the thickness". The section under the hammers is in reverse video in the upper row of numbers, and underlined in the lower. A label is drawn over any heap that reaches it.
- A spot that's more than 2 off the pattern is always drawn with some pale or blue, which may overstate the miss by up to a row.
- The hammers and sparks leave no black where the metal is. They're drawn on the picture's own color. In a cell that the metal only partly fills, a handle goes behind the metal and fills the rest, and a spark isn't drawn. A swing's weight is a label, and keeps its dark ground.
- The score screen draws the whole pattern by itself beside the piece, from the side and from above. It's as tall as in the other pictures, and three quarters as long.
- Best scores last until the program ends. Nothing is saved.
