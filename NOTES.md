# Notes

## Open questions about the spec
- **Does a quick pace mean hard blows or light ones?** The spec doesn't say. Here quicker is harder, so rough work is hurried and finishing is calm.
- **Is the hook bent?** The spec only has blows that squeeze, so nothing bends. The hook is a thin strap, whose tip is heaped up until it stands tall.
- **What does time cost?** Each order has a deadline, and the time that's left earns points.

## Rules that must always hold
1. No blow makes or loses metal, and none cuts through the bar.
2. A blow moves whole units, out of the spot that it hits and into the metal next to it. A harder blow or a hotter spot never moves less, and cold metal doesn't move.
3. The helper takes the tempo from my recent blows, and from nothing else.
4. I see every swing for a whole beat before it lands, and it lands when and how it was shown.
5. We take turns: I get one blow between two of the helper's, and a blow out of turn moves nothing.
6. The bar only gets hotter in the fire, and the clock runs while it's there.
7. A closer fit never scores less, and a bar that I haven't worked scores nothing.

## Other rules
- The clock and the cooling start at the first blow. F does nothing before it.
- The pace is slow until the smith has struck three times.
- A blow in the gap starts the helper's swing at once. Without one, the helper starts it a beat after the last one landed, and rests once the smith has been still for five beats.
- The smith may still strike during a swing that the helper started alone, but not in its last 150 ms.
- The bar can be slid and turned at any time, even in the fire. The sledge hits whatever is under it when it lands.
- A swing that's under way when the bar goes to the fire lands on the bare anvil. Space does nothing then, and isn't a fault.
- A third of what a blow moves, rounded down, bulges sideways. The neighbors share the rest, with an odd unit going toward the tip, and an end section gives it all to its one neighbor.
- No section gets thinner or narrower than 2 units. There's no upper limit, but a tall heap is drawn cut off.
- What a blow moves falls evenly from its full force at 1200°C to nothing at 600°C, and is rounded up to a whole unit. The header gives the heat of the section under the hammers, rounded up to 10°C.
- Slight sections cool sooner, and the one on the anvil cools twice as fast.
- The fit is the share of a new bar's misfit that has been put right, rounded down. Only the units by which a spot is more than 2 off the pattern are misfit. Neither the fit nor the score goes below 0.
- When time is up, the piece is scored as it is.
- The game stands still while the terminal is too small.
- Best scores last until the program ends. Nothing is saved.
