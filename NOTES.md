# Notes

## Open questions about the spec
- **Does a quick pace mean hard blows or light ones?** The spec doesn't say. Here quicker is harder, so rough work is hurried and finishing is calm.
- **Is the hook bent?** The spec only has blows that squeeze, so nothing bends. The hook is a thin strap, whose tip is heaped up until it stands tall.
- **What does time cost?** Each order has a deadline, and the time that's left earns points.

## Rules that must always hold
1. No blow makes or loses metal, and none cuts through the bar.
2. A blow moves whole units, out of the spot that it hits and into the metal next to it. A harder blow or a hotter spot never moves less, and cold metal doesn't move.
3. The helper takes the tempo from my recent blows, and from nothing else.
4. I see every swing for a whole beat before it lands, and it lands when and how it was shown.
5. We take turns: I get one blow between two of the helper's, and a blow out of turn moves nothing.
6. The bar only gets hotter in the fire, and the clock runs while it's there.
7. A closer fit never scores less, and a bar that I haven't worked scores nothing.
