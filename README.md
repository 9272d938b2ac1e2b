# Strike in Your Turn
A blacksmithing game for the terminal. You and a helper with a sledge strike on alternate beats. Between blows you slide and turn a cooling bar, to push its metal into a chisel, a spoon or a hook. The finished piece is laid over its pattern and scored, with the whole pattern drawn beside it.

    stet build
    tmp/main

It needs a terminal of at least 80 by 24, and looks best in full color. With no color at all, go by the numbers and not the picture. It's meant for a local terminal. A slow or uneven link, such as ssh, can leave the screen behind, hide a swing, cost you faults, and turn an arrow key into a peen blow.

## How to play
| Key | In the forge |
|-|-|
| ← → or H L | Slide the bar |
| ↑ ↓ or K J | Turn it, to work its thickness or its width |
| Space | Strike |
| W | Wave the helper off, or back |
| A, D, S | Peen toward the tongs, toward the tip or sideways, while you're alone |
| F | Reheat, which takes five seconds |
| Tab | Skip the rest of the wait at the fire |
| Enter | Hand the piece in, once you've struck it |
| Esc | Go back to the order book, until your first blow |
| P | Pause, or go on |
| Q | Quit. While the clock is running it pauses, and a second Q quits. For a second after time runs out, it does nothing |

Pale metal stands above the pattern, and blue is where metal is missing. The numbers say by how many units. Strike the high spots: each blow squeezes metal into the next sections, and some of it out sideways. A number within 2 of zero is a fit.

The ball on the track shows whose beat it is. Strike as it reaches YOU to hold the pace, strike early to quicken it, and let a turn go by to ease it. You get one blow between two of the helper's. Any other is out of turn, as is one at the very end of a swing.

| Your blows come every | The sledge is | And at full heat moves |
|-|-|-|
| second, or sooner | heavy | 10 units |
| 1 to 1.5 seconds | firm | 7 |
| more than 1.5 seconds | light | 4 |

The row under the track picks out one of those paces. While the helper is working, it's the pace of your last three blows. While the helper rests or you're alone, it's the pace that a blow struck now would set, so it eases as you wait, and the swing that you wake the helper to has that weight. While the bar is in the fire it's "slow, light", as the first swing after a reheat always is.

Your own hammer moves 2. Every blow moves less as the iron cools, and nothing at 600°C.

A reheat always costs five seconds on the clock, but you needn't watch them. Tab leaves the job as waiting would have, and if the deadline comes first, the job ends there. If a swing is still under way, the skip waits for it to end, which takes 0.9 seconds at most. Until then the advice says that it's skipping, the bar is in the fire, and Space does nothing.

Finish alone. Once you've waved the helper off, no new swing starts, though one that's up lands as usual. After that you're alone, and there are no turns or faults. But after each blow your hammer takes half a second to come up, and YOU is lit when it has.

Alone, you can aim a blow with the peen. It takes as many units as Space would, and puts them all in one place: A in the next section toward the tongs, D in the next toward the tip, and S in the same section's other measure. The peen scars the iron, so a job has eight of these blows. They cost no points, and a key that can't move metal doesn't use one up.

If you call the helper back while that last swing is still up, all goes on as if you hadn't waved. Otherwise the helper rests until your next blow. Blows that you strike alone count toward the pace, so you can count the helper in.

Each percent of fit earns 10 points. Each spare second earns up to 3, in proportion to the fit, and each fault costs 5. Your first blow out of turn during a swing is a fault, and any more before that swing lands cost nothing.

## What's proved
These hold for every move and every tick of any job.
- No blow makes or loses metal, or cuts through the bar. Each pattern takes exactly one bar's metal.
- A blow changes only the section under the hammers and the next ones, by just the units that NOTES.md gives. Nothing else moves metal. On a given spot, a harder blow or more heat never moves less, and black iron doesn't move.
- Each swing takes its pace from your last three blows alone, and quicker blows never make it slower or softer. When the helper starts a swing or rests depends only on when you struck and waved, and on whether the bar is in the fire.
- The sledge moves metal only at the end of a swing that has lasted its whole beat, at least 0.4 seconds, and with that swing's force. None of your moves hurries or alters a swing.
- From when you wave the helper off until you call the helper back, no swing starts. If the same swing is still up when you call, the two waves have changed nothing. Otherwise the helper rests until your next blow. Every job starts with the helper working, and a wave does nothing before the first blow.
- Alone, you make no faults. For half a second after each blow that you strike alone, Space and the peen change nothing in the job, and no swing is up.
- No job gets more than eight peen blows. Each one that you're charged for moved as many units as Space would, at least one, and all to where you aimed. It counts toward the pace.
- The peen strikes just when you're alone, the bar is on the anvil, your hammer is up, you have a peen blow left and it would move metal. Otherwise it changes nothing in the job.
- Besides those that you strike alone, you get at most one blow between two of the sledge's. A blow in turn always counts once your hammer is up, and one out of turn moves nothing and doesn't set the pace. Only you slide or turn the bar.
- Your first blow out of turn in a swing is always a fault, and nothing else is. No swing costs more than one.
- No job ends, reaches the score screen or sets a best score before your first blow.
- The bar gets hotter only in the fire. It goes there only when you reheat it, and comes out at full heat after five seconds on the clock.
- A skip leaves the whole job as waiting without touching a key would have. It takes just the time that was left in the fire, and is never a blow or a fault. If the deadline comes first, the job ends there, and its score counts toward your best.
- A skip that you ask for in the fire happens at once, unless a swing is up. No part of a swing is ever skipped. Asking does nothing in a pause, on the anvil or away from the forge.
- The fit is 100% just when every number is within 2. If one shape is nowhere further from the pattern than another, or has fewer units that are out by more than 2, its fit is no lower.
- The game's score is the points given above. For the same order, a job with no lower a fit, no more time and no more faults never scores less. An unworked bar scores nothing.
- A key makes at most one move. A paused job takes no moves, and its clock stands still. The score screen comes up only when the job has ended.
- Apart from skips, a running job's clock keeps to the time that the game is told. After a stall, it jumps 0.1 seconds at most.

These are proved of what the game asks to have drawn. It's only tested that each is put in the right place, that nothing is drawn over it, and that the screen shows a pause just when there is one.
- YOU is lit just when Space would count: the bar is on the anvil, your hammer is up, and it's your turn or you're alone. A pause leaves it as it was, though Space does nothing then.
- Every frame of the forge has the number of peen blows left, and "WAVED OFF" if the helper is.
- The ball goes out evenly over each swing, and comes back evenly over one beat of your pace. Every frame of the forge that has a swing names its weight.
- Whenever a blow would wake a resting helper, the row of paces picks out the swing that it would start, and neither of the others.
- "Out of turn!" is there for a whole second of play after any blow out of turn, unless the job ends first. Pauses and skips don't use up that second.
- While the bar is in the fire and a skip is waiting, the advice says so, except in a pause or behind "Out of turn!".
- "It fits!" is there whenever the fit is 100%, warning or not, except in a pause or the fire.
- The header has the fit, the faults and the heat of the section under the hammers. That heat is 600°C or less just when the iron is too cold to move.
- The score screen has the job's own fit and score. On both screens, each picture is made from the right face of the bar and of its pattern, and the score screen also draws both faces of the pattern by itself.

## What's only tested
- The rest of what's drawn: the hammers, the labels, the gauges and their marked spots, the outlines, the time left and the other advice. A restless smith plays each order to its end, and at hundreds of moments the screen is checked against the job, and against what happens next.
- That a spot of any size up to 48 units is drawn at that size, with pale or blue if it doesn't fit. The curves between sections have only a few examples.
- That the picture's colors keep their meanings with 16, 256 or all colors.
- That the advice is true for as long as it's shown, in short runs of random keys. That leaves out why a peen key did nothing.
- That the warning goes when its second is up, and gives way to the pause message.
- That the advice says why a peen key did nothing, and for just a second of play. The reason is proved to be true when you press the key, and to end with a peen blow that works. Short of that or a skip, it stays up even if it stops being true.
- That a wait is skipped, or said to be, only if you ask, and that a skip which was waiting for a swing happens as soon as that has landed.
- That the handles and sparks leave no black where the metal is.
- That the sledge is put down, and what the line of keys offers.
- That the pattern on the score screen can be read back whole, whatever the piece.
- That Q pauses a job whose clock is running, does nothing for a real second after time runs out, and otherwise quits.
- That Esc goes back to the same order, and is offered just while it works.
- Which pace the row picks out at other times: in the fire, while you're alone or your hammer is down, and while the helper is working.
- That striking as the ball reaches YOU holds each pace.
- Which key does what.
- That the game is told the real time, and that it stands still in a small or frozen terminal.
- The forces in the table above, and that a new order starts with a new bar.
- That a job which you hand in, or whose time runs out without a skip, counts toward your best. Keeping the better of two scores is proved.
- The balance. Simulated smiths play every order, to check that it can be finished and that easing off and reheating pay. They don't wave or peen.

One script plays the built program on a pseudo-terminal.

## What's checked as it runs
Indexes and arithmetic that the compiler couldn't prove safe. The proofs are about calls that return, so they don't rule out a panic at one of those checks.
