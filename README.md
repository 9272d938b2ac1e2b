# Strike in Your Turn
This is a blacksmithing game for the terminal, about keeping time with a partner. You and a helper with a sledge strike on alternate beats. Between blows you slide and turn a cooling bar, to push its metal into a chisel, a spoon or a hook before the deadline. The finished piece is laid over its pattern and scored, with the whole pattern drawn beside it.

## Building it
You need the Stet toolchain. From the top of this project, the first command builds the game, and the second starts it.

    stet build
    tmp/main

It needs a terminal of at least 80 by 24, and looks best in full color. With no color at all, go by the numbers and not the picture. It's meant for a local terminal. A slow or uneven link, such as ssh, can leave the screen behind, hide a swing, cost you faults, and turn an arrow key into a peen blow.

## A first job
1. Press Enter to take the order for a chisel. The clock won't start until you strike.
2. Press ← four times, to bring the tip under the hammers. The marked number is +13, so the tip is 13 units too thick.
3. Press Space once, and the number drops to +11. Now just watch. The helper strikes three times and then rests, and the number is 0.
4. Press →. The tip's metal has been pushed into this section, which is at +20.
5. Press W to wave the helper off, F to put the bar in the fire, and Tab to skip the wait. The heat is back at 1200°C.
6. Within a few seconds, press S. The peen turns 2 units of thickness into width, and leaves +18.
7. Press Enter to hand the piece in. Its fit is 16%, and the score depends on how long you took.
8. Press Q to quit, or R to try for a better fit.

## How to play
| Key | In the forge |
|-|-|
| ← → or H L | Slide the bar |
| ↑ ↓ or K J | Turn it, to work its thickness or its width |
| Space | Strike |
| W | Wave the helper off, or back |
| A, D, S | Peen toward the tongs, toward the tip or sideways, while you're alone |
| F | Reheat, which takes five seconds |
| Tab | Skip the rest of the wait at the fire |
| Enter | Hand the piece in, once you've struck it |
| Esc | Go back to the order book, until your first blow |
| P | Pause, or go on |
| Q | Quit. While the clock is running it pauses, and a second Q quits. For a second after time runs out, it does nothing |

Pale metal stands above the pattern, and blue is where metal is missing. The numbers say by how many units. Strike the high spots: each blow squeezes metal into the next sections, and some of it out sideways. A number within 2 of zero is a fit.

The ball on the track shows whose beat it is. Strike as it reaches YOU to hold the pace, strike early to quicken it, and let a turn go by to ease it. You get one blow between two of the helper's. Any other is out of turn, as is one at the very end of a swing.

| Your blows come every | The sledge is | And at full heat moves |
|-|-|-|
| second, or sooner | heavy | 10 units |
| 1 to 1.5 seconds | firm | 7 |
| more than 1.5 seconds | light | 4 |

The row under the track picks out one of those paces. While the helper is working, it's the pace of your last three blows. While the helper rests or you're alone, it's the pace that a blow struck now would set, so it eases as you wait, and the swing that you wake the helper to has that weight. While the bar is in the fire it's "slow, light", as the first swing after a reheat always is.

Your own hammer moves 2. Every blow moves less as the iron cools, and nothing at 600°C.

A reheat always costs five seconds on the clock, but you needn't watch them. Tab leaves the job as waiting would have, and if the deadline comes first, the job ends there. If a swing is still under way, the skip waits for it to end, which takes 0.9 seconds at most. Until then the advice says that it's skipping, the bar is in the fire, and Space does nothing.

Finish alone. Once you've waved the helper off, no new swing starts, though one that's up lands as usual. After that you're alone, and there are no turns or faults. But after each blow your hammer takes half a second to come up, and YOU is lit when it has.

Alone, you can aim a blow with the peen. It takes as many units as Space would, and puts them all in one place: A in the next section toward the tongs, D in the next toward the tip, and S in the same section's other measure. The peen scars the iron, so a job has eight of these blows. They cost no points, and a key that can't move metal doesn't use one up.

If you call the helper back while that last swing is still up, all goes on as if you hadn't waved. Otherwise the helper rests until your next blow. Blows that you strike alone count toward the pace, so you can count the helper in.

Each percent of fit earns 10 points. Each spare second earns up to 3, in proportion to the fit, and each fault costs 5. Your first blow out of turn during a swing is a fault, and any more before that swing lands cost nothing.

## What's proved
`stet prove` checks these for every move and every moment of any job.

- **The metal.** No blow makes or loses metal, or cuts through the bar, and each pattern takes exactly one bar's metal. Only a blow moves metal, by just the units that NOTES.md gives. On a given spot, a harder blow or more heat never moves less, and black iron doesn't move.
- **The helper.** Each swing takes its pace from your last three blows alone. The sledge moves metal only once the swing has lasted its whole beat, and with that swing's force. None of your moves hurries or alters one. No swing starts while the helper is waved off.
- **Turns and faults.** Besides those that you strike alone, you get at most one blow between two of the sledge's. A blow out of turn moves nothing. The first in a swing is a fault, and nothing else is.
- **Working alone.** After each blow your hammer is down for half a second. No job gets more than eight peen blows, and each moves as much as Space would, all to where you aimed. A peen key that can't move metal changes nothing in the job.
- **The fire and the clock.** The bar gets hotter only in the fire, and comes out at full heat after five seconds. A skip leaves the job as waiting would have, and never cuts a swing short. A paused job takes no moves, and its clock stands still. Apart from skips, the clock jumps 0.1 seconds at most, even after a stall.
- **The score.** It's the points given above, and the fit is 100% just when every number is within 2. For the same order, a job with no lower a fit, no more time and no more faults never scores less. An unworked bar scores nothing, and no job is scored before your first blow.

The next two are proved of what the game asks to have drawn. It's only tested that each thing is in the right place, with nothing drawn over it.

- **The forge and the score screen.** They have the job's own fit, and pictures of the right faces of the bar. The forge names each swing's weight, and the ball moves evenly with the beat. Outside a pause, YOU is lit just when Space would count. If a blow would wake the helper, the row of paces picks out the swing that it would start.
- **The advice.** "Out of turn!" is there for a whole second of play after any blow out of turn, unless the job ends first. Only a pause or the fire hides "It fits!". The reason why a peen key did nothing is true when you press it.

The proofs are about calls that return. Indexes and arithmetic that the compiler couldn't prove safe are checked as the game runs, so a panic at one of those checks isn't ruled out.

## What's only tested
`stet test --scripts` checks these on examples and on random keys. One script plays the built program on a pseudo-terminal.

- **The keys.** The tests cover which key does what, when Q pauses or quits, what Esc goes back to, and what the line of keys offers. They also check that a wait is skipped only if you ask, and they play the first job above.
- **The rest of the screen.** A simulated smith plays each order, and at hundreds of moments the hammers, pictures, numbers, time left and row of paces are checked against the job. Other tests check that the colors keep their meanings with 16, 256 or all colors.
- **The rest of the advice.** The tests check that each line is true while it's shown, apart from the peen's reason, which stays for its second even if it stops being true.
- **Real time.** The tests check that the game keeps to it, that it stands still in a small or frozen terminal, and that striking as the ball reaches YOU holds each pace.
- **New jobs and best scores.** The tests check that each job starts with a new bar, and that a finished one counts toward your best.
- **The balance.** The forces in the table above are tested. Simulated smiths check that every order can be finished, and that easing off and reheating pay. They don't wave or peen.
