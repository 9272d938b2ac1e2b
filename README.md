# Strike in Your Turn
A blacksmithing game for the terminal. You and a helper with a sledge strike on alternate beats. Between blows you slide and turn a cooling bar, to push its metal into a chisel, a spoon or a hook. The finished piece is laid over its pattern and scored.

    stet build
    tmp/main

It needs a terminal of at least 80 by 24, and looks best in full color.

## How to play
| Key | In the forge |
|-|-|
| ← → or H L | Slide the bar |
| ↑ ↓ or K J | Turn it, to work its thickness or its width |
| Space | Strike |
| F | Reheat, which takes five seconds |
| Enter | Hand the piece in |
| P, Q | Pause, quit |

Pale metal stands above the pattern, and blue is where metal is missing. The numbers say by how many units. Strike the high spots: each blow squeezes metal into the next sections, and some of it out sideways. A number within 2 of zero is a fit.

The ball on the track shows whose beat it is. Strike as it reaches YOU to hold the pace, strike early to quicken it, and let a turn go by to ease it. You get one blow between two of the helper's.

| Your blows come every | The sledge is | And at full heat moves |
|-|-|-|
| second, or sooner | heavy | 10 units |
| 1 to 1.5 seconds | firm | 7 |
| more than 1.5 seconds | light | 4 |

Your own hammer moves 2. Every blow moves less as the iron cools, and nothing at 600°C.

Each percent of fit earns 10 points. Each spare second earns up to 3, in proportion to the fit, and each blow out of turn costs 5.

## What's proved
- No blow makes or loses metal, or cuts through the bar. Each pattern takes exactly one bar's metal.
- A blow changes only its own section and the next ones. On a given spot, a harder blow or more heat never moves less, and black iron doesn't move.
- Each swing takes its pace from your last three blows alone, and quicker blows never make it slower or softer.
- The sledge moves metal only at the end of a swing that has lasted its whole beat, at least 0.4 seconds, and with that swing's force. None of your moves hurries or alters a swing. If the program stalls, one step of the game takes in no more than 0.1 seconds.
- You get at most one blow between two of the sledge's, and a blow out of turn moves nothing.
- The bar gets hotter only in the fire, and the clock runs there too.
- The fit is 100% just when every number is within 2. With the same time and faults, a higher fit never scores less, and an unworked bar scores nothing.

## What's only tested
That the screen shows each swing, and all else that's drawn; the keys, pausing and best scores; when the helper starts a swing or rests; how fast the bar cools and reheats; and the fit of a piece that's partly done. Simulated smiths play every order, to check that it can be finished and that easing off and reheating pay. One script plays the built program on a pseudo-terminal.

Indexes and arithmetic that the compiler couldn't prove safe are checked as the game runs.
