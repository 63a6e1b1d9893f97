# Notes

## Open questions about the spec
- **Can a trunk be cut?** The claws "cut whatever they cross", but things fall when they're "no longer joined to a trunk". Here a trunk is too thick to cut, and the claws pass over it.
- **Is a nest dropped if it falls and lodges?** Here it isn't, since it's still aloft. Only a nest on the ground loses the game.
- **What does a claw do to a leaf or a nest?** Leaves can't be destroyed, so it cuts either one from its branch, and leaves it whole.
- **Is the ground a support?** Here it isn't. A piece breaks up as it touches the ground, so after `j3 n` in thicket 1, the tall piece in column f lands all of its leaves. If it were, such a piece would stand, and keep its upper leaves and nests aloft.
- **Must a hint find every way to win?** Here it needn't. After `m4 ne` in thicket 4, it sees none and suggests undo, though `a8 se` and `n3 n` win. Trying everything would take hundreds of times longer for each swipe that's left.
- **Should `aim` work once the game is over?** Here it does, though the swipe that it shows would be refused. It could say that the game is over, as `hint` does.

## Rules that must always hold
1. A piece falls only when it has no remaining connection or support.
2. Nothing hangs in midair: whatever has neither falls until it lodges or lands.
3. Leaves aloft and leaves on the ground always add up to the starting number.
4. A swipe cuts what its three evenly spaced claws cross, and nothing else.
5. Every thicket can be harvested within its swipe limit without dropping a nest.
6. I win only by landing enough leaves, within the limit, with every nest aloft.
7. A line that isn't a swipe never costs me one. A mistyped line, `aim`, `hint`, `look` and `help` change nothing.
8. A falling piece never moves sideways, or passes through anything.
9. A hint never leads me to a position that can't be won.

## Other rules
- A claw shreds the wood in each square that it crosses, including both branches of a crossing.
- The outer claws start two squares to each side in a straight swipe, and one diagonal step to each side in a slanting one.
- A swipe has to start inside the thicket, but its claws may run off the edge. One that cuts nothing still counts.
- A claw passes over a leaf or a nest that's already loose. That isn't a cut, and `aim` doesn't mark it.
- A loose piece falls straight down without turning. Anything that's held up can support it, even one leaf or a nest.
- A piece breaks up as it reaches the ground, so each leaf counts when it lands, and the rest may still lodge. What has landed supports nothing and can't be cut.
- A loose chip of wood at a crossing is hidden behind the other branch, until it falls clear.
- The game ends as soon as the goal is met, a nest lands or the swipes run out. A swipe that meets the goal and drops a nest loses.
- Thickets 1 and 2 have 1 nest and 2 swipes, 3 to 5 have 2 nests and 3 swipes, and the rest have 4 of each. A number always gives the same thicket.
- The goal is 90% of the best harvest that the search finds, rounded down. The first swipe that would land the most leaves always drops a nest.
- A player who follows the hints from the start always wins. After any other swipe a hint has to search, and can miss a way to win.
- `next` works whether or not the thicket is won. Nothing is saved between runs.
- Capitals and extra spaces don't matter, and a blank line shows the thicket again.
- Output is colored only in a terminal, and not if NO_COLOR is set, even to nothing.
- Quitting or the end of input exits with 0, win or lose. A bad argument or unreadable input exits with 2, and output that can't be written, as to a full disk, with 101.
