# Notes

## Open questions about the spec
None.

## Rules that must always hold
1. A piece falls only when it has no remaining connection or support.
2. Nothing hangs in midair: whatever has neither falls until it lodges or lands.
3. Leaves aloft and leaves on the ground always add up to the starting number.
4. A swipe cuts what its three evenly spaced claws cross, and nothing else.
5. Every thicket can be harvested within its swipe limit without dropping a nest.
6. I win only by landing enough leaves, within the limit, with every nest aloft.
7. A line that isn't a swipe never costs me one. A mistyped line, `aim`, `hint`, `look` and `help` change nothing.
8. A falling piece never moves sideways, or passes through anything.
9. A hint never leads me to a position that can't be won.
10. No run of greedy swipes wins a tangle, however ties are broken.
11. Every tangle can be won within its swipe limit without dropping a nest, and following the hints from the start wins it.
12. What I'm told has lodged or fallen is exactly what did.
13. When `harder` raises the goal, the swipes that just won no longer win.
14. `harder` never changes the branches, the leaves, the nests or the number of swipes that I begin with.
15. If some of the hinted swipes, in any order and each made once at most, would win from where I am, then `hint` gives me a swipe, and following the hints from there wins.
16. `harder` raises the goal if the swipes that just won, with any one of them changed for another, would win at the new goal.
17. `harder` raises the goal if an earlier win landed more leaves than this one.

## Other rules
- A claw shreds the wood in each square that it crosses, including both branches of a crossing. It cuts a leaf or a nest loose, and leaves it whole. It passes over a trunk.
- The outer claws start two squares to each side in a straight swipe, and one diagonal step to each side in a slanting one.
- A swipe has to start inside the thicket, but its claws may run off the edge. One that cuts nothing still counts.
- A claw passes over a leaf or a nest that's already loose. That isn't a cut, and `aim` doesn't mark it.
- A loose piece falls straight down without turning. Anything that's held up can support it, even one leaf or a nest.
- The ground isn't a support. A piece breaks up as it reaches it, so each leaf counts when it lands, and the rest may still lodge. What has landed supports nothing and can't be cut.
- A loose chip of wood at a crossing is hidden behind the other branch, until it falls clear.
- The game ends as soon as the goal is met, a nest lands or the swipes run out. A swipe that meets the goal and drops a nest loses. A nest that lodges isn't dropped.
- `aim` still works once the game is over.
- Directly under the "Swish!" line comes the number of leaves that moved and are still aloft, if any. Then each nest that moved gets a line, ordered by where it was: left to right, then lowest first. What's cut loose without moving isn't reported.
- Thickets 1 and 2 have 1 nest and 2 swipes, 3 to 5 have 2 nests and 3 swipes, and the rest have 4 of each. A number always gives the same thicket.
- Tangles are a second numbered series. Tangle N has the size, nests and swipes of thicket N, but other branches. Every rule of thickets and hints holds for tangles, except the one for the goal.
- A swipe is greedy if it drops no nest, and no other swipe from that position lands more leaves without dropping one. Swipes that tie are all greedy, even at no leaves.
- A thicket's usual goal is 90% of the best harvest that the search finds, rounded down. A tangle's is one leaf more than the most that any run of greedy swipes lands within the limit.
- When a tangle's swipes run out, and all those not taken back were greedy, "You took the most you could each time…" comes just above "You're out of swipes…", wherever that's shown.
- Each of tangles 1 to 50 appears within ten seconds.
- The first swipe that would land the most leaves always drops a nest.
- The hinted swipes are those that the hints give from the start, at the present goal, and they always win. After any other swipe, a hint begins the shortest run of them that wins. If none does, it has to search, and can miss a way to win.
- After a win, `harder` begins the same thicket or tangle again, with nothing to undo, and a goal of one leaf more than that win landed. It replies "Go again, for 14 leaves this time.", a blank line, and what `restart` would show.
- An earlier win is any since this thicket or tangle was begun, even before an `undo`, `restart` or `harder`. `next`, `thicket N` and `tangle N` forget them. However many leaves one landed, the new goal is one more than the win as it stands.
- The raised goal counts for the line under the picture, winning, running out of swipes and hints. `restart` and `undo` keep it. `next`, `thicket N` and `tangle N` begin with the usual goal, even for the number being played.
- Unless the game as it stands is won, `harder` replies "Win this one first." If it finds no way to meet the new goal, even after a win at the usual one, it replies "I can't see a way to land more leaves than that. Type next for more." Neither changes anything. With more words after it, it's a mistyped line.
- `tangle N` and `thicket N` begin that one afresh at any time, and leave nothing to undo. N is read as on the command line, from 1 to 9223372036854775807, so `+2` and `02` are 2. Anything else after either word gets "Give a number from 1 up, such as tangle 3.", and changes nothing.
- `next` and `restart` stay in the series being played. After the last number, `next` says "This is the last thicket." or "This is the last tangle."
- `next` works whether or not the thicket is won. Nothing is saved between runs.
- Capitals and extra spaces don't matter, and a blank line shows the thicket again.
- Output is colored only in a terminal, and not if NO_COLOR is set, even to nothing.
- Quitting or the end of input exits with 0, win or lose. A bad argument or unreadable input exits with 2, and output that can't be written, as to a full disk, with 101.
