# Notes

## Open questions about the spec
None.

## Rules that must always hold
These hold for tangles as well as thickets. README.md says what *greedy*, the *hinted swipes* and an *earlier win* are.

1. A swipe cuts what its three evenly spaced claws cross, and nothing else.
2. A piece falls when it has no remaining connection or support, and only then. It goes on until it lodges or lands, and never moves sideways or passes through anything.
3. Leaves aloft and leaves on the ground always add up to the starting number.
4. What I'm told has lodged or fallen is exactly what did.
5. I win only by landing enough leaves, within the limit, with every nest aloft.
6. A line that isn't a swipe never costs me one. A mistyped line, `aim`, `hint`, `look` and `help` change nothing.
7. Every thicket can be won within its swipe limit without dropping a nest, and the hinted swipes win it.
8. No run of greedy swipes wins a tangle, however ties are broken.
9. A hint never leads me to a position that can't be won. If some of the hinted swipes, in any order and each made once at most, would win from where I am, then `hint` gives me a swipe, and following the hints from there wins.
10. When `harder` raises the goal, the swipes that just won no longer win. It never changes the branches, the leaves, the nests or the number of swipes that I begin with.
11. `harder` raises the goal if the swipes that just won, with any one of them changed for another, would win at the new goal, or if an earlier win landed more leaves than this one.

## Other rules
**Cutting and falling**
- The outer claws start two squares to each side in a straight swipe, and one diagonal step to each side in a slanting one. They may run off the edge.
- A claw shreds the wood in each square that it crosses, including both branches of a crossing. It cuts a leaf or a nest loose, and leaves it whole.
- A claw passes over a trunk, and over a leaf or a nest that's already loose. That isn't a cut, and `aim` doesn't mark it. A swipe that cuts nothing still counts.
- Anything that's held up can support a loose piece, even one leaf or a nest.
- The ground isn't a support. Each leaf counts as it lands, and the rest of its piece may still lodge. What has landed supports nothing and can't be cut.

**Thickets and tangles**
- Thickets 1 and 2 have 1 nest and 2 swipes, 3 to 5 have 2 nests and 3 swipes, and the rest have 4 of each. Tangle N has the size, nests and swipes of thicket N, but other branches.
- The 90% that makes a thicket's usual goal is rounded down.
- Swipes that tie for the most leaves are all greedy, even at no leaves.

**Commands**
- Capitals and extra spaces don't matter, and a blank line shows the thicket again. A one-word command with more words after it is a mistyped line, and so is a line that isn't UTF-8.
- `aim`, `next`, `tangle N` and `thicket N` work at any time, whether the game is on, won or lost.
- Once I've left the order of the hinted swipes, a hint begins the shortest run of them that wins. It only searches if none does.
- A raised goal counts for the line under the picture, winning, running out of swipes and hints.
- N is read as on the command line, from 1 to 9223372036854775807, so `+2` and `02` are 2. Anything else after `tangle` or `thicket` gets "Give a number from 1 up, such as tangle 3."
- After the last number, `next` says "This is the last thicket." or "This is the last tangle.", and changes nothing.

**Replies**
- Directly under the "Swish!" line comes the number of leaves that moved and are still aloft, if any. Then each nest that moved gets a line, ordered by where it was: left to right, then lowest first. What's cut loose without moving isn't reported.
- A loose chip of wood at a crossing is hidden behind the other branch, until it falls clear.
- Once the game is over, a swipe or `hint` only says again how it ended.
- When a tangle's swipes run out, and all those not taken back were greedy, "You took the most you could each time…" comes just above "You're out of swipes…", wherever that's shown.
- When `harder` raises the goal, it replies "Go again, for 14 leaves this time.", a blank line, and what `restart` would show. Unless the game as it stands is won, it replies "Win this one first." If it finds no way, it replies "I can't see a way to land more leaves than that. Type next for more."

**Running**
- Nothing is saved between runs.
- Output is colored only in a terminal, and not if NO_COLOR is set, even to nothing.
- Quitting or the end of input exits with 0, win or lose. A bad argument or unreadable input exits with 2, and output that can't be written, as to a full disk, with 101.
