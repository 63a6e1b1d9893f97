# Notes

## Open questions about the spec
- **Can a trunk be cut?** The claws "cut whatever they cross", but things fall when they're "no longer joined to a trunk". Here a trunk is too thick to cut, and the claws pass over it.
- **Is a nest dropped if it falls and lodges?** Here it isn't, since it's still aloft. Only a nest on the ground loses the game.
- **What does a claw do to a leaf or a nest?** Leaves can't be destroyed, so it cuts either one from its branch, and leaves it whole.

## Rules that must always hold
1. A piece falls only when it has no remaining connection or support.
2. Nothing hangs in midair: whatever has neither falls until it lodges or lands.
3. Leaves aloft and leaves on the ground always add up to the starting number.
4. A swipe cuts what its three evenly spaced claws cross, and nothing else.
5. Every thicket can be harvested within its swipe limit without dropping a nest.
6. I win only by landing enough leaves, within the limit, with every nest aloft.
7. A line that isn't a swipe never costs me one.
