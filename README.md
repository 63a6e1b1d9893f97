# Three Claws at Once

A cutting puzzle for the terminal. You're a therizinosaurus, and each swipe drags three parallel
claws through a thicket. Whatever is cut off from its trunk falls, and may lodge on the way. Land
enough leaves (♣) in a few swipes, and don't let a nest (Ü) reach the ground.

```
    a  b  c  d  e  f  g  h  i  j  k  l  m
 8     ♣           ♣  ♣  ♣  Ü              8
 7  ♣━━╋━━█     ♣━━┃━━┻━━┻━━┻━━━━━█━━━━━┓  7
 6     ┃  █     ♣  ┃              █     ♣  6
 5  ♣  ┃  █  ♣  ┃  ┃     ┏━━┳━━━━━█━━━━━♣  5
 4  ┣━━┃━━█  ┗━━┻━━┃━━━━━┛  ♣     █        4
 3  ┃  ♣  █  ♣━━━━━┻━━┳━━━━━━━━━━━█━━━━━┓  3
 2  ♣     █           ♣           █     ♣  2
 1        █                       █        1
   ~~~~~~~~~~~~~~~~~~~~~~~~~~~~~~~~~~~~~~~
```

## Playing
Build it with `stet build`, and run it in a terminal that shows UTF-8.

    tmp/main                              # begins with thicket 1, above
    tmp/main 6                            # begins with thicket 6, the first large one
    printf 'd3 n\nk2 n\n' | tmp/main      # wins thicket 1

| Type | To |
|-|-|
| `d3 n` | swipe, with the middle claw starting at d3. The directions are n (up), ne, e, se, s, sw, w and nw |
| `aim d3 n` | see what that swipe would cut, but not what would fall |
| `hint` | get the next swipe of a way to win |
| `undo`, `restart` | take back one swipe, or all of them |
| `next` | go on to the next thicket |
| `look`, `help`, `quit` | see the thicket again, see the rules, or stop |

Each claw passes through five squares, and there's a gap between the claws. Heavy lines are wood
that's joined to a trunk (█), and thin lines are loose wood. At `━┃━` two branches cross without
joining, though one can snag on the other.

## How sure it is
**Proved**
- A piece falls only when it has no remaining connection or support, and after a swipe nothing is
  left hanging in midair. Settling always comes to an end.
- Leaves aloft and leaves on the ground always add up to the starting number.
- A cut takes all the wood, leaves and nests that the three claws cross, and changes nothing else.
- A game is won exactly when enough leaves have landed and every nest is aloft, and it never has
  more swipes than its limit.
- Only a line that's read as a swipe can use one up. How lines are read is only tested.

**Checked at run time**
- Every thicket can be harvested within its swipe limit without dropping a nest. Before a thicket is
  shown, a solution is played through, and it's proved that no thicket can skip that check. That the
  search for a thicket ends is only tested.

**Only tested**
- That a whole swipe leaves each part in the right square, against a separate, plain model.
- The picture, the printed counts and messages, the shapes of thickets, hints and undo.
