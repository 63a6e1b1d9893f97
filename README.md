# Three Claws at Once

A cutting puzzle for the terminal. You're a therizinosaurus, and each swipe drags three parallel
claws through a thicket. Whatever is cut off from its trunk falls, and may lodge on the way. Land
enough leaves (♣) in a few swipes, and don't let a nest (Ü) reach the ground.

```
    a  b  c  d  e  f  g  h  i  j  k  l  m
 8     ♣           ♣  ♣  ♣  Ü              8
 7  ♣━━╋━━█     ♣━━┃━━┻━━┻━━┻━━━━━█━━━━━┓  7
 6     ┃  █     ♣  ┃              █     ♣  6
 5  ♣  ┃  █  ♣  ┃  ┃     ┏━━┳━━━━━█━━━━━♣  5
 4  ┣━━┃━━█  ┗━━┻━━┃━━━━━┛  ♣     █        4
 3  ┃  ♣  █  ♣━━━━━┻━━┳━━━━━━━━━━━█━━━━━┓  3
 2  ♣     █           ♣           █     ♣  2
 1        █                       █        1
   ~~~~~~~~~~~~~~~~~~~~~~~~~~~~~~~~~~~~~~~
```

After each swipe, you're told how many leaves lodged and where each nest fell.

There are two numbered series. In the ordinary thickets, it's usually enough to be *greedy*, and
always land the most leaves that you can without dropping a nest. In the tangles that leaves you at
least a leaf short, so you need a plan.

Once you've won, `harder` lets you go again for one leaf more than you landed. It first looks for a
way to do that, which can take about six seconds in a large thicket. If it can't find one, it says
so and leaves your win as it is. In many tangles, it finds none even after a win at the usual goal.

Neither `hint` nor `harder` tries every way to win.
- `hint` always finds a way that's made of the *hinted swipes*, which are those that it gives from
  the start at the present goal. That's any of them, in any order, with each made once at most. If
  you'd need some other swipe, it can tell you to undo when you could still win.
- `harder` always finds a way that's your win with one swipe changed, or an *earlier win* that
  landed more. That's any since you began this thicket or tangle, even before an `undo`, `restart`
  or `harder`. It can miss any other way, as it does after `r5 e`, `d3 n`, `d7 n` and `j4 ne` in a
  fresh tangle 13, where 38 leaves can be landed.

## Playing
Build it with `stet build`, and run it in a terminal that shows UTF-8.

    tmp/main                              # begins with thicket 1, above
    tmp/main 6                            # begins with thicket 6, the first large one
    tmp/main --tangle 3                   # begins with tangle 3, or with no number, tangle 1
    printf 'd3 n\nk2 n\n' | tmp/main      # wins thicket 1

| Type | To |
|-|-|
| `d3 n` | swipe, with the middle claw starting at d3. The directions are n (up), ne, e, se, s, sw, w and nw |
| `aim d3 n` | see what that swipe would cut, but not what would fall |
| `hint` | get the next swipe of a way to win |
| `undo`, `restart` | take back one swipe, or all of them |
| `harder` | after a win, begin again with a goal of one leaf more than you landed |
| `next` | go on to the next one in the same series |
| `tangle 3`, `thicket 3` | begin that one afresh |
| `look`, `help`, `quit` | see the thicket again, see the rules, or stop |

Each claw passes through five squares, and there's a gap between the claws. Heavy lines are wood
that's joined to a trunk (█), thin lines are loose wood, and `·` is a loose chip. At `━┃━` two
branches cross without joining, though one can snag on the other.

## How sure it is
The claims compare the game with the plain rules in src/rules.stet, and with what src/support.stet
counts as held up. What's said of thickets here goes for tangles too, apart from the goal.

The proofs are about what the game works out. Reading what you type, and putting the right picture,
count, hint or message in the reply, are only tested.

**Proved**
- A swipe starts inside the thicket. It cuts all the wood, leaves and nests that the three claws
  cross, and nothing else. The claws' reach and the compass directions are only tested.
- A piece falls only when it has no remaining connection or support. It falls straight down, keeps
  its shape until it breaks up on the ground, and never passes into or through anything below it.
- Every fall comes to an end, and nothing ever hangs in midair. That trunks stand on the ground,
  and that each part grows next to its stem, is only tested.
- Leaves aloft and leaves on the ground always add up to the starting number. At the start, they're
  all aloft.
- You win exactly when enough leaves have landed and every nest is aloft. Otherwise you lose
  exactly when a nest is on the ground or the swipes have run out. No swipe is made after either.
- The thicket in play is always what your swipes have made of the one that you began with.
- While the game is on, typing a swipe makes just that swipe. `undo` takes back one, and `restart`
  takes back all. `aim`, `hint`, `look`, `help` and a mistyped line change nothing.
- `next` begins the next in the same series, and `tangle N` or `thicket N` begins that one. Each
  starts with the usual goal, nothing to undo and no earlier win.
- `harder` either changes nothing or, only after a win, begins again with a goal of one leaf more
  than you landed. The branches, leaves, nests and number of swipes are as they began, and there's
  nothing to undo. The swipes that just won no longer win. `undo` and `restart` keep the new goal.
- `harder` does raise the goal if the swipes that just won, with any one of them changed, would win
  at the new goal, or if an earlier win landed more leaves than this one.
- After the swipe that a hint gives, the thicket can still be won. If you follow the hints from the
  start, there's always another until you've won. The same goes for any position that some of the
  hinted swipes would win, in any order and each made once at most.
- A tangle's usual goal is one leaf more than the most that greedy swipes can land within the limit.
  So greedy swipes alone never win it, however ties are broken, even after `harder`.
- The game works out exactly whether all your swipes were greedy. When it advises you to settle for
  less is only tested.
- The game works out exactly how many leaves fell and lodged, and which nests moved, from where and
  to where. Each of those nests is listed once, from left to right.

**Checked at run time**

Thickets are grown at random until one passes the checks below. It's proved that no thicket can be
played without passing them, and that one which passes really keeps these rules. That a thicket
which passes always turns up is only tested.
- It can be harvested within its swipe limit without dropping a nest, by swipes that a player could
  make. `harder` makes this check again before it raises a goal.
- It has as many nests and swipes as its number calls for.
- Of all the swipes that you could open with, those that land the most leaves drop a nest.

**Only tested**
- That an ordinary thicket's usual goal is 90% of the best harvest that the search finds, and that
  a number always gives the same thicket, or the same tangle.
- That `hint` and `harder` find any other way to win. In thickets and tangles 1 and 2, `harder` is
  compared with trying every pair of swipes.
- That each of tangles 1 to 50 appears within ten seconds, by slow/tangles.sh. On one core, a large
  tangle takes under two seconds on average, and the slowest of those about five. A later one can
  take over ten.
- What `aim` marks, and the shapes of thickets.
- Color, NO_COLOR and the exit codes.

Whole games are also compared with a separate, plain model, which checks the rules themselves.
