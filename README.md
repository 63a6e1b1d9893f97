# Three Claws at Once

This is a cutting puzzle for the terminal. You're a hungry therizinosaurus, and each swipe drags
three parallel claws through a thicket. Whatever is cut off from its trunk falls, and may lodge on
the way. You have a few swipes to land enough leaves, and you mustn't let a nest reach the ground.

## Win your first thicket
Build the game in this folder, and run it in a terminal that shows UTF-8.

    stet build
    tmp/main

It prints its help, and then the first thicket.

```
Thicket 1
    a  b  c  d  e  f  g  h  i  j  k  l  m
 8     ♣           ♣  ♣  ♣  Ü              8
 7  ♣━━╋━━█     ♣━━┃━━┻━━┻━━┻━━━━━█━━━━━┓  7
 6     ┃  █     ♣  ┃              █     ♣  6
 5  ♣  ┃  █  ♣  ┃  ┃     ┏━━┳━━━━━█━━━━━♣  5
 4  ┣━━┃━━█  ┗━━┻━━┃━━━━━┛  ♣     █        4
 3  ┃  ♣  █  ♣━━━━━┻━━┳━━━━━━━━━━━█━━━━━┓  3
 2  ♣     █           ♣           █     ♣  2
 1        █                       █        1
   ~~~~~~~~~~~~~~~~~~~~~~~~~~~~~~~~~~~~~~~
    a  b  c  d  e  f  g  h  i  j  k  l  m
Leaves: 17 aloft, 0 on the ground. Nests aloft: 1.
Land 13 more leaves in 2 swipes.
```

Each `♣` is a leaf, `Ü` is a nest and `█` is a trunk, which is too thick to cut. Heavy lines are
wood that's joined to a trunk, thin lines are loose wood, and `·` is a loose chip. At `━┃━` two
branches cross without joining, though one can snag on the other.

To swipe, type the square where the middle claw starts, and a direction. The directions are n (up),
ne, e, se, s, sw, w and nw. Each claw passes through five squares, and there's a gap between the
claws. Type `d3 n`, and they go up columns b, d and f, from row 3 to row 7.

```
Swish! You land 10 leaves.

Thicket 1
    a  b  c  d  e  f  g  h  i  j  k  l  m
 8                    ♣  ♣  Ü              8
 7        █           ┗━━┻━━┻━━━━━█━━━━━┓  7
 6        █                       █     ♣  6
 5        █              ┏━━┳━━━━━█━━━━━♣  5
 4        █           ╺━━┛  ♣     █        4
 3        █           ┏━━━━━━━━━━━█━━━━━┓  3
 2        █           ♣           █     ♣  2
 1        █                       █        1
   ~♣~~♣~~~~~♣~~♣~~♣~~~~~~~~~~~~~~~~~~~~~~
    a  b  c  d  e  f  g  h  i  j  k  l  m
Leaves: 7 aloft, 10 on the ground. Nests aloft: 1.
Land 3 more leaves in 1 swipe.
```

Now type `k2 n`. It cuts the two lower boughs on the right, and spares the one that holds the nest.

```
Swish! You land 5 leaves.

Thicket 1
    a  b  c  d  e  f  g  h  i  j  k  l  m
 8                    ♣  ♣  Ü              8
 7        █           ┗━━┻━━┻━━━━━█━━━━━╸  7
 6        █                       █        6
 5        █                    ╺━━█━━╸     5
 4        █                       █        4
 3        █                    ╺━━█━━╸     3
 2        █                       █        2
 1        █                       █        1
   ~♣~~♣~~~~~♣~~♣~~♣~~♣~~~~~♣~~~~~~~~~~~♣~
    a  b  c  d  e  f  g  h  i  j  k  l  m
Leaves: 2 aloft, 15 on the ground. Nests aloft: 1.
Lunch is served, and every nest is safe. You win! Type next for more.
```

You can also play that whole game with one command.

    printf 'd3 n\nk2 n\n' | tmp/main

You win as soon as enough leaves have landed with every nest aloft. You lose if the swipes run out
first, or if a nest hits the ground, even in the swipe that meets the goal. A nest may safely fall
and lodge. After each swipe, you're told how many leaves lodged and where each nest fell.

## Commands

| Type | To |
|-|-|
| `d3 n` | swipe up, with the middle claw starting at d3 |
| `aim d3 n` | see what that swipe would cut, but not what would fall |
| `hint` | get the next swipe of a way to win |
| `undo`, `restart` | take back one swipe, or all of them |
| `harder` | after a win, begin again with a goal of one leaf more than you landed |
| `next` | go on to the next one in the same series |
| `tangle 3`, `thicket 3` | begin that one afresh |
| `look`, `help`, `quit` | see the thicket again, see the rules, or stop |

## Thickets and tangles
There are two numbered series, and in each a number always gives the same puzzle. In the ordinary
thickets, it's usually enough to be *greedy*, and always land the most leaves that you can without
dropping a nest. In the tangles that leaves you at least a leaf short, so you need a plan.

    tmp/main 6             # begins with thicket 6, the first large one
    tmp/main --tangle 3    # begins with tangle 3, or with no number, tangle 1

Once you've won either kind, `harder` lets you go again for one leaf more than that win landed. It
first looks for a way to do that, which can take about six seconds in a large thicket. If it can't
find one, it says so and leaves your win as it is. In many tangles, it finds none even after a win
at the usual goal.

## What `hint` and `harder` can miss
Neither of them tries every way to win.
- `hint` always finds a way that's made of the *hinted swipes*, which are those that it gives from
  the start at the present goal. That's any of them, in any order, with each made once at most. If
  you'd need some other swipe, it can tell you to undo when you could still win.
- `harder` always finds a way that's your win with one swipe changed, or an *earlier win* that
  landed more. That's any since you began this thicket or tangle, even before an `undo`, `restart`
  or `harder`. It can miss any other way, as it does after `r5 e`, `d3 n`, `d7 n` and `j4 ne` in a
  fresh tangle 13, where 38 leaves can be landed.

## What's proved, and what's only tested
`stet prove` proves that the game follows the plain rules in src/rules.stet, with src/support.stet
saying what counts as held up. `stet test --scripts` runs the tests. What's said of thickets here
goes for tangles too, apart from the goal.

### Proved
**Cutting and falling**
- A swipe starts inside the thicket, and cuts just the wood, leaves and nests that the claws cross.
- A piece falls only when it has no remaining connection or support. It falls straight down, keeps
  its shape until it breaks up on the ground, and never passes into or through anything below it.
- Every fall comes to an end, and nothing ever hangs in midair.
- The leaves all start aloft, and those aloft and on the ground always add up to that number.
- The game works out exactly how many leaves fell and lodged, and which nests moved, from where and
  to where. Each of those nests is listed once, from left to right.

**Playing**
- You win exactly when enough leaves have landed and every nest is aloft. Otherwise you lose exactly
  when a nest is on the ground or the swipes have run out. No swipe is made after either.
- The thicket in play is always what your swipes have made of the one that you began with.
- While the game is on, typing a swipe makes just that swipe. `undo` takes back one, and `restart`
  takes back all. `aim`, `hint`, `look`, `help` and a mistyped line change nothing.
- `next`, `tangle N` and `thicket N` begin the right one, with the usual goal, nothing to undo and
  no earlier win.

**Hints**
- After the swipe that a hint gives, the thicket can still be won.
- From the start, or wherever some of the hinted swipes would win, following the hints wins.

**Harder**
- It either changes nothing or, only after a win, begins the same thicket again, with as many swipes
  and nothing to undo. The goal is then one leaf more than you landed, so the swipes that just won
  no longer win. `undo` and `restart` keep that goal.
- It does raise the goal if your win, with any one swipe changed, would win at the new goal, or if
  an earlier win landed more.

**Tangles**
- The usual goal is one leaf more than the most that greedy swipes can land within the limit. So
  greedy swipes alone never win, however ties are broken, even after `harder`.
- The game works out exactly whether all your swipes were greedy.

### Checked as each thicket is made
Thickets are grown at random until one passes three checks. It's proved that no thicket can be
played without passing them, and that one which passes really keeps these rules.
- It can be harvested within its swipe limit without dropping a nest, by swipes that a player could
  make. `harder` makes this check again before it raises a goal.
- It has as many nests and swipes as its number calls for.
- Of all the swipes that you could open with, those that land the most leaves drop a nest.

### Only tested
- **What you type and see.** The proofs are about what the game works out. They don't cover reading
  your lines, or putting the right picture, count, hint or message in the reply. That includes what
  `aim` marks, when you're advised to settle for less, color, NO_COLOR and the exit codes.
- **The claws.** Their reach and the compass directions are only tested.
- **Making thickets.** Tests check their shapes, that trunks stand on the ground, and that each part
  grows next to its stem. They check that a thicket which passes the three checks turns up, and that
  a number always gives the same one. They also check that an ordinary thicket's usual goal is 90%
  of the best harvest that the search finds.
- **Other ways to win.** Only tests show that `hint` and `harder` find any way but those above. In
  thickets and tangles 1 and 2, `harder` is compared with trying every pair of swipes.
- **Speed.** slow/tangles.sh checks that each of tangles 1 to 50 appears within ten seconds. On one
  core, a large tangle takes under two seconds on average, and the slowest of those about five. A
  later one can take over ten.

Whole games are also compared with a separate, plain model, which checks the rules themselves.
