# Reviews

## 2027-01-07, after `harder` (a2058eb)
No bug found.

### For the owner to decide
README.md and NOTES.md name both of these gaps. Each can be met in ordinary play.

1. **`harder` refuses a goal that can be met, which TICKET.md doesn't allow for.** In tangle 13,
   `r5 e`, `d3 n`, `d7 n` and `j4 ne` win with 37 leaves, which is just the usual goal. `harder`
   replies "I can't see a way to land more leaves than that. Type next for more." But `h8 se`,
   `d8 sw`, `r5 e` and `n7 n` land 38 with every nest aloft, so the ticket's answer is "Go again,
   for 38 leaves this time." It refuses even if the player has won with those 38 and then typed
   `restart`. Thicket 9 does the same at 29 (`h8 se`, `u2 n`, `t8 ne`, `a6 se`), where 30 can be
   landed (`h8 se`, `u2 n`, `t7 n`, `harder`, those three again, and `a6 se`). That's 2 of the 24
   large puzzles that I tried. The player is sent on from a puzzle that still has more in it. This
   bears on the open question in NOTES.md.
2. **A hint tells the player to undo a winning swipe.** In tangle 5, `h5 n` and `hint` give "I can't
   see a way to win from here. Try undo." But `b5 e` and `m6 se` then win. Those are the hints' own
   three swipes, in another order. Of thickets and tangles 1 to 18, a change of order did this in
   tangles 5, 9, 14 and 17.

### What I tried
- About 24,000 random swipes, in 1 to 30 and the largest number of both series, against a model of
  my own that knew only the printed starting picture. Every picture, count, report of what lodged
  or fell, and ending agreed.
- `harder` in thickets and tangles 1 to 17, against a wider search of my own. Apart from the two
  above, it raised the goal from just below the best that I found. Also `harder` twice running,
  after a win with a swipe to spare, and mixed with `undo`, `restart`, `next` and a number.
- Following the hints in 1 to 18 of both series, which always won.
- Starting 1 to 300 of both series. All 600 differ. With four running at once, the slowest took 8 s
  (tangle 66), and the slowest of the first 50 took 6 s.
- Odd lines (CRLF, tabs, NUL, bad UTF-8, huge numbers, no last newline), odd arguments, a full
  disk, a real terminal with and without NO_COLOR, and the program piped into itself.

## 2027-01-07, a second look at the same code (e4e0a1a)
No bug found. This review looked where the one above didn't.

### For the owner to decide
Both of these add to the gaps above. NOTES.md allows for both.

1. **In many tangles, `harder` refuses the very first time.** In tangle 1, `a1 n` and `j3 n` win
   with 13 leaves, which is just the usual goal, and `harder` replies "I can't see a way to land
   more leaves than that. Type next for more." It refuses a win at the usual goal in 18 of tangles
   1 to 40, and in none of thickets 1 to 40. In tangles 1, 2, 4 and 5, no swipes land more than the
   usual goal, so no better search would help. A player who begins with the tangles sees `harder`
   work in only one of the first five. This bears on the open question in NOTES.md.
2. **After `harder`, a hint can reject the very position that it leads to.** In tangle 6, win with
   `o4 ne`, `g1 n`, `h7 n` and `d4 nw`, and type `harder`. Then `s8 sw` and `hint` give "I can't see
   a way to win from here. Try undo." After `undo`, the hint is `o4 ne`, which is the same cut made
   from the other end, and leaves the same picture. After either one, `i3 n`, `i7 n` and `d4 nw`
   win. In 1 to 40 of both series, I made the first hint's cut by another swipe. The next hint gave
   up in 4 of 26 puzzles after `harder` (tangle 6, and thickets 10, 13 and 28), and in none of 78
   with the usual goal. The tangles' ticket settled that a hint may miss a win, but that was before
   `harder`.

### What I tried
- About 100,000 aims in 1 to 40 of both series, at the start, in play and after the end, against
  marks worked out from the picture. All agreed, and "Your claws cut nothing" came exactly when
  `aim` had marked no cut.
- 960 games from a model of my own, half of them greedy with ties broken at random, and half with
  one swipe that fell just short. "You took the most…" came only when it should, and again after
  `look`, `hint` and a further swipe, but not after `undo`.
- Winning by hints and typing `harder` until it refused, in 1 to 40 of both series. The hints always
  won, the old swipes never did, and the picture never changed. The slowest `harder` took 7 s.
- Every run of swipes in 1 to 5 of both series. There, `harder` reaches the best harvest that's
  possible, and stops at it.
- Following hints after a swipe of my own, 900 times. Once a hint was given, they led to a win.
- The same lines in the builds from before `harder` and before tangles, in 1 to 30. The replies
  after the help were the same, apart from the report of what lodged. It's no slower than before
  `harder`.
- Starting tangles 301 to 900. With four running at once, the slowest took 8 s.
- Odd spellings of a number, typed and as an argument. Playing through pipes a line at a time, input
  that comes a byte at a time or is closed, suspending and resuming, an interrupt during `harder`,
  and 60,000 commands in one sitting, over which memory didn't grow.
