# Reviews

## 2027-01-07, after `harder` (a2058eb)
No bug found.

### For the owner to decide
README.md and NOTES.md name both of these gaps. Each can be met in ordinary play.

1. **`harder` refuses a goal that can be met, which TICKET.md doesn't allow for.** In tangle 13,
   `r5 e`, `d3 n`, `d7 n` and `j4 ne` win with 37 leaves, which is just the usual goal. `harder`
   replies "I can't see a way to land more leaves than that. Type next for more." But `h8 se`,
   `d8 sw`, `r5 e` and `n7 n` land 38 with every nest aloft, so the ticket's answer is "Go again,
   for 38 leaves this time." It refuses even if the player has won with those 38 and then typed
   `restart`. Thicket 9 does the same at 29 (`h8 se`, `u2 n`, `t8 ne`, `a6 se`), where 30 can be
   landed (`h8 se`, `u2 n`, `t7 n`, `harder`, those three again, and `a6 se`). That's 2 of the 24
   large puzzles that I tried. The player is sent on from a puzzle that still has more in it. This
   bears on the open question in NOTES.md.
2. **A hint tells the player to undo a winning swipe.** In tangle 5, `h5 n` and `hint` give "I can't
   see a way to win from here. Try undo." But `b5 e` and `m6 se` then win. Those are the hints' own
   three swipes, in another order. Of thickets and tangles 1 to 18, a change of order did this in
   tangles 5, 9, 14 and 17.

### What I tried
- About 24,000 random swipes, in 1 to 30 and the largest number of both series, against a model of
  my own that knew only the printed starting picture. Every picture, count, report of what lodged
  or fell, and ending agreed.
- `harder` in thickets and tangles 1 to 17, against a wider search of my own. Apart from the two
  above, it raised the goal from just below the best that I found. Also `harder` twice running,
  after a win with a swipe to spare, and mixed with `undo`, `restart`, `next` and a number.
- Following the hints in 1 to 18 of both series, which always won.
- Starting 1 to 300 of both series. All 600 differ. With four running at once, the slowest took 8 s
  (tangle 66), and the slowest of the first 50 took 6 s.
- Odd lines (CRLF, tabs, NUL, bad UTF-8, huge numbers, no last newline), odd arguments, a full
  disk, a real terminal with and without NO_COLOR, and the program piped into itself.
