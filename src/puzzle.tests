import ./greed { greedy_harvests }
import ./swipes { every_swipe, out_of_reach, played }

pub fn expect_fair(puzzle: Puzzle) {
  start = puzzle.start
  expect start.outcome() == :playing and start.harvest() == 0 and start.swipes.is_empty()
  expect start.thicket.aloft(:nest) >= 1

  thicket = played(start.thicket, puzzle.solution)
  expect puzzle.solution.size <= start.swipe_limit
  expect thicket.on_ground(:leaf) >= start.goal
  expect thicket.aloft(:nest) == start.thicket.aloft(:nest)
}

fn expect_richest_openings_to_drop_a_nest(start: Game) {
  endings = every_swipe(start.thicket).map(opening => {
    end = start.after(opening).thicket
    (end.on_ground(:leaf), end.on_ground(:nest))
  })

  most = endings.map(((leaves, _)) => leaves).max()
  expect endings.all(((leaves, nests)) => leaves != most or nests > 0)
}

fn expect_hard(puzzle: Puzzle, nests: Size, swipes: Size) {
  start = puzzle.start
  expect start.thicket.aloft(:nest) == nests and start.swipe_limit == swipes
  expect puzzle.solution.size == swipes
  expect_richest_openings_to_drop_a_nest(start)

  match puzzle.series {
    :thicket => {
      best = play_best(Game(start.thicket, out_of_reach, swipes)).harvest()
      expect 10 * start.goal <= 9 * best < 10 * (start.goal + 1)
    }
    :tangle => expect greedy_harvests(start.thicket, swipes).max() == start.goal - 1
  }
}

// Thickets are slow to make, so this one test checks all the rules about each.
test "each thicket can be harvested within its limit, and is as hard as its number says" {
  set_time_limit(120s)
  (number, nests, swipes) = each(
    (1, 1, 2),
    (2, 1, 2),
    (3, 2, 3),
    (4, 2, 3),
    (5, 2, 3),
    (6, 4, 4),
    (7, 4, 4),
    (1000, 4, 4),
    (Int.max_value(), 4, 4),
  )
  puzzle = Puzzle(number)
  expect_fair(puzzle)
  expect_hard(puzzle, nests, swipes)
}

test "each tangle is like the thicket of its number, but greedy swipes end a leaf short at best" {
  set_time_limit(120s)
  (number, width, height, nests, swipes) = each(
    (1, 13, 8, 1, 2),
    (2, 13, 8, 1, 2),
    (3, 17, 10, 2, 3),
    (5, 17, 10, 2, 3),
    (6, 23, 12, 4, 4),
  )
  tangle = Puzzle(number, :tangle)
  expect tangle.start.thicket.width == width and tangle.start.thicket.height == height
  expect_fair(tangle)
  expect_hard(tangle, nests, swipes)
}

test "a number always gives the same tangle, which isn't its thicket" {
  expect Puzzle(1, :tangle) == Puzzle(1, :tangle)
  expect Puzzle(1, :tangle).start.thicket != each(Puzzle(2, :tangle), Puzzle(1)).start.thicket
}

test "a number always gives the same thicket, and the next number another" {
  expect Puzzle(1) == Puzzle(1)
  expect Puzzle(1).start != Puzzle(2).start
}

// A change to the growth or the search would give players other thickets for the same numbers.
test "a number gives the thicket that it gave in earlier versions" {
  set_time_limit(120s)
  (number, goal, solution) =
    each((1, 13, "d3 n, k2 n"), (3, 18, "e4 ne, n3 n, b5 ne"), (6, 23, "t3 n, l3 ne, t7 n, f5 ne"))
  puzzle = Puzzle(number)
  expect puzzle.start.goal == goal
  expect puzzle.solution.map(swipe => "{swipe}").join(", ") == solution
}

test "a number gives the tangle that it gave in earlier versions" {
  set_time_limit(120s)
  (number, goal, solution) =
    each((1, 13, "e1 n, j3 n"), (3, 20, "g3 n, o4 n, a4 ne"), (6, 26, "o4 ne, g1 n, h7 n, d4 nw"))
  tangle = Puzzle(number, :tangle)
  expect tangle.start.goal == goal
  expect tangle.solution.map(swipe => "{swipe}").join(", ") == solution
}
