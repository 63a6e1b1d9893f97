import ./greed { greedy_harvests }
import ./sketch { sketch, two_boughs }
import ./swipes { every_swipe, out_of_reach, played, swipe }

fn expect_fair(puzzle: Puzzle) {
  start = puzzle.start
  expect start.outcome() == :playing and start.harvest() == 0 and start.swipes.is_empty()
  expect start.thicket.aloft(:nest) >= 1

  thicket = played(start.thicket, puzzle.solution)
  expect puzzle.solution.size <= start.swipe_limit
  expect thicket.on_ground(:leaf) >= start.goal
  expect thicket.aloft(:nest) == start.thicket.aloft(:nest)
}

fn expect_richest_openings_to_drop_a_nest(start: Game) {
  endings = every_swipe(start.thicket).map(opening => {
    end = start.after(opening).thicket
    (end.on_ground(:leaf), end.on_ground(:nest))
  })

  most = endings.map(((leaves, _)) => leaves).max()
  expect endings.all(((leaves, nests)) => leaves != most or nests > 0)
}

fn expect_hard(puzzle: Puzzle, nests: Size, swipes: Size) {
  start = puzzle.start
  expect start.thicket.aloft(:nest) == nests and start.swipe_limit == swipes
  expect puzzle.solution.size == swipes
  expect_richest_openings_to_drop_a_nest(start)

  match puzzle.series {
    :thicket => {
      best = play_best(Game(start.thicket, out_of_reach, swipes)).harvest()
      expect 10 * start.goal <= 9 * best < 10 * (start.goal + 1)
    }
    :tangle => expect greedy_harvests(start.thicket, swipes).max() == start.goal - 1
  }
}

// Thickets are slow to make, so this one test checks all the rules about each.
test "each thicket can be harvested within its limit, and is as hard as its number says" {
  set_time_limit(120s)
  (number, nests, swipes) = each(
    (1, 1, 2),
    (2, 1, 2),
    (3, 2, 3),
    (4, 2, 3),
    (5, 2, 3),
    (6, 4, 4),
    (7, 4, 4),
    (1000, 4, 4),
    (Int.max_value(), 4, 4),
  )
  puzzle = Puzzle(number)
  expect_fair(puzzle)
  expect_hard(puzzle, nests, swipes)
}

test "each tangle is like the thicket of its number, but greedy swipes end a leaf short at best" {
  set_time_limit(120s)
  (number, width, height, nests, swipes) = each(
    (1, 13, 8, 1, 2),
    (2, 13, 8, 1, 2),
    (3, 17, 10, 2, 3),
    (5, 17, 10, 2, 3),
    (6, 23, 12, 4, 4),
  )
  tangle = Puzzle(number, :tangle)
  expect tangle.start.thicket.width == width and tangle.start.thicket.height == height
  expect_fair(tangle)
  expect_hard(tangle, nests, swipes)
}

test "a number always gives the same tangle, which isn't its thicket" {
  expect Puzzle(1, :tangle) == Puzzle(1, :tangle)
  expect Puzzle(1, :tangle).start.thicket != each(Puzzle(2, :tangle), Puzzle(1)).start.thicket
}

test "a number always gives the same thicket, and the next number another" {
  expect Puzzle(1) == Puzzle(1)
  expect Puzzle(1).start != Puzzle(2).start
}

// A change to the growth or the search would give players other thickets for the same numbers.
test "a number gives the thicket that it gave in earlier versions" {
  set_time_limit(120s)
  (number, goal, solution) =
    each((1, 13, "d3 n, k2 n"), (3, 18, "e4 ne, n3 n, b5 ne"), (6, 23, "t3 n, l3 ne, t7 n, f5 ne"))
  puzzle = Puzzle(number)
  expect puzzle.start.goal == goal
  expect puzzle.solution.map(swipe => "{swipe}").join(", ") == solution
}

test "a number gives the tangle that it gave in earlier versions" {
  set_time_limit(120s)
  (number, goal, solution) =
    each((1, 13, "e1 n, j3 n"), (3, 20, "g3 n, o4 n, a4 ne"), (6, 26, "o4 ne, g1 n, h7 n, d4 nw"))
  tangle = Puzzle(number, :tangle)
  expect tangle.start.goal == goal
  expect tangle.solution.map(swipe => "{swipe}").join(", ") == solution
}

test "a changed swipe can win before the rest are made, even if they'd drop a nest" {
  start = Game(two_boughs(), 2, 2)
  (idle, reckless) = (swipe("a1", :s), swipe("g3", :n))
  run = win_by_one_change(start, [idle, reckless]) else panic("it found no way")
  expect run.size == 1 and wins(start, run)
}

test "one changed swipe doesn't win if it would take two" {
  start = Game(sketch(17, 4, ["a3 trunk", "a3 rr*", "q3 trunk", "q3 ll*"]), 2, 2)
  (left, idle) = (swipe("c3", :n), swipe("a1", :s))
  expect win_by_one_change(start, [left, idle]) is not none
  expect win_by_one_change(start, [idle, idle]) is none
}

fn Puzzle.game_after(self, swipes: [Swipe]) -> Game {
  var game = @start
  for swipe in swipes { game = game.after(swipe) }

  game
}

test "a harder puzzle is the same thicket, with a goal one leaf above the win" {
  usual = Puzzle(1)
  (second, goal) = each(("f3", 14), ("j1", 15))
  win = usual.game_after([swipe("d3", :n), swipe(second, :n)])
  harder = usual.harder(win) else panic("it wasn't raised")
  expect harder.start == Game(usual.start.thicket, goal, 2)
  expect not wins(harder.start, win.swipes)
  expect_fair(harder)
}

test "a goal is raised even if only the wide search can meet it" {
  set_time_limit(120s)
  usual = Puzzle(5)
  win = usual.game_after(play_best(Game(usual.start.thicket, 16, 3)).swipes)
  harder = usual.harder(win) else panic("it wasn't raised")
  expect harder.start.goal == 17 and play_best(harder.start).outcome() != :won
  expect_fair(harder)
}

// Tries every pair of swipes that cross something. One that crosses nothing couldn't help.
fn most_in_two_swipes(start: Game) -> Size {
  unreachable = Game(start.thicket, out_of_reach, 2)
  var most = 0
  for first in distinct_swipes(start.thicket) {
    middle = unreachable.after(first)
    if middle.outcome() == :nest_dropped { continue }
    most = max(most, middle.harvest())
    for second in distinct_swipes(middle.thicket) {
      end = middle.after(second)
      if end.outcome() != :nest_dropped { most = max(most, end.harvest()) }
    }
  }

  most
}

test "in each puzzle of two swipes, the goal rises until no swipes could meet it, and no further" {
  set_time_limit(120s)
  var puzzle = Puzzle(each(1, 2), each(Series.all))
  while puzzle.harder(puzzle.game_after(puzzle.solution)) is some(harder) {
    expect_fair(harder)
    puzzle = harder
  }

  expect puzzle.game_after(puzzle.solution).harvest() == most_in_two_swipes(puzzle.start)
}
