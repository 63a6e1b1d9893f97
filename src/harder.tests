// The hints at a raised goal are tested in hints.tests.
import ./choices { distinct_swipes }
import ./picture { draw }
import ./puzzle { Series, expect_fair }
import ./session { Player, greedy_advice, win_line }
import ./sketch { sketch, two_boughs }
import ./swipes { out_of_reach, swipe }

const refusal = "I can't see a way to land more leaves than that. Type next for more."

fn Puzzle.game_after(self, swipes: [Swipe]) -> Game {
  var game = @start
  for swipe in swipes { game = game.after(swipe) }

  game
}

// Tries every pair of swipes that cross something. One that crosses nothing couldn't help.
fn most_in_two_swipes(start: Game) -> Size {
  unreachable = Game(start.thicket, out_of_reach, 2)
  var most = 0
  for first in distinct_swipes(start.thicket) {
    middle = unreachable.after(first)
    if middle.outcome() == :nest_dropped { continue }
    most = max(most, middle.harvest())
    for second in distinct_swipes(middle.thicket) {
      end = middle.after(second)
      if end.outcome() != :nest_dropped { most = max(most, end.harvest()) }
    }
  }

  most
}

// Typing harder.

test "harder begins the same thicket again for one more leaf, with nothing to undo" {
  var player = Player(1)
  picture = draw(player.game().thicket)
  expect player.say_all(["d3 n", "f3 n"]).ends_with(win_line) and player.game().harvest() == 13
  expect player.say("harder") == """
    Go again, for 14 leaves this time.

    Thicket 1
    {picture}
    Leaves: 17 aloft, 0 on the ground. Nests aloft: 1.
    Land 14 more leaves in 2 swipes.
    """
  expect player.say("undo") == "There's no swipe to take back."
}

test "the raised goal lasts through undo and restart, and can be raised again" {
  var player = Player(1)
  expect player.say_all(["d3 n", "f3 n", "harder", "d3 n", "f3 n"])
    .ends_with("\nYou're out of swipes, and 1 leaf short. Type undo or restart.")
  expect player.say("undo").ends_with("\nLand 4 more leaves in 1 swipe.")
  expect player.say("restart").ends_with("\nLand 14 more leaves in 2 swipes.")
  expect player.say_all(["d3 n", "j1 n"]).ends_with(win_line) and player.game().harvest() == 14
  expect player.say("harder").starts_with("Go again, for 15 leaves this time.\n")
  expect player.say_all(["d3 n", "k2 n"]).ends_with(win_line)
}

test "harder counts from the leaves that landed, and not from the goal" {
  var player = Player(1)
  expect player.say_all(["d3 n", "j1 n", "harder"])
    .starts_with("Go again, for 15 leaves this time.\n")
}

test "after a win with a swipe to spare, harder gives all the swipes, and that win falls short" {
  set_time_limit(120s)
  var player = Player(15)
  win = ["c3 n", "n3 n", "n6 n"]
  expect player.say_all(win).ends_with(win_line)
  expect player.game().harvest() == 25 and player.game().swipes_left() == 1

  reply = player.say("harder")
  expect reply.starts_with("Go again, for 26 leaves this time.\n")
  expect reply.ends_with("\nLand 26 more leaves in 4 swipes.")
  expect player.say_all(win).ends_with("\nLand 1 more leaf in 1 swipe.")
  expect player.say("harder") == "Win this one first."
}

test "next and a number begin with the usual goal" {
  set_time_limit(120s)
  var player = Player(4)
  expect player.say_all(["n2 n", "f1 n", "b4 n"]).ends_with(win_line)
  expect player.say("HARDER").ends_with("\nLand 17 more leaves in 3 swipes.")

  (line, title, goal) = each(("thicket 4", "Thicket 4", 16), ("next", "Thicket 5", 14))
  reply = player.say(line)
  expect reply.starts_with("{title}\n")
    and reply.ends_with("\nLand {goal} more leaves in 3 swipes.")
}

test "a harder tangle still advises against greed, and its hints meet the new goal" {
  set_time_limit(120s)
  var player = Player(3, :tangle)
  reply = player.say_all(["c1 n", "o4 n", "a3 ne", "harder"])
  expect reply.starts_with("Go again, for 21 leaves this time.\n\nTangle 3\n")
  expect reply.ends_with("\nLand 21 more leaves in 3 swipes.")
  expect player.say_all(["g2 ne", "n3 ne", "c4 nw"])
    .ends_with("\n{greedy_advice}\nYou're out of swipes, and 2 leaves short. Type undo or restart.")

  _ = player.say("restart")
  player.expect_hints_to_land(21)
  expect player.say("tangle 3").ends_with("\nLand 20 more leaves in 3 swipes.")
}

test "harder changes nothing unless the game as it stands is won" {
  var player = Player(1)
  lines: List<Str> = each(
    [],
    ["d3 n"],
    ["d3 n", "g3 n"],
    ["a1 s", "a1 s"],
    ["d3 n", "f3 n", "undo"],
    ["d3 n", "f3 n", "restart"],
    ["d3 n", "f3 n", "harder"],
  )
  _ = player.say_all(lines)
  before = player
  expect player.say("harder") == "Win this one first." and player == before
}

test "a refused harder leaves the win to be had, and harder with more words is mistyped" {
  var player = Player(1)
  expect player.say_all(["d3 n", "f3 n", "undo", "harder", "f3 n"]).ends_with(win_line)
  won = player
  expect player.say("harder 2") == "Type a square and a direction, such as c4 ne, or type help."
  expect player == won
}

test "harder leaves the win as it is if no more leaves can be landed" {
  (number, series, most) = each((1, Series.thicket, 15), (2, :thicket, 11), (1, :tangle, 13))
  var player = Player(number, series)
  player.expect_hints_to_land(most)
  won = player
  expect player.say("harder") == refusal
  expect player == won and won.game().harvest() == most
}

// Finding a way to the new goal.

test "a harder puzzle is the same thicket, with a goal one leaf above the win" {
  usual = Puzzle(1)
  (second, goal) = each(("f3", 14), ("j1", 15))
  win = usual.game_after([swipe("d3", :n), swipe(second, :n)])
  harder = raise_goal(usual, win, none) else panic("it wasn't raised")
  expect harder.start == Game(usual.start.thicket, goal, 2)
  expect not wins(harder.start, win.swipes)
  expect_fair(harder)
}

test "in each puzzle of two swipes, the goal rises until no swipes could meet it, and no further" {
  set_time_limit(120s)
  var puzzle = Puzzle(each(1, 2), each(Series.all))
  while raise_goal(puzzle, puzzle.game_after(puzzle.solution), none) is some(harder) {
    expect_fair(harder)
    puzzle = harder
  }

  expect puzzle.game_after(puzzle.solution).harvest() == most_in_two_swipes(puzzle.start)
}

test "a goal is raised even if only the wide search can meet it" {
  set_time_limit(120s)
  usual = Puzzle(5)
  win = usual.game_after(play_best(Game(usual.start.thicket, 16, 3)).swipes)
  harder = raise_goal(usual, win, none) else panic("it wasn't raised")
  expect harder.start.goal == 17 and play_best(harder.start).outcome() != :won
  expect_fair(harder)
}

test "a changed swipe can win before the rest are made, even if they'd drop a nest" {
  start = Game(two_boughs(), 2, 2)
  (idle, reckless) = (swipe("a1", :s), swipe("g3", :n))
  run = win_by_one_change(start, [idle, reckless]) else panic("it found no way")
  expect run.size == 1 and wins(start, run)
}

test "one changed swipe doesn't win if it would take two" {
  start = Game(sketch(17, 4, ["a3 trunk", "a3 rr*", "q3 trunk", "q3 ll*"]), 2, 2)
  (left, idle) = (swipe("c3", :n), swipe("a1", :s))
  expect win_by_one_change(start, [left, idle]) is not none
  expect win_by_one_change(start, [idle, idle]) is none
}

test "harder raises the goal if changing one swipe would meet it" {
  set_time_limit(120s)
  var player = Player(9)
  expect player.say_all(["h8 se", "u2 n", "t8 ne", "a6 se", "harder"])
    .starts_with("Go again, for 30 leaves this time.\n")
  player.expect_hints_to_land(30)
}

// Earlier wins.

test "harder raises the goal if a win that was taken back landed more" {
  set_time_limit(120s)
  var player = Player(13, :tangle)
  expect player.say_all(["h8 se", "d8 sw", "r5 e", "n7 n"]).ends_with(win_line)
  expect player.game().harvest() == 38

  way_back: List<Str> = each(["restart"], ["undo", "undo", "undo", "undo"])
  _ = player.say_all(way_back)
  expect player.say_all(["r5 e", "d3 n", "d7 n", "j4 ne"]).ends_with(win_line)
  expect player.say("harder").starts_with("Go again, for 38 leaves this time.\n")
  player.expect_hints_to_land(38)
}

test "the best win is kept through a lesser one, undo, restart and harder" {
  var player = Player(1)
  _ = player.say_all(["d3 n", "k2 n"])
  best = player.game()
  for line in ["undo", "m5 w", "undo", "f3 n", "harder", "d3 n", "j1 n", "restart"] {
    _ = player.say(line)
    expect player.best_win() == best
  }
}

test "next and a number forget the earlier wins" {
  (line, number) = each(("next", 2), ("thicket 1", 1))
  var player = Player(1)
  _ = player.say_all(["d3 n", "k2 n", line])
  expect player == Player(number)
}

test "a harvest that dropped a nest is no earlier win" {
  var player = Player(1)
  expect player.say_all(["d3 n", "m5 w"]).contains("17 on the ground. Nests aloft: 0.")
  expect player.say_all(["undo", "k2 n"]).ends_with(win_line) and player.game().harvest() == 15
  expect player.say("harder") == refusal
  expect player.say_all(["restart", "d3 n", "f3 n", "harder"])
    .starts_with("Go again, for 14 leaves this time.\n")
}

test "a win in another puzzle is no earlier win" {
  var player = Player(1)
  expect player.say_all(["d3 n", "k2 n"]).ends_with(win_line) and player.game().harvest() == 15
  expect player.say_all(["tangle 1", "a1 n", "j3 n"]).ends_with(win_line)
  expect player.game().harvest() == 13 and player.say("harder") == refusal
}
