import random
import ./growth { grow }
import ./puzzle { Puzzle }
import ./sketch { bough_with_nest, sketch }
import ./swipes { every_swipe, out_of_reach }

test "gives up a leaf to spare a nest" {
  best = play_best(Game(bough_with_nest(), 3, 1))
  expect best.harvest() == 2 and best.thicket.aloft(:nest) == 1
}

test "stops as soon as it has won" {
  best = play_best(Game(sketch(5, 4, ["a3 trunk", "a3 rrrr*"]), 1, 3))
  expect best.outcome() == :won and best.swipes.size == 1
}

test "returns its largest harvest if it can't win" {
  best = play_best(Game(sketch(5, 4, ["a3 trunk", "a3 rrrr*"]), 2, 3))
  expect best.harvest() == 1 and best.outcome() == :playing
}

test "with one swipe, no safe swipe beats the one that it finds" (seed: Int) {
  var rng = random.new(seed)
  thicket = grow(:small, edit rng)
  game = Game(thicket, out_of_reach, 1)
  var most = 0
  for swipe in every_swipe(thicket) {
    end = game.after(swipe)
    if end.thicket.on_ground(:nest) == 0 { most = max(most, end.harvest()) }
  }

  expect play_best(game).harvest() == most
}

test "a wide search finds a win that the usual one misses" {
  set_time_limit(120s)
  game = Game(Puzzle(5).start.thicket, 17, 3)
  expect play_best(game).harvest() == 16
  expect play_best(game, wide_beam).outcome() == :won
}
