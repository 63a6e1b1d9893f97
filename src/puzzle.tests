import ./claws { Direction }
import ./sketch { at, sketch }

fn expect_fair(number: Number) {
  puzzle = Puzzle(number)
  start = puzzle.start
  expect start.outcome() == :playing and start.harvest() == 0 and start.swipes.is_empty()
  expect start.thicket.aloft(:nest) >= 1

  var thicket = copy start.thicket
  for swipe in puzzle.solution {
    thicket.cut(swipe)
    thicket.settle()
  }

  expect puzzle.solution.size <= start.swipe_limit
  expect thicket.on_ground(:leaf) >= start.goal
  expect thicket.aloft(:nest) == start.thicket.aloft(:nest)
}

test "each thicket can be harvested within its limit, with every nest aloft" {
  set_time_limit(120s)
  expect_fair(each(1, 2, 3, 4, 5, 6, 7, 1000, Int.max_value()))
}

test "a number always gives the same thicket, and the next number another" {
  expect Puzzle(1) == Puzzle(1)
  expect Puzzle(1).start != Puzzle(2).start
}

fn swipe(start: Str, direction: Direction) -> Swipe { Swipe { start: at(start), direction } }

test "the check of a solution rejects each way of not winning" {
  start = Game(sketch(9, 4, ["e3 trunk", "e3 llll*", "b3 u*", "e3 rrrr*", "h3 u@"]), 2, 2)
  (good, idle, reckless) = (swipe("c3", :n), swipe("a1", :s), swipe("g3", :n))
  expect wins(start, [good]) and wins(start, [idle, good])
  expect not wins(start, []) and not wins(start, [idle])
  expect not wins(start, [idle, idle, good])
  expect not wins(start, [reckless, good]) and not wins(start, [swipe("d3", :n)])
  expect not wins(start, [swipe("c5", :s)])  // This begins above the thicket.
}
