import random
import ./growth { grow }
import ./sketch { bough_with_nest, sketch }
import ./swipes { every_swipe, played, swipe }

pub fn all_greedy_swipes(thicket: Thicket) -> List<Swipe> {
  var safe = List<(Swipe, Int)>()
  for swipe in every_swipe(thicket) {
    end = played(thicket, [swipe])
    if end.on_ground(:nest) == 0 { safe.push((swipe, end.on_ground(:leaf))) }
  }

  most = safe.map(((_, leaves)) => leaves).max()
  safe.filter(((_, leaves)) => leaves == most).map(((swipe, _)) => swipe)
}

// Returns the harvest of each position that so many greedy swipes can lead to.
pub fn greedy_harvests(start: Thicket, swipe_count: Size) -> List<Int> {
  var positions: List<Thicket> = [start]
  for _ in 0..swipe_count {
    var next = List<Thicket>()
    for position in positions {
      for swipe in all_greedy_swipes(position) { next.push_unique(played(position, [swipe])) }
    }

    positions = next
  }

  positions.map(position => position.on_ground(:leaf))
}

test "the best greedy harvest is what trying every swipe finds" (seed: Int) {
  var rng = random.new(seed)
  thicket = grow(:small, edit rng)
  best = best_greedy_harvest(thicket, 2) else return
  expect best == greedy_harvests(thicket, 2).max()
}

test "a greedy swipe gives up a leaf to spare a nest" {
  thicket = bough_with_nest()
  expect best_greedy_harvest(thicket, 1) == 2
}

test "there's no answer once every safe swipe ties at no leaves" {
  thicket = sketch(3, 3, ["a3 trunk", "a3 r*"])
  expect best_greedy_harvest(thicket, 1) == 1
  expect best_greedy_harvest(thicket, 2) is none
}

test "a swipe is called greedy just when trying every swipe says so" (seed: Int) {
  var rng = random.new(seed)
  start = grow(:small, edit rng)
  first = rng.choice(all_greedy_swipes(start)) else panic("some swipe is safe")
  middle = played(start, [first])
  greedy = all_greedy_swipes(middle)
  others = distinct_swipes(middle)
  for second in [greedy[rng.below(greedy.size)], others[rng.below(others.size)]] {
    expect are_all_greedy(start, [first, second]) == greedy.has(second)
  }
}

test "swipes that tie at no leaves are all greedy, even one that cuts nothing" {
  thicket = sketch(3, 3, ["a3 trunk", "a3 rr*"])
  (harvest, idle, chip) = (swipe("c3", :n), swipe("a1", :s), swipe("b3", :n))
  expect are_all_greedy(thicket, [harvest, each(idle, chip), idle])
  expect not are_all_greedy(thicket, [idle, harvest])
}

test "a swipe that drops a nest isn't greedy, however many leaves it lands" {
  thicket = bough_with_nest()
  reckless = swipe("b3", :n)
  expect played(thicket, [reckless]).on_ground(:leaf) == 3
  expect not are_all_greedy(thicket, [reckless])
}
