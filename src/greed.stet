// What comes of always taking the largest safe harvest. Unlike the solver, this misses nothing.
import ./claws { Swipe }
import ./rules { after_swipe }
import ./solver { cutting_swipes }
import ./thicket { Thicket }

// Ties multiply with each swipe. A thicket with more than this is quicker to replace than to
// search. Changing it changes the tangles.
const max_positions = 6

// Returns the most leaves that any run of greedy swipes lands, or none if too many of them tie.
pub fn best_greedy_harvest(start: Thicket, swipe_limit: Size) -> Size? {
  var positions: List<Thicket> = [start], best = start.on_ground(:leaf)
  for _ in 0..swipe_limit {
    if positions.size > max_positions { return none }

    var next = List<Thicket>()
    for position in positions {
      (harvest, swipes) = greedy_swipes(position)

      // If no leaf can land, every safe swipe ties, even one that cuts nothing.
      if harvest == position.on_ground(:leaf) { return none }

      best = max(best, harvest)
      for swipe in swipes { next.push_unique(swiped(position, swipe)) }
    }

    positions = next
  }

  best
}

// Says whether each of these swipes is greedy when its turn comes.
pub fn are_all_greedy(start: Thicket, swipes: [Swipe]) -> Bool {
  var position = start
  for swipe in swipes {
    (most, _) = greedy_swipes(position)
    position = swiped(position, swipe)
    is_safe = start.has(swipe.start) and position.on_ground(:nest) == 0
    if not is_safe or position.on_ground(:leaf) < most { return false }
  }

  true
}

// Returns how many leaves are on the ground after a greedy swipe, and one such swipe for each set
// of parts that they cut.
fn greedy_swipes(thicket: Thicket) -> (Size, List<Swipe>) {
  var most = thicket.on_ground(:leaf), ties = List<Swipe>()
  for swipe in cutting_swipes(thicket) {
    end = swiped(thicket, swipe)
    harvest = end.on_ground(:leaf)
    if end.on_ground(:nest) > 0 or harvest < most { continue }
    if harvest > most { ties.clear() }
    most = harvest
    ties.push(swipe)
  }

  (most, ties)
}

fn swiped(thicket: Thicket, swipe: Swipe) -> Thicket {
  claim result.parts == after_swipe(thicket.parts, swipe)
  claim result.width == thicket.width and result.height == thicket.height

  var end = copy thicket
  end.cut(swipe)
  end.settle()
  end
}
