// The swipes that a player has to choose from, with the repeats left out. The list misses nothing,
// which greed.stet relies on.
import ./claws { Direction, Swipe }
import ./rules { after_cut, starts_inside }
import ./squares { Square }
import ./thicket { Thicket }

// Lists one swipe for each set of parts, other than trunks, that the claws can cross at once. A
// leaf or a nest that's already loose counts too, so a swipe that's listed may cut nothing. The
// search breaks ties by this list, so changing it or its order changes the puzzles and the hints.
pub fn distinct_swipes(thicket: Thicket) -> List<Swipe> {
  claim every swipe in result { starts_inside(swipe, thicket) }
  claim every swipe: Swipe {
    if starts_inside(swipe, thicket) { is_covered(thicket, result, swipe) }
  }

  var swipes = List<Swipe>(), seen = Set<List<Size>>()
  for turns, direction in Direction.all {
    invariant are_listed(thicket, seen, swipes) and covers_up_to(thicket, swipes, turns, 1, 1)

    for row in 1..=thicket.height {
      invariant are_listed(thicket, seen, swipes) and covers_up_to(thicket, swipes, turns, row, 1)

      for column in 1..=thicket.width {
        invariant are_listed(thicket, seen, swipes)
        invariant covers_up_to(thicket, swipes, turns, row, column)

        swipe = Swipe { start: Square { column, row }, direction }
        crossed = crossed_parts(thicket, swipe)
        if crossed.size > 0 and not seen.has(crossed) {
          seen.add(crossed)
          swipes.push(swipe)
        }
      }
    }
  }

  swipes
}

// The swipe cuts nothing, or else just what one of those in the list does.
pub spec fn is_covered(thicket: Thicket, swipes: [Swipe], swipe: Swipe) -> Bool {
  cut = after_cut(thicket.parts, swipe)
  cut == thicket.parts or any listed in swipes { after_cut(thicket.parts, listed) == cut }
}

// Every swipe that comes before this direction, row and column is covered.
spec fn covers_up_to(thicket: Thicket, swipes: [Swipe], turns: Int, row: Int, column: Int) -> Bool {
  every swipe: Swipe {
    is_earlier = (Int(swipe.direction), swipe.start.row, swipe.start.column) < (turns, row, column)
    if starts_inside(swipe, thicket) and is_earlier { is_covered(thicket, swipes, swipe) }
  }
}

// Each of these sets of parts is what one of the swipes crosses.
spec fn are_listed(thicket: Thicket, seen: Set<List<Size>>, swipes: [Swipe]) -> Bool {
  every ids in seen {
    any listed in swipes { crosses_just(thicket, listed, ids) }
  }
}

spec fn crosses_just(thicket: Thicket, swipe: Swipe, ids: [Size]) -> Bool {
  every id, part in thicket.parts {
    ids.has(id) == (part.kind != :trunk and rules.is_crossed(part, swipe))
  }
}

fn crossed_parts(thicket: Thicket, swipe: Swipe) -> List<Size> {
  claim crosses_just(thicket, swipe, result)

  var ids = List<Size>()
  for id, part in thicket.parts {
    if part.kind != :trunk and part.square() is some(square) and swipe.crosses(square) {
      ids.push(id)
    }
  }

  ids
}
