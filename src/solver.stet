// Looks for good swipes by a beam search. It can miss the best ones, so callers check what it
// finds.
import ./claws { Direction, Swipe }
import ./game { Game }
import ./rules { after_cut, leads_to, starts_inside }
import ./squares { Square }
import ./thicket { Thicket }

// How many positions are searched further after each swipe. A wide search misses less, but takes
// seconds in a large thicket.
const usual_beam = 6
pub const wide_beam = 200

// Plays on from this position, and returns the best game that it finds with no nest dropped. That's
// a win in as few swipes as it can, or else the largest harvest.
pub fn play_best(game: Game, beam_width: Size = usual_beam) -> Game {
  claim plays_on(game, result)

  var best = game, beam: List<Game> = [game]
  while beam.size > 0 and best.outcome() != :won {
    invariant plays_on(game, best) and every kept in beam { plays_on(game, kept) }

    var next = List<Game>()
    for position in beam {
      invariant every kept in next { plays_on(game, kept) }

      if position.outcome() != :playing { continue }
      for swipe in cutting_swipes(position.thicket) {
        // One more swipe from a game that's still being played is one that a player could make.
        invariant every kept in next { plays_on(game, kept) }

        admit(edit next, position.after(swipe), beam_width)
      }
    }

    if next.first() is some(leader) and leader.harvest() > best.harvest() { best = leader }
    beam = next
  }

  best
}

// The later game has the earlier one's swipes and perhaps more, which a player could really make.
pub spec fn plays_on(earlier: Game, later: Game) -> Bool {
  earlier.swipes.is_prefix_of(later.swipes) and every start: Game {
    if leads_to(start, earlier) { leads_to(start, later) }
  }
}

// Keeps the beam sorted with the largest harvest first. Games that have landed the same leaves
// count as one, or else the beam would fill up with slight variations of a single swipe.
fn admit(edit beam: List<Game>, take game: Game, beam_width: Size) {
  claim every kept in beam { kept == old game or (old beam).has(kept) }

  if game.outcome() == :nest_dropped { return }

  harvest = game.harvest()
  rank = beam.partition_point(other => other.harvest() >= harvest)
  if rank < beam_width and not beam.any(other => has_same_harvest(other.thicket, game.thicket)) {
    beam.insert(rank, game)
    beam.truncate(beam_width)
  }
}

fn has_same_harvest(a: Thicket, b: Thicket) -> Bool {
  for id, part in a.parts {
    if part.kind == :leaf and (part.square() is none) != (b.parts[id].square() is none) {
      return false
    }
  }

  true
}

// Lists one swipe for each set of parts that can be cut at once.
pub fn cutting_swipes(thicket: Thicket) -> List<Swipe> {
  claim every swipe in result { starts_inside(swipe, thicket) }
  claim every swipe: Swipe {
    if starts_inside(swipe, thicket) { is_covered(thicket, result, swipe) }
  }

  var swipes = List<Swipe>(), seen = Set<List<Size>>()
  for turns, direction in Direction.all {
    invariant are_listed(thicket, seen, swipes) and covers_up_to(thicket, swipes, turns, 1, 1)

    for row in 1..=thicket.height {
      invariant are_listed(thicket, seen, swipes) and covers_up_to(thicket, swipes, turns, row, 1)

      for column in 1..=thicket.width {
        invariant are_listed(thicket, seen, swipes)
        invariant covers_up_to(thicket, swipes, turns, row, column)

        swipe = Swipe { start: Square { column, row }, direction }
        crossed = crossed_parts(thicket, swipe)
        if crossed.size > 0 and not seen.has(crossed) {
          seen.add(crossed)
          swipes.push(swipe)
        }
      }
    }
  }

  swipes
}

// The swipe cuts nothing, or else just what one of those in the list does.
pub spec fn is_covered(thicket: Thicket, swipes: [Swipe], swipe: Swipe) -> Bool {
  cut = after_cut(thicket.parts, swipe)
  cut == thicket.parts or any listed in swipes { after_cut(thicket.parts, listed) == cut }
}

// Every swipe that comes before this direction, row and column is covered.
spec fn covers_up_to(thicket: Thicket, swipes: [Swipe], turns: Int, row: Int, column: Int) -> Bool {
  every swipe: Swipe {
    is_earlier = (Int(swipe.direction), swipe.start.row, swipe.start.column) < (turns, row, column)
    if starts_inside(swipe, thicket) and is_earlier { is_covered(thicket, swipes, swipe) }
  }
}

// Each of these sets of parts is what one of the swipes cuts.
spec fn are_listed(thicket: Thicket, seen: Set<List<Size>>, swipes: [Swipe]) -> Bool {
  every ids in seen {
    any listed in swipes { cuts_just(thicket, listed, ids) }
  }
}

spec fn cuts_just(thicket: Thicket, swipe: Swipe, ids: [Size]) -> Bool {
  every id, part in thicket.parts {
    ids.has(id) == (part.kind != :trunk and rules.is_crossed(part, swipe))
  }
}

fn crossed_parts(thicket: Thicket, swipe: Swipe) -> List<Size> {
  claim cuts_just(thicket, swipe, result)

  var ids = List<Size>()
  for id, part in thicket.parts {
    if part.kind != :trunk and part.square() is some(square) and swipe.crosses(square) {
      ids.push(id)
    }
  }

  ids
}
