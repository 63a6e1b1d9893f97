// Looks for good swipes by a beam search. It can miss the best ones, so callers check what it
// finds.
import ./claws { Direction, Swipe }
import ./game { Game }
import ./rules { leads_to, starts_inside }
import ./squares { Square }
import ./thicket { Thicket }

const beam_width = 6  // how many positions are searched further after each swipe

// Plays on from this position, and returns the best game that it finds with no nest dropped. That's
// a win in as few swipes as it can, or else the largest harvest.
pub fn play_best(game: Game) -> Game {
  claim plays_on(game, result)

  var best = game, beam: List<Game> = [game]
  while beam.size > 0 and best.outcome() != :won {
    invariant plays_on(game, best) and every kept in beam { plays_on(game, kept) }

    var next = List<Game>()
    for position in beam {
      invariant every kept in next { plays_on(game, kept) }

      if position.outcome() != :playing { continue }
      for swipe in cutting_swipes(position.thicket) {
        invariant every kept in next { plays_on(game, kept) }

        admit(edit next, position.after(swipe))
      }
    }

    if next.first() is some(leader) and leader.harvest() > best.harvest() { best = leader }
    beam = next
  }

  best
}

// The later game has the earlier one's swipes and perhaps more, which a player could really make.
pub spec fn plays_on(earlier: Game, later: Game) -> Bool {
  earlier.swipes.is_prefix_of(later.swipes) and every start: Game {
    if leads_to(start, earlier) { leads_to(start, later) }
  }
}

// Keeps the beam sorted with the largest harvest first. Games that have landed the same leaves
// count as one, or else the beam would fill up with slight variations of a single swipe.
fn admit(edit beam: List<Game>, take game: Game) {
  claim every kept in beam { kept == old game or (old beam).has(kept) }

  if game.outcome() == :nest_dropped { return }

  harvest = game.harvest()
  rank = beam.count(other => other.harvest() >= harvest)
  if rank < beam_width and not beam.any(other => has_same_harvest(other.thicket, game.thicket)) {
    beam.insert(rank, game)
    beam.truncate(beam_width)
  }
}

fn has_same_harvest(a: Thicket, b: Thicket) -> Bool {
  for id, part in a.parts {
    if part.kind == :leaf and (part.square() is none) != (b.parts[id].square() is none) {
      return false
    }
  }

  true
}

// Lists one swipe for each set of parts that can be cut at once.
pub fn cutting_swipes(thicket: Thicket) -> List<Swipe> {
  claim every swipe in result { starts_inside(swipe, thicket) }

  var swipes = List<Swipe>(), seen = Set<List<Size>>()
  for direction in Direction.all {
    for row in 1..=thicket.height {
      for column in 1..=thicket.width {
        swipe = Swipe { start: Square { column, row }, direction }
        crossed = crossed_parts(thicket, swipe)
        if crossed.size > 0 and not seen.has(crossed) {
          seen.add(crossed)
          swipes.push(swipe)
        }
      }
    }
  }

  swipes
}

fn crossed_parts(thicket: Thicket, swipe: Swipe) -> List<Size> {
  var ids = List<Size>()
  for id, part in thicket.parts {
    if part.kind != :trunk and part.square() is some(square) and swipe.crosses(square) {
      ids.push(id)
    }
  }

  ids
}
