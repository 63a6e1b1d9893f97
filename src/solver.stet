// Looks for good swipes by a beam search. It can miss the best ones, so callers check what it
// finds.
import ./choices { distinct_swipes }
import ./game { Game }
import ./rules { leads_to }
import ./thicket { Thicket }

// How many positions are searched further after each swipe. A wide search misses less, but takes
// seconds in a large thicket.
pub const usual_beam = 6
pub const wide_beam = 200

// Plays on from this position, and returns the best game that it finds with no nest dropped. That's
// a win in as few swipes as it can, or else the largest harvest.
pub fn play_best(game: Game, beam_width: Size = usual_beam) -> Game {
  claim plays_on(game, result)

  var best = game, beam: List<Game> = [game]
  while beam.size > 0 and best.outcome() != :won {
    invariant plays_on(game, best) and every kept in beam { plays_on(game, kept) }

    var next = List<Game>()
    for position in beam {
      invariant every kept in next { plays_on(game, kept) }

      if position.outcome() != :playing { continue }
      for swipe in distinct_swipes(position.thicket) {
        // One more swipe from a game that's still being played is one that a player could make.
        invariant every kept in next { plays_on(game, kept) }

        admit(edit next, position.after(swipe), beam_width)
      }
    }

    if next.first() is some(leader) and leader.harvest() > best.harvest() { best = leader }
    beam = next
  }

  best
}

// The later game has the earlier one's swipes and perhaps more, which a player could really make.
pub spec fn plays_on(earlier: Game, later: Game) -> Bool {
  earlier.swipes.is_prefix_of(later.swipes) and every start: Game {
    if leads_to(start, earlier) { leads_to(start, later) }
  }
}

// Keeps the beam sorted with the largest harvest first. Games that have landed the same leaves
// count as one, or else the beam would fill up with slight variations of a single swipe.
fn admit(edit beam: List<Game>, take game: Game, beam_width: Size) {
  claim every kept in beam { kept == old game or (old beam).has(kept) }

  if game.outcome() == :nest_dropped { return }

  harvest = game.harvest()
  rank = beam.partition_point(other => other.harvest() >= harvest)
  if rank < beam_width and not beam.any(other => has_same_harvest(other.thicket, game.thicket)) {
    beam.insert(rank, game)
    beam.truncate(beam_width)
  }
}

fn has_same_harvest(a: Thicket, b: Thicket) -> Bool {
  for id, part in a.parts {
    if part.kind == :leaf and (part.square() is none) != (b.parts[id].square() is none) {
      return false
    }
  }

  true
}
