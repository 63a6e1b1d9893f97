// Works out the swipe that `hint` suggests. A puzzle's solution is its hinted swipes.
import ./claws { Swipe }
import ./game { Game }
import ./puzzle { Puzzle }
import ./replay { wins }
import ./rules { can_finish_with, is_solution, leads_to }
import ./solver { play_best }
import ./variations { arrangements }

// Returns the next swipe of a way to win, or none if it can't find one.
pub fn find_hint(puzzle: Puzzle, game: Game) -> Swipe? {
  proved require leads_to(puzzle.start, game)

  // A hint never misleads. After the swipe that it gives, the thicket can still be won.
  claim if result is some(swipe) {
    any swipes: [Swipe] {
      is_solution(puzzle.start, swipes) and (game.swipes + [swipe]).is_prefix_of(swipes)
    }
  }

  // A player who follows the hints from the start always gets another, until they've won.
  claim if game.swipes.is_prefix_of(puzzle.solution) {
    if result is some(swipe) {
      game.outcome() == :playing and (game.swipes + [swipe]).is_prefix_of(puzzle.solution)
    } else {
      game.outcome() == :won
    }
  }

  // If some of the hinted swipes would win from here, there's a hint, and after it they still
  // would. So there's always another, until the player has won.
  claim if game.outcome() == :playing
      and can_finish_with(puzzle.start, game.swipes, puzzle.solution) {
    result is some(swipe) and can_finish_with(puzzle.start, game.swipes + [swipe], puzzle.solution)
  }

  made = game.swipes.size
  if game.swipes == puzzle.solution.first_items(made) {
    proof finishes_after_first(puzzle.start, game.swipes, puzzle.solution[made..], puzzle.solution)
    return puzzle.solution.get(made)
  }

  // The hinted swipes come before the search, which could lead to where they no longer win. The
  // shortest run of them wastes no swipe.
  runs = arrangements(puzzle.solution).filter(run => wins(puzzle.start, copy game.swipes + run))
  if runs.min_by(run => run.size) is some(shortest) {
    proof finishes_after_first(puzzle.start, game.swipes, shortest, puzzle.solution)
    return shortest.first()
  }

  best = play_best(game)
  if best.outcome() == :won { best.swipes.get(made) } else { none }
}

// After the first swipe of a winning run, the rest of it still wins.
proof fn finishes_after_first(start: Game, made: [Swipe], run: [Swipe], known: [Swipe]) {
  require rules.is_drawn_from(run, known) and is_solution(start, made + run)
  claim if run.first() is some(first) { can_finish_with(start, made + [first], known) }

  if run.first() is some(first) { prove made + [first] + run[1..] == made + run }
}
