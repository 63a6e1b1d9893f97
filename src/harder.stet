// Raises the goal of a puzzle that has been won, for `harder`.
import ./claws { Swipe }
import ./game { Game }
import ./puzzle { Puzzle }
import ./replay { swipes_to_win, wins }
import ./rules { can_make, is_solution, leads_to, leaves_landed }
import ./solver { play_best, usual_beam, wide_beam }
import ./variations { single_changes }

// Returns the puzzle with a goal of one leaf more than the win landed. Every puzzle has to be
// winnable, so it returns none if it can't find a way to land that many.
pub fn raise_goal(puzzle: Puzzle, win: Game, best_win: Game?) -> Puzzle? {
  proved require leads_to(puzzle.start, win) and win.outcome() == :won
  proved require if best_win is some(best) { rules.is_safe_harvest(puzzle.start, best) }

  // The goal goes up by one leaf from the win, and nothing else about the start changes.
  claim if result is some(harder) {
    harder.start.goal == leaves_landed(win.thicket.parts) + 1
      and harder.start.thicket == puzzle.start.thicket
      and harder.start.swipe_limit == puzzle.start.swipe_limit
      and (harder.series, harder.number, harder.usual_goal)
        == (puzzle.series, puzzle.number, puzzle.usual_goal)
  }

  // The swipes that just won no longer win, and nor does the game end before they're all made.
  claim if result is some(harder) {
    not is_solution(harder.start, win.swipes) and can_make(harder.start, win.swipes)
  }

  // It's never refused if the swipes that just won, with one of them changed, would meet the goal.
  spec raised = Game(puzzle.start.thicket, win.harvest() + 1, puzzle.start.swipe_limit)
  claim every run: [Swipe] {
    if rules.is_one_change_from(run, win.swipes) and is_solution(raised, run) { result is not none }
  }

  // Nor is it refused if an earlier win landed more.
  claim if best_win is some(best) and best.harvest() > win.harvest() { result is not none }

  // There are four ways to the goal, and the first that works becomes the hints. The searches come
  // first, so that the hints for a goal depend on how the player came to it only where they fail.
  start = Game(puzzle.start.thicket, win.harvest() + 1, puzzle.start.swipe_limit)
  solution = win_by_search(start, usual_beam)
    else win_by_search(start, wide_beam)
    else win_as_before(start, best_win)
    else win_by_one_change(start, win.swipes)
    else return none

  puzzle.with_goal(start.goal, solution)
}

// Returns the way to win that the search finds, if it finds one.
fn win_by_search(start: Game, beam_width: Size) -> List<Swipe>? {
  swipes = play_best(start, beam_width).swipes
  if wins(start, swipes) { swipes } else { none }
}

// Returns the swipes of the best earlier win, if they'd win at this goal too.
fn win_as_before(start: Game, best_win: Game?) -> List<Swipe>? {
  best = try best_win
  if wins(start, best.swipes) { best.swipes } else { none }
}

// Returns a way to win that's these swipes with one of them changed, or none if there's none.
fn win_by_one_change(start: Game, swipes: [Swipe]) -> List<Swipe>? {
  claim if result is some(run) { is_solution(start, run) }
  claim every run: [Swipe] {
    if rules.is_one_change_from(run, swipes) and is_solution(start, run) { result is not none }
  }

  for changed in single_changes(swipes, start.thicket) {
    if swipes_to_win(start, changed) is some(count) { return changed[..count] }
  }

  none
}
