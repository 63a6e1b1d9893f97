// Numbered puzzles. Each is a random thicket, with a goal that's known to be within reach.
import random
import ./choices { distinct_swipes }
import ./claws { Swipe }
import ./game { Game }
import ./greed { best_greedy_harvest }
import ./growth { Scale, grow }
import ./replay { swipes_to_win, wins }
import ./rules { after_swipe, can_make, is_solution, leads_to, leaves_landed }
import ./solver { play_best, wide_beam }
import ./variations { single_changes }

pub type Number = Int where it >= 1

// Greedy swipes can win an ordinary thicket, but never a tangle.
pub table Series | title: Str {
  thicket        | "Thicket"
  tangle         | "Tangle"
}

// An ordinary thicket's goal is a little below the best harvest that was found, to leave more than
// one way to win.
const goal_percent = 90

pub type Puzzle {
  pub readonly series: Series,
  pub readonly number: Number,
  pub readonly usual_goal: Size,  // the start's goal, until the player asks for a harder one
  pub readonly start: Game,
  pub readonly solution: List<Swipe>,
}
  // Every thicket can be harvested within its swipe limit without dropping a nest.
  claim is_solution(@start, @solution)
  claim @start.swipes.is_empty()
  // At the start, everything is aloft and joined to a trunk.
  claim rules.is_uncut(@start.thicket.parts) and rules.is_at_rest(@start.thicket.parts)
  // Later thickets have more nests and more swipes.
  claim (@start.thicket.parts.count(part => part.kind == :nest), @start.swipe_limit)
    == if @number <= 2 { (1, 2) } else if @number <= 5 { (2, 3) } else { (4, 4) }
  claim @start.goal >= @usual_goal
  claim if @start.goal == @usual_goal { @solution.size == @start.swipe_limit }
  // Of all the swipes that a player could open with, those that land the most leaves drop a nest.
  claim rules.do_richest_openings_drop_a_nest(@start.thicket)
  // A tangle's usual goal is one leaf more than the most that any run of greedy swipes lands.
  claim if @series == :tangle {
    rules.is_best_greedy_harvest(@start.thicket, @start.swipe_limit, @usual_goal - 1)
  }

// No run of greedy swipes wins a tangle, however ties are broken.
pub proof fn greed_never_wins(tangle: Puzzle, swipes: [Swipe]) {
  require tangle.series == :tangle and rules.is_greedy_run(tangle.start.thicket, swipes)
  claim not is_solution(tangle.start, swipes)
}

table scale_of(number: Number) -> Scale {
  1..=2 => :small
  3..=5 => :medium
  else  => :large
}

table swipe_limit_of(scale: Scale) -> Size {
  :small  => 2
  :medium => 3
  :large  => 4
}

// In each series, the same number always gives the same puzzle.
pub fn Puzzle.new(number: Number, series: Series = :thicket) -> Puzzle {
  claim result.number == number and result.series == series
  claim result.start.goal == result.usual_goal

  scale = scale_of(number)
  var rng = random.new(match series {
    :thicket => number
    :tangle => -number
  })

  loop {
    thicket = grow(scale, edit rng)
    proof rules.uncut_is_at_rest(thicket.parts)
    unreachable = Game(thicket, thicket.leaves_grown + 1, swipe_limit_of(scale))
    if thicket.aloft(:nest) != scale.nests or not is_richest_opening_unsafe(unreachable) {
      continue
    }

    goal = match series {
      :thicket => play_best(unreachable).harvest() * goal_percent / 100
      :tangle => (best_greedy_harvest(thicket, swipe_limit_of(scale)) else continue) + 1
    }

    start = Game(thicket, goal, swipe_limit_of(scale))
    solution = play_best(start).swipes

    // A thicket that the search wins with a swipe to spare is too easy.
    if solution.size == start.swipe_limit and wins(start, solution) {
      return Puzzle { series, number, usual_goal: goal, start, solution }
    }
  }
}

// Returns this puzzle with a goal of one leaf more than the win landed. Every puzzle has to be
// winnable, so it returns none if it can't find a way to land that many.
pub fn Puzzle.harder(self, win: Game, best_win: Game? = none) -> Puzzle? {
  proved require leads_to(@start, win) and win.outcome() == :won
  proved require if best_win is some(best) { rules.is_safe_harvest(@start, best) }

  // The goal goes up by one leaf from the win, and nothing else about the start changes.
  claim if result is some(harder) {
    harder.start.goal == leaves_landed(win.thicket.parts) + 1
      and harder.start.thicket == @start.thicket
      and harder.start.swipe_limit == @start.swipe_limit
      and (harder.series, harder.number, harder.usual_goal) == (@series, @number, @usual_goal)
  }

  // The swipes that just won no longer win, and nor does the game end before they're all made.
  claim if result is some(harder) {
    not is_solution(harder.start, win.swipes) and can_make(harder.start, win.swipes)
  }

  // It's never refused if the swipes that just won, with one of them changed, would meet the goal.
  spec raised = Game(@start.thicket, win.harvest() + 1, @start.swipe_limit)
  claim every run: [Swipe] {
    if rules.is_one_change_from(run, win.swipes) and is_solution(raised, run) { result is not none }
  }

  // Nor is it refused if an earlier win landed more.
  claim if best_win is some(best) and best.harvest() > win.harvest() { result is not none }

  // The solution is what the hints give. The searches come first, so that the hints for a goal
  // depend on how the player came to it only where the searches fail.
  start = Game(@start.thicket, win.harvest() + 1, @start.swipe_limit)
  var solution = play_best(start).swipes
  if not wins(start, solution) { solution = play_best(start, wide_beam).swipes }
  if not wins(start, solution) and best_win is some(best) { solution = best.swipes }
  if not wins(start, solution) { solution = try win_by_one_change(start, win.swipes) }

  Puzzle { ..self, start, solution }
}

// Returns a way to win that's these swipes with one of them changed, or none if there's none.
fn win_by_one_change(start: Game, swipes: [Swipe]) -> List<Swipe>? {
  claim if result is some(run) { is_solution(start, run) }
  claim every run: [Swipe] {
    if rules.is_one_change_from(run, swipes) and is_solution(start, run) { result is not none }
  }

  for changed in single_changes(swipes, start.thicket) {
    if swipes_to_win(start, changed) is some(count) { return changed[..count] }
  }

  none
}

// Says whether, of all the opening swipes, each that lands the most leaves drops a nest.
fn is_richest_opening_unsafe(start: Game) -> Bool {
  spec parts = start.thicket.parts
  proved require rules.is_uncut(parts)
  claim if result { rules.do_richest_openings_drop_a_nest(start.thicket) }

  swipes = distinct_swipes(start.thicket)
  var most_safely = 0, most = 0
  for tried, swipe in swipes {
    invariant most == 0
      or any richest in swipes { leaves_landed(after_swipe(parts, richest)) == most }
    invariant most_safely >= 0 and every safe in swipes[..tried] {
      end = after_swipe(parts, safe)
      if rules.is_every_nest_aloft(end) { leaves_landed(end) <= most_safely }
    }

    next = start.after(swipe)
    most = max(most, next.harvest())
    if next.outcome() != :nest_dropped { most_safely = max(most_safely, next.harvest()) }
  }

  // A swipe that isn't listed may cut nothing, and then it lands nothing.
  proof rules.uncut_is_at_rest(parts)
  prove rules.settled(parts) == parts and leaves_landed(parts) == 0
  most > most_safely
}
