// Numbered puzzles. Each is a random thicket, with a goal that's known to be within reach.
import random
import ./choices { distinct_swipes }
import ./claws { Swipe }
import ./game { Game }
import ./greed { best_greedy_harvest }
import ./growth { Scale, grow }
import ./replay { wins }
import ./rules { after_swipe, is_solution, leaves_landed }
import ./solver { play_best }

pub type Number = Int where it >= 1

// Greedy swipes can win an ordinary thicket, but never a tangle.
pub table Series | title: Str {
  thicket        | "Thicket"
  tangle         | "Tangle"
}

// An ordinary thicket's goal is a little below the best harvest that was found, to leave more than
// one way to win.
const goal_percent = 90

pub type Puzzle {
  pub readonly series: Series,
  pub readonly number: Number,
  pub readonly usual_goal: Size,  // the start's goal, until the player asks for a harder one
  pub readonly start: Game,
  pub readonly solution: List<Swipe>,
}
  // Every thicket can be harvested within its swipe limit without dropping a nest.
  claim is_solution(@start, @solution)
  claim @start.swipes.is_empty()
  // At the start, everything is aloft and joined to a trunk.
  claim rules.is_uncut(@start.thicket.parts) and rules.is_at_rest(@start.thicket.parts)
  // Later thickets have more nests and more swipes.
  claim (@start.thicket.parts.count(part => part.kind == :nest), @start.swipe_limit)
    == if @number <= 2 { (1, 2) } else if @number <= 5 { (2, 3) } else { (4, 4) }
  claim @start.goal >= @usual_goal
  claim if @start.goal == @usual_goal { @solution.size == @start.swipe_limit }
  // Of all the swipes that a player could open with, those that land the most leaves drop a nest.
  claim rules.do_richest_openings_drop_a_nest(@start.thicket)
  // A tangle's usual goal is one leaf more than the most that any run of greedy swipes lands.
  claim if @series == :tangle {
    rules.is_best_greedy_harvest(@start.thicket, @start.swipe_limit, @usual_goal - 1)
  }

// No run of greedy swipes wins a tangle, however ties are broken.
pub proof fn greed_never_wins(tangle: Puzzle, swipes: [Swipe]) {
  require tangle.series == :tangle and rules.is_greedy_run(tangle.start.thicket, swipes)
  claim not is_solution(tangle.start, swipes)
}

table scale_of(number: Number) -> Scale {
  1..=2 => :small
  3..=5 => :medium
  else  => :large
}

table swipe_limit_of(scale: Scale) -> Size {
  :small  => 2
  :medium => 3
  :large  => 4
}

// Numbers are positive, so negating a tangle's gives it a seed that no thicket has. Otherwise
// tangle N could have the branches of thicket N. Changing a seed changes its puzzle.
fn seed_of(number: Number, series: Series) -> Int {
  match series {
    :thicket => number
    :tangle => -number
  }
}

// In each series, the same number always gives the same puzzle.
pub fn Puzzle.new(number: Number, series: Series = :thicket) -> Puzzle {
  claim result.number == number and result.series == series
  claim result.start.goal == result.usual_goal

  scale = scale_of(number)
  var rng = random.new(seed_of(number, series))

  loop {
    thicket = grow(scale, edit rng)
    proof rules.uncut_is_at_rest(thicket.parts)

    // The goal isn't known yet, and a game stops once it's won. With a goal of more leaves than
    // there are, the search plays on for the largest harvest.
    unwinnable = Game(thicket, thicket.leaves_grown + 1, swipe_limit_of(scale))
    if thicket.aloft(:nest) != scale.nests or not is_richest_opening_unsafe(unwinnable) { continue }

    goal = match series {
      :thicket => play_best(unwinnable).harvest() * goal_percent / 100
      :tangle => (best_greedy_harvest(thicket, swipe_limit_of(scale)) else continue) + 1
    }

    start = Game(thicket, goal, swipe_limit_of(scale))
    solution = play_best(start).swipes

    // A thicket that the search wins with a swipe to spare is too easy.
    if solution.size == start.swipe_limit and wins(start, solution) {
      return Puzzle { series, number, usual_goal: goal, start, solution }
    }
  }
}

// Returns this puzzle with a goal above its usual one, which the solution meets.
pub fn Puzzle.with_goal(self, goal: Size, take solution: List<Swipe>) -> Puzzle {
  proved require goal > @usual_goal
  proved require is_solution(Game(@start.thicket, goal, @start.swipe_limit), solution)

  Puzzle { ..self, start: Game(@start.thicket, goal, @start.swipe_limit), solution }
}

// Says whether, of all the opening swipes, each that lands the most leaves drops a nest.
fn is_richest_opening_unsafe(start: Game) -> Bool {
  spec parts = start.thicket.parts
  proved require rules.is_uncut(parts)
  claim if result { rules.do_richest_openings_drop_a_nest(start.thicket) }

  swipes = distinct_swipes(start.thicket)
  var most_safely = 0, most = 0
  for tried, swipe in swipes {
    invariant most == 0
      or any richest in swipes { leaves_landed(after_swipe(parts, richest)) == most }
    invariant most_safely >= 0 and every safe in swipes[..tried] {
      end = after_swipe(parts, safe)
      if rules.is_every_nest_aloft(end) { leaves_landed(end) <= most_safely }
    }

    next = start.after(swipe)
    most = max(most, next.harvest())
    if next.outcome() != :nest_dropped { most_safely = max(most_safely, next.harvest()) }
  }

  // A swipe that isn't listed may cut nothing, and then it lands nothing.
  proof rules.uncut_is_at_rest(parts)
  prove rules.settled(parts) == parts and leaves_landed(parts) == 0
  most > most_safely
}
