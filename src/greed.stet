// What comes of always taking the largest safe harvest. Unlike the solver, this misses nothing.
import ./choices { distinct_swipes }
import ./claws { Swipe }
import ./rules { after_swipe, after_swipes, is_at_rest, is_greedy, is_greedy_run, leaves_landed }
import ./thicket { Part, Thicket }

// Ties multiply with each swipe. A thicket with more than this is quicker to replace than to
// search. Changing it changes the tangles.
const max_positions = 6

// Returns the most leaves that any run of greedy swipes lands, or none if too many of them tie.
pub fn best_greedy_harvest(start: Thicket, swipe_limit: Size) -> Size? {
  proved require is_at_rest(start.parts) and swipe_limit <= Size.max_items()
  claim if result is some(best) { rules.is_best_greedy_harvest(start, swipe_limit, best) }

  var positions: List<Thicket> = [start], best = start.on_ground(:leaf)
  prove is_run_to(start, [], 0, start.parts)
  for made in 0..swipe_limit {
    invariant every position in positions { is_like(start, position) }
    invariant are_endings(start, made, positions)
    invariant rules.is_best_greedy_harvest(start, made, best)

    if positions.size > max_positions { return none }

    next = try after_greedy_swipes(start, positions)
    most = next.map(position => position.on_ground(:leaf)).max() else return none
    proof one_swipe_later(start, made, positions, next)
    proof best_one_swipe_later(start, made, next, best, most)
    best = max(best, most)
    positions = next
  }

  best
}

// Returns each position that a greedy swipe makes of one of these. It gives up if no leaf can land
// in one of them, since every safe swipe then ties, even one that cuts nothing.
fn after_greedy_swipes(start: Thicket, positions: [Thicket]) -> List<Thicket>? {
  proved require every position in positions { is_like(start, position) }
  claim if result is some(next) {
    (every end in next { is_like(start, end) and follows(start, positions, end.parts) })
      and every position in positions { has_all_after(start, position.parts, next) }
  }

  var next = List<Thicket>()
  for index, position in positions {
    (harvest, swipes) = greedy_swipes(position)
    if harvest == position.on_ground(:leaf) { return none }

    for tried, swipe in swipes {
      invariant every end in next { is_like(start, end) and follows(start, positions, end.parts) }
      invariant every done in positions[..index] { has_all_after(start, done.parts, next) }
      invariant every done in swipes[..tried] { has_parts(next, after_swipe(position.parts, done)) }

      prove is_greedy(start, position.parts, swipe)
      next.push_unique(swiped(position, swipe))
    }

    prove has_all_after(start, position.parts, next)
  }

  next
}

// Says whether each of these swipes is greedy when its turn comes.
pub fn are_all_greedy(start: Thicket, swipes: [Swipe]) -> Bool {
  proved require is_at_rest(start.parts)
  claim result == is_greedy_run(start, swipes)

  var position = start
  for made, swipe in swipes {
    invariant is_like(start, position)
      and position.parts == after_swipes(start.parts, swipes[..made])
    invariant is_greedy_run(start, swipes[..made])

    (most, _ties) = greedy_swipes(position)
    spec before = position.parts
    prove rules.no_safe_swipe_beats(start, before, most)
    prove if _ties.first() is some(tie) { lands_safely(position, tie, most) }
    position = swiped(position, swipe)
    is_safe = start.has(swipe.start) and position.on_ground(:nest) == 0
    prove is_safe
      == (rules.starts_inside(swipe, start) and rules.is_every_nest_aloft(position.parts))
    prove if rules.no_safe_swipe_beats(start, before, leaves_landed(position.parts)) {
      leaves_landed(position.parts) >= most
    }

    prove is_greedy(start, before, swipe) == (is_safe and position.on_ground(:leaf) >= most)
    proof begins_greedily(start, swipes, made + 1)
    if not is_safe or position.on_ground(:leaf) < most { return false }
  }

  true
}

// Returns how many leaves are on the ground after a greedy swipe, and one such swipe for each set
// of parts that they cross.
fn greedy_swipes(thicket: Thicket) -> (Size, List<Swipe>) {
  spec parts = thicket.parts
  proved require is_at_rest(parts)
  claim rules.no_safe_swipe_beats(thicket, parts, result.0)
  claim every swipe in result.1 { lands_safely(thicket, swipe, result.0) }
  claim result.0 == leaves_landed(parts) or result.1.size > 0
  claim if result.0 != leaves_landed(parts) {
    every swipe: Swipe {
      if lands_safely(thicket, swipe, result.0) {
        any tie in result.1 { after_swipe(parts, tie) == after_swipe(parts, swipe) }
      }
    }
  }

  swipes = distinct_swipes(thicket)
  var most = thicket.on_ground(:leaf), ties = List<Swipe>()
  for tried, swipe in swipes {
    invariant most == leaves_landed(parts) or (most > leaves_landed(parts) and ties.size > 0)
    invariant every tie in ties { lands_safely(thicket, tie, most) }
    invariant every done in swipes[..tried] {
      end = after_swipe(parts, done)
      if rules.is_every_nest_aloft(end) { leaves_landed(end) < most or ties.has(done) }
    }

    end = swiped(thicket, swipe)
    harvest = end.on_ground(:leaf)
    if end.on_ground(:nest) > 0 or harvest < most { continue }
    if harvest > most { ties.clear() }
    most = harvest
    ties.push(swipe)
  }

  // A swipe that isn't listed may cut nothing, and then it lands nothing.
  prove rules.settled(parts) == parts
  (most, ties)
}

fn swiped(thicket: Thicket, swipe: Swipe) -> Thicket {
  claim result.parts == after_swipe(thicket.parts, swipe) and is_like(thicket, result)
  claim leaves_landed(result.parts) >= leaves_landed(thicket.parts)

  var end = copy thicket
  end.cut(swipe)
  end.settle()
  end
}

// The position is the same size as the start, and nothing in it is still falling.
spec fn is_like(start: Thicket, position: Thicket) -> Bool {
  position.width == start.width and position.height == start.height and is_at_rest(position.parts)
}

spec fn lands_safely(thicket: Thicket, swipe: Swipe, harvest: Int) -> Bool {
  end = after_swipe(thicket.parts, swipe)
  rules.starts_inside(swipe, thicket)
    and rules.is_every_nest_aloft(end)
    and leaves_landed(end) == harvest
}

spec fn has_parts(positions: [Thicket], parts: [Part]) -> Bool {
  any position in positions { position.parts == parts }
}

// A greedy swipe leads to these parts from one of the positions.
spec fn follows(start: Thicket, positions: [Thicket], parts: [Part]) -> Bool {
  any position in positions {
    any swipe: Swipe {
      is_greedy(start, position.parts, swipe) and after_swipe(position.parts, swipe) == parts
    }
  }
}

// Each greedy swipe leads from these parts to one of the positions.
spec fn has_all_after(start: Thicket, parts: [Part], positions: [Thicket]) -> Bool {
  every swipe: Swipe {
    if is_greedy(start, parts, swipe) { has_parts(positions, after_swipe(parts, swipe)) }
  }
}

spec fn is_run_to(start: Thicket, run: [Swipe], made: Int, parts: [Part]) -> Bool {
  run.size == made and is_greedy_run(start, run) and after_swipes(start.parts, run) == parts
}

// These are all the positions that so many greedy swipes lead to, and no others.
spec fn are_endings(start: Thicket, made: Int, positions: [Thicket]) -> Bool {
  (every position in positions {
    any run: [Swipe] { is_run_to(start, run, made, position.parts) }
  })
    and every run: [Swipe] {
      if run.size == made and is_greedy_run(start, run) {
        has_parts(positions, after_swipes(start.parts, run))
      }
    }
}

proof fn one_swipe_later(start: Thicket, made: Size, positions: [Thicket], next: [Thicket]) {
  require made < Size.max_items() and are_endings(start, made, positions)
  require every end in next { follows(start, positions, end.parts) }
  require every position in positions { has_all_after(start, position.parts, next) }
  claim are_endings(start, made + 1, next)

  prove every run: [Swipe] {
    every swipe: Swipe {
      parts = after_swipes(start.parts, run)
      if is_run_to(start, run, made, parts) and is_greedy(start, parts, swipe) {
        is_run_to(start, run + [swipe], made + 1, after_swipe(parts, swipe))
      }
    }
  }
}

proof fn best_one_swipe_later(start: Thicket, made: Size, next: [Thicket], best: Int, most: Int) {
  require rules.is_best_greedy_harvest(start, made, best) and are_endings(start, made + 1, next)
  require any end in next { leaves_landed(end.parts) == most }
  require every end in next { leaves_landed(end.parts) <= most }
  claim rules.is_best_greedy_harvest(start, made + 1, max(best, most))
}

// The first swipes of a greedy run are a greedy run too.
proof fn begins_greedily(start: Thicket, run: [Swipe], count: Int) {
  require 0 <= count <= run.size
  claim if is_greedy_run(start, run) { is_greedy_run(start, run[..count]) }
  decreases run.size

  if count < run.size { begins_greedily(start, run[..run.size - 1], count) }
}
