// Lists the runs of swipes that are close to a known one. There are few enough to try them all, so
// a win among them needn't be left to the solver, which could miss it.
import ./claws { Direction, Swipe }
import ./rules { is_drawn_from, is_one_change_from, starts_inside }
import ./squares { Square }
import ./thicket { Thicket }

// Lists every run of some of these swipes, in any order, with each made once at most.
pub fn arrangements(swipes: [Swipe]) -> List<List<Swipe>> {
  claim every run in result { is_drawn_from(run, swipes) }
  claim every run: [Swipe] {
    if is_drawn_from(run, swipes) { result.has(run) }
  }

  var runs: List<List<Swipe>> = [[]]
  for index, first in swipes {
    invariant has_all_begun_by(runs, swipes, swipes[..index])

    others = swipes[..index] + swipes[index + 1..]
    rests = arrangements(others)
    prove every run: [Swipe] {
      if run.first() == first and is_drawn_from(run, swipes) { is_drawn_from(run[1..], others) }
    }

    runs.append(rests.map(rest => [first] + rest))
  }

  runs
}

// The list has the empty run, and each arrangement that begins with one of these first swipes.
spec fn has_all_begun_by(runs: [List<Swipe>], swipes: [Swipe], firsts: [Swipe]) -> Bool {
  every run: [Swipe] {
    if is_drawn_from(run, swipes) and (run.size == 0 or firsts.has(run[0])) { runs.has(run) }
  }
}

// Lists every way to change one of these swipes for another that starts inside the thicket.
pub fn single_changes(swipes: [Swipe], thicket: Thicket) -> List<List<Swipe>> {
  claim every run: [Swipe] {
    if is_one_change_from(run, swipes) and every swipe in run { starts_inside(swipe, thicket) } {
      any changed in result { run.is_prefix_of(changed) }
    }
  }

  others = all_swipes(thicket)
  var runs = List<List<Swipe>>()
  for index in 0..swipes.size {
    invariant has_changes_before(runs, swipes, index, others)

    runs.append(others.map(other => swipes[..index] + [other] + swipes[index + 1..]))
  }

  // There is always some other swipe, so a run that stops before its change is covered too.
  prove others.has(Swipe { start: Square { column: 1, row: 1 }, direction: :n })
  runs
}

// The list has each change of a swipe that comes before this end, for one of the others.
spec fn has_changes_before(
  runs: [List<Swipe>],
  swipes: [Swipe],
  end: Int,
  others: [Swipe],
) -> Bool {
  every index in 0..swipes.size {
    every other in others {
      if index < end { runs.has(swipes.with_item_at(index, other)) }
    }
  }
}

// Unlike distinct_swipes, this has the swipes that cross nothing. Sparing a branch can be what
// wins.
fn all_swipes(thicket: Thicket) -> List<Swipe> {
  claim every swipe: Swipe {
    if starts_inside(swipe, thicket) { result.has(swipe) }
  }

  var swipes = List<Swipe>()
  for row in 1..=thicket.height {
    for column in 1..=thicket.width {
      swipes.append(Direction.all.map(direction => Swipe {
        start: Square { column, row },
        direction,
      }))
    }
  }

  swipes
}
