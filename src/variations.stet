// Lists the runs of swipes that are close to a known one. There are few enough to try them all, so
// a win among them needn't be left to the solver, which could miss it.
import ./claws { Swipe }
import ./rules { is_drawn_from }

// Lists every run of some of these swipes, in any order, with each made once at most.
pub fn arrangements(swipes: [Swipe]) -> List<List<Swipe>> {
  claim every run in result { is_drawn_from(run, swipes) }
  claim every run: [Swipe] {
    if is_drawn_from(run, swipes) { result.has(run) }
  }

  var runs: List<List<Swipe>> = [[]]
  for index, first in swipes {
    invariant has_all_begun_by(runs, swipes, swipes[..index])

    others = swipes[..index] + swipes[index + 1..]
    rests = arrangements(others)
    prove every run: [Swipe] {
      if run.first() == first and is_drawn_from(run, swipes) { is_drawn_from(run[1..], others) }
    }

    runs.append(rests.map(rest => [first] + rest))
  }

  runs
}

// The list has the empty run, and each arrangement that begins with one of these first swipes.
spec fn has_all_begun_by(runs: [List<Swipe>], swipes: [Swipe], firsts: [Swipe]) -> Bool {
  every run: [Swipe] {
    if is_drawn_from(run, swipes) and (run.size == 0 or firsts.has(run[0])) { runs.has(run) }
  }
}
