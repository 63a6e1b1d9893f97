// Names, lists and makes swipes, for the other tests.
import random { Rng }
import ./claws { Direction, Swipe }
import ./sketch { at }
import ./squares { Square }
import ./thicket { Thicket }

// A goal of more leaves than any thicket has, so that a game never ends in a win.
pub const out_of_reach = 1000

pub fn swipe(start: Str, direction: Direction) -> Swipe { Swipe { start: at(start), direction } }

// The tests' searches check the program's own lists of swipes, so this mustn't use any of those.
pub fn every_swipe(thicket: Thicket) -> List<Swipe> {
  var swipes = List<Swipe>()
  for row in 1..=thicket.height {
    for column in 1..=thicket.width {
      for direction in Direction.all {
        swipes.push(Swipe { start: Square { column, row }, direction })
      }
    }
  }

  swipes
}

pub fn random_swipe(thicket: Thicket, edit rng: Rng) -> Swipe {
  start = Square { column: rng.between(1, thicket.width), row: rng.between(1, thicket.height) }
  Swipe { start, direction: Direction.all[rng.below(8)] }
}

// Returns the thicket once each swipe in turn has cut it, and it has settled.
pub fn played(take thicket: Thicket, swipes: [Swipe]) -> Thicket {
  for next in swipes {
    thicket.cut(next)
    thicket.settle()
  }

  thicket
}
