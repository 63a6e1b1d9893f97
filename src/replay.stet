// Plays a run of swipes from a start, to see whether it wins.
import ./claws { Swipe }
import ./game { Game }
import ./rules { after_swipes, can_make, is_solution }

// Says whether a player could make these swipes, and would win with the last of them.
pub fn wins(start: Game, swipes: [Swipe]) -> Bool {
  claim result == is_solution(start, swipes)
  claim if result { swipes.size <= start.swipes_left() }

  swipes_to_win(start, swipes) == swipes.size
}

// Makes these swipes until the game ends, and returns how many it took, or none if it isn't won.
pub fn swipes_to_win(start: Game, swipes: [Swipe]) -> Size? {
  claim if result is some(count) { count <= swipes.size }
  claim every count in 0..=swipes.size { (result == count) == is_solution(start, swipes[..count]) }

  var game = start
  for made, swipe in swipes {
    invariant can_make(start, swipes[..made])
    invariant game.thicket.parts == after_swipes(start.thicket.parts, swipes[..made])

    if game.outcome() == :won { return made }
    if game.outcome() != :playing or not game.thicket.has(swipe.start) { return none }
    game = game.after(swipe)
  }

  if game.outcome() == :won { swipes.size } else { none }
}
