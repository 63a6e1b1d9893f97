// The rules for winning and losing.
import ./claws { Swipe }
import ./support
import ./thicket { Thicket }

pub type Outcome = playing | won | nest_dropped | out_of_swipes

pub type Game {
  pub readonly thicket: Thicket,
  pub readonly goal: Size,  // how many leaves have to land
  pub readonly swipe_limit: Size,
  pub readonly swipes: List<Swipe> = [],  // the ones that have been made
}
  claim @swipes.size <= @swipe_limit

pub fn Game.new(take thicket: Thicket, goal: Size, swipe_limit: Size) -> Game {
  Game { thicket, goal, swipe_limit }
}

pub fn Game.harvest(self) -> Size { @thicket.on_ground(:leaf) }

pub fn Game.swipes_left(self) -> Size { @swipe_limit - @swipes.size }

pub fn Game.outcome(self) -> Outcome {
  claim (result == :won)
    == (@thicket.parts.count(part => part.kind == :leaf and part.place is :ground(_)) >= @goal
      and every part in @thicket.parts {
        if part.kind == :nest { part.place is :aloft(_) }
      })

  if @thicket.on_ground(:nest) > 0 {
    :nest_dropped
  } else if @harvest() >= @goal {
    :won
  } else if @swipes_left() == 0 {
    :out_of_swipes
  } else {
    :playing
  }
}

// Returns the game as it stands once the swipe is made and everything has come to rest.
pub fn Game.after(self, swipe: Swipe) -> Game {
  require @outcome() == :playing
  claim result.swipes == @swipes + [swipe]
  claim result.goal == @goal and result.swipe_limit == @swipe_limit
  claim result.thicket.aloft(:leaf) + result.harvest() == @thicket.leaves_grown

  // A swipe never takes back a leaf that has landed.
  claim result.harvest() >= @harvest()

  // No swipe leaves anything hanging in midair.
  claim every id, part in result.thicket.parts {
    if part.place is :aloft(_) { support.is_held(result.thicket.parts, id) }
  }

  var next = copy self
  next.thicket.cut(swipe)
  next.thicket.settle()
  next.swipes.push(swipe)
  next
}
