// The rules for winning and losing.
import ./claws { Swipe }
import ./rules { is_every_nest_aloft, leaves_landed }
import ./support
import ./thicket { Thicket }

pub type Outcome = playing | won | nest_dropped | out_of_swipes

pub type Game {
  pub readonly thicket: Thicket,
  pub readonly goal: Size,  // how many leaves have to land
  pub readonly swipe_limit: Size,
  pub readonly swipes: List<Swipe> = [],  // the ones that have been made
}
  claim @swipes.size <= @swipe_limit

pub fn Game.new(take thicket: Thicket, goal: Size, swipe_limit: Size) -> Game {
  Game { thicket, goal, swipe_limit }
}

pub fn Game.harvest(self) -> Size {
  claim result == leaves_landed(@thicket.parts)

  @thicket.on_ground(:leaf)
}

pub fn Game.swipes_left(self) -> Size { @swipe_limit - @swipes.size }

pub fn Game.outcome(self) -> Outcome {
  spec is_safe = is_every_nest_aloft(@thicket.parts)
  spec has_enough = leaves_landed(@thicket.parts) >= @goal
  claim (result == :won) == (is_safe and has_enough)

  // The game ends as soon as a nest lands, the goal is met or the swipes run out, and no sooner.
  claim (result == :nest_dropped) == not is_safe
  claim (result == :out_of_swipes) == (is_safe and not has_enough and @swipes.size == @swipe_limit)
  claim (result == :playing) == (is_safe and not has_enough and @swipes.size < @swipe_limit)

  if @thicket.on_ground(:nest) > 0 {
    :nest_dropped
  } else if @harvest() >= @goal {
    :won
  } else if @swipes_left() == 0 {
    :out_of_swipes
  } else {
    :playing
  }
}

// Returns the game as it stands once the swipe is made and everything has come to rest.
pub fn Game.after(self, swipe: Swipe) -> Game {
  require @outcome() == :playing
  claim result.swipes == @swipes + [swipe]
  claim result.goal == @goal and result.swipe_limit == @swipe_limit
  claim result.thicket.leaves_grown == @thicket.leaves_grown

  // The thicket is the old one, cut by this swipe and then settled.
  spec before = @thicket.parts
  spec cut = rules.after_cut(before, swipe)
  claim result.thicket.parts == rules.after_swipe(before, swipe)
  claim result.thicket.width == @thicket.width and result.thicket.height == @thicket.height

  // What the claws miss is neither shredded nor cut from its stem, and no trunk is harmed.
  claim every id, part in before {
    now = result.thicket.parts[id]
    if not rules.is_crossed(part, swipe) {
      now.stem == part.stem and (now.place == :shredded) == (part.place == :shredded)
    }
  }

  claim every id, part in before {
    if part.kind == :trunk { result.thicket.parts[id] == part }
  }

  // Whatever still has a connection or a support stays where it is, and the rest falls cleanly.
  claim every id, part in cut {
    if support.is_held(cut, id) { result.thicket.parts[id] == part }
  }

  claim rules.falls_straight(cut, result.thicket.parts)
  claim rules.passes_through_nothing(cut, result.thicket.parts)
  claim rules.keeps_shapes(cut, result.thicket.parts)

  // A swipe never takes back a leaf that has landed.
  claim result.harvest() >= @harvest()

  // No swipe leaves anything hanging in midair.
  claim rules.is_at_rest(result.thicket.parts)

  var next = copy self
  next.thicket.cut(swipe)
  next.thicket.settle()
  next.swipes.push(swipe)
  next
}
