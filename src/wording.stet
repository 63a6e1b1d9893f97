// The text of each reply, apart from the picture and the messages for a mistyped line, which are in
// picture.stet and commands.stet.
import ./claws { Swipe, reach }
import ./falls { leaves_lodged, nest_falls }
import ./game { Game }
import ./greed { are_all_greedy }
import ./picture { draw }
import ./puzzle { Puzzle, Series }
import ./thicket { Thicket }

pub const help = """
  You're a hungry therizinosaurus. Land enough leaves, but don't drop a nest.

    ♣  leaf     ━━   wood joined to a trunk       █    trunk, too thick to cut
    Ü  nest     ──   loose wood that has lodged   ━┃━  a crossing, not a joint
                ·    a loose chip of wood

  A swipe drags three parallel claws through {reach} squares each, with a gap between
  the claws. The outer claws start two squares to each side of the middle one in
  a straight swipe, and one diagonal step to each side in a slanting one. A piece
  that's cut off from its trunk falls straight down, unless any part of it rests
  on something. The directions are n (up), ne, e, se, s, sw, w and nw.

  Tangles are a second series of thickets, and they need a plan. If you always
  take the most leaves that you safely can, you'll fall short of the goal.

    c4 ne       swipe, with the middle claw starting at c4
    aim c4 ne   show what that swipe would cut, without making it
    hint        suggest a swipe
    undo        take back the last swipe
    restart     begin this thicket or tangle again
    harder      after a win, go again for one more leaf
    next        go on to the next one in the same series
    tangle 3    begin the tangle with that number
    thicket 3   begin the ordinary thicket with that number
    look        show the thicket again
    quit        stop playing
  """

pub const no_hint = "I can't see a way to win from here. Try undo."
pub const nothing_to_undo = "There's no swipe to take back."
pub const not_won = "Win this one first."
pub const no_harder_goal = "I can't see a way to land more leaves than that. Type next for more."

pub fn welcome(puzzle: Puzzle, game: Game) -> Text {
  "THREE CLAWS AT ONCE\n\n{help}\n\n{view(puzzle, game)}"
}

pub fn aiming(swipe: Swipe, thicket: Thicket) -> Text {
  "Aiming {swipe}. The claws would cut what's in brackets.\n{draw(thicket, swipe)}"
}

pub fn hint(swipe: Swipe) -> Text { "Try {swipe}." }

pub fn goal_raised(puzzle: Puzzle, game: Game) -> Text {
  "Go again, for {leaves(game.goal)} this time.\n\n{view(puzzle, game)}"
}

pub fn end_of_series(series: Series) -> Text { "This is the last {series.name}." }

pub fn swiped(puzzle: Puzzle, swipe: Swipe, before: Game, after: Game) -> Text {
  falls = describe_falls(before.thicket, after.thicket)
  "{describe_swipe(swipe, before, after)}\n{falls}\n{view(puzzle, after)}"
}

fn describe_swipe(swipe: Swipe, before: Game, after: Game) -> Text {
  landed = after.harvest() - before.harvest()
  if landed > 0 { return "Swish! You land {leaves(landed)}." }
  if before.thicket.parts.any(part => before.thicket.would_cut(swipe, part)) {
    "Swish! No leaves reach the ground."
  } else {
    "Swish! Your claws cut nothing."
  }
}

// Returns whole lines, or nothing if no leaf has lodged and no nest has moved.
fn describe_falls(before: Thicket, after: Thicket) -> Text {
  var lines = ""
  lodged = leaves_lodged(before, after)
  if lodged > 0 {
    lines.add("{lodged.with_noun("leaf falls and lodges", "leaves fall and lodge")}.\n")
  }

  for fall in nest_falls(before, after) {
    lines.add(match fall.to {
      some(square) => "The nest at {fall.from} lodges at {square}.\n"
      none => "The nest at {fall.from} hits the ground.\n"
    })
  }

  lines
}

// Returns the title, the picture, the score and the verdict.
pub fn view(puzzle: Puzzle, game: Game) -> Text {
  thicket = game.thicket
  (aloft, nests) = (thicket.aloft(:leaf), thicket.aloft(:nest))
  """
    {puzzle.series.title} {puzzle.number}
    {draw(thicket)}
    Leaves: {aloft} aloft, {game.harvest()} on the ground. Nests aloft: {nests}.
    {verdict(puzzle, game)}
    """
}

// Says what's left to do, or how the game ended.
pub fn verdict(puzzle: Puzzle, game: Game) -> Text {
  missing = game.goal - game.harvest()
  match game.outcome() {
    :playing => {
      swipes = game.swipes_left().with_noun("swipe", "swipes")
      "Land {missing.with_noun("more leaf", "more leaves")} in {swipes}."
    }
    :won => "Lunch is served, and every nest is safe. You win! Type next for more."
    :nest_dropped => "A nest has hit the ground. Type undo or restart."
    :out_of_swipes => {
      ending = "You're out of swipes, and {leaves(missing)} short. Type undo or restart."
      if puzzle.series == :tangle and are_all_greedy(puzzle.start.thicket, game.swipes) {
        "You took the most you could each time. Try settling for less at first.\n{ending}"
      } else {
        ending
      }
    }
  }
}

fn leaves(count: Int) -> Text { count.with_noun("leaf", "leaves") }
