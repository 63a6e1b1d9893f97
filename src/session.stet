// One sitting at the game. It turns each line that the player types into the text of a reply.
import ./claws { Swipe, reach }
import ./commands { Command }
import ./falls { leaves_lodged, nest_falls }
import ./game { Game }
import ./greed { are_all_greedy }
import ./harder { raise_goal }
import ./hints { find_hint }
import ./picture { draw }
import ./puzzle { Number, Puzzle, Series }
import ./rules { leads_to }
import ./thicket { Thicket }

const help = """
  You're a hungry therizinosaurus. Land enough leaves, but don't drop a nest.

    ♣  leaf     ━━   wood joined to a trunk       █    trunk, too thick to cut
    Ü  nest     ──   loose wood that has lodged   ━┃━  a crossing, not a joint
                ·    a loose chip of wood

  A swipe drags three parallel claws through {reach} squares each, with a gap between
  the claws. The outer claws start two squares to each side of the middle one in
  a straight swipe, and one diagonal step to each side in a slanting one. A piece
  that's cut off from its trunk falls straight down, unless any part of it rests
  on something. The directions are n (up), ne, e, se, s, sw, w and nw.

  Tangles are a second series of thickets, and they need a plan. If you always
  take the most leaves that you safely can, you'll fall short of the goal.

    c4 ne       swipe, with the middle claw starting at c4
    aim c4 ne   show what that swipe would cut, without making it
    hint        suggest a swipe
    undo        take back the last swipe
    restart     begin this thicket or tangle again
    harder      after a win, go again for one more leaf
    next        go on to the next one in the same series
    tangle 3    begin the tangle with that number
    thicket 3   begin the ordinary thicket with that number
    look        show the thicket again
    quit        stop playing
  """

pub type Session {
  puzzle: Puzzle,
  game: Game,
  past: List<Game> = [],   // the game before each of its swipes
  best_win: Game? = none,  // the one that landed the most since this thicket or tangle was begun
}
  // The game is always what the player's swipes have made of the puzzle.
  claim leads_to(@puzzle.start, @game)
  claim every index, earlier in @past {
    leads_to(@puzzle.start, earlier) and earlier.swipes == @game.swipes.first_items(index)
  }
  claim @game.swipes.size == @past.size
  // The player never sees anything hang in midair.
  claim rules.is_at_rest(@game.thicket.parts)
  claim every earlier in @past { rules.is_at_rest(earlier.thicket.parts) }
  // The best win could be had again, and every win counts towards it.
  claim if @best_win is some(best) { rules.is_safe_harvest(@puzzle.start, best) }
  claim if @game.outcome() == :won { has_won_with(@best_win, @game.harvest()) }
  // Undo never goes back to a win, so only a swipe can make one.
  claim every earlier in @past { earlier.outcome() == :playing }

spec fn has_won_with(best_win: Game?, leaves: Int) -> Bool {
  best_win is some(best) and best.harvest() >= leaves
}

// What a command does to the puzzle and the list of swipes, which between them fix the rest.
spec fn is_carried_out(command: Command, before: Session, after: Session) -> Bool {
  (made, is_same_puzzle) = (before.game.swipes, after.puzzle == before.puzzle)
  match command {
    :swipe(swipe) if before.game.outcome() == :playing =>
      is_same_puzzle and after.game.swipes == made + [swipe]
    :undo if made.size > 0 => is_same_puzzle and after.game.swipes == made[..made.size - 1]
    :restart => is_same_puzzle and after.game.swipes.size == 0
    :harder if before.game.outcome() == :won => {
      match raise_goal(before.puzzle, before.game, before.best_win) {
        some(harder) => after.puzzle == harder and after.game == harder.start
        none => identical(after, before)
      }
    }
    :next if before.puzzle.number < Int.max_value() =>
      has_begun(after, before.puzzle.series, before.puzzle.number + 1)
    :begin(series, number) => has_begun(after, series, number)
    :swipe(_) | :undo | :harder | :next | :aim(_) | :hint | :look | :help | :quit =>
      identical(after, before)
  }
}

spec fn has_begun(session: Session, series: Series, number: Int) -> Bool {
  session.puzzle.series == series
    and session.puzzle.number == number
    and session.game.goal == session.puzzle.usual_goal
    and session.game.swipes.size == 0
    and session.best_win is none
}

pub fn Session.new(number: Number, series: Series = :thicket) -> Session {
  claim has_begun(result, series, number) and result.game == result.puzzle.start

  puzzle = Puzzle(number, series)
  Session { game: puzzle.start, puzzle }
}

pub fn Session.welcome(self) -> Text { "THREE CLAWS AT ONCE\n\n{help}\n\n{@view()}" }

// Returns none if the player has quit.
pub fn Session.answer(edit self, line: [u8]) -> Text? {
  // A line that isn't a swipe never costs one.
  claim if @game.swipes.size > old @game.swipes.size {
    commands.parse(line, old @game.thicket) is :swipe(swipe)
      and @game.swipes == old @game.swipes + [swipe]
  }

  // A mistyped line changes nothing, and any other does just what it says.
  claim if commands.parse(line, old @game.thicket) fails {
    identical(self, old self) and result is not none
  }

  claim if commands.parse(line, old @game.thicket) returns command {
    is_carried_out(command, old self, self) and (result is none) == (command == :quit)
  }

  // A win is remembered until a thicket or tangle is begun afresh.
  claim if commands.parse(line, old @game.thicket) returns command and old @best_win is some(best) {
    command is :next | :begin(_, _) or has_won_with(@best_win, best.harvest())
  }

  // If an earlier win landed more leaves than this one, harder raises the goal.
  claim if commands.parse(line, old @game.thicket) returns :harder
      and old @game.outcome() == :won
      and has_won_with(old @best_win, old @game.harvest() + 1) {
    @game.goal == old @game.harvest() + 1
  }

  command = commands.parse(line, @game.thicket) catch mistake { return mistake.message }
  match command {
    :swipe(swipe) => @swipe(swipe)
    :aim(swipe) =>
      "Aiming {swipe}. The claws would cut what's in brackets.\n{draw(@game.thicket, swipe)}"
    :hint => @hint()
    :undo => @undo()
    :restart => @restart()
    :harder => @harder()
    :next => @next()
    :begin(series, number) => @begin(series, number)
    :look => @view()
    :help => help
    :quit => none
  }
}

fn Session.swipe(edit self, swipe: Swipe) -> Text {
  proved require rules.starts_inside(swipe, @game.thicket)

  if @game.outcome() != :playing { return @verdict() }

  before = @game
  @game = before.after(swipe)
  @past.push(before)
  is_best = not (@best_win is some(best) and best.harvest() >= @game.harvest())
  if @game.outcome() == :won and is_best { @best_win = @game }

  falls = describe_falls(before.thicket, @game.thicket)
  "{describe_swipe(swipe, before, @game)}\n{falls}\n{@view()}"
}

fn Session.hint(self) -> Text {
  if @game.outcome() != :playing { return @verdict() }

  swipe = find_hint(@puzzle, @game) else return "I can't see a way to win from here. Try undo."
  "Try {swipe}."
}

fn Session.undo(edit self) -> Text {
  @game = @past.pop() else return "There's no swipe to take back."
  @view()
}

fn Session.restart(edit self) -> Text {
  @game = @puzzle.start
  @past.clear()
  @view()
}

fn Session.harder(edit self) -> Text {
  if @game.outcome() != :won { return "Win this one first." }

  harder = raise_goal(@puzzle, @game, @best_win)
    else return "I can't see a way to land more leaves than that. Type next for more."
  self = Session { game: harder.start, puzzle: harder, best_win: @best_win }
  "Go again, for {leaves(@game.goal)} this time.\n\n{@view()}"
}

fn Session.next(edit self) -> Text {
  number = @puzzle.number.checked_add(1) else return "This is the last {@puzzle.series.name}."
  @begin(@puzzle.series, number)
}

fn Session.begin(edit self, series: Series, number: Number) -> Text {
  self = Session(number, series)
  @view()
}

fn Session.view(self) -> Text {
  thicket = @game.thicket
  (aloft, nests) = (thicket.aloft(:leaf), thicket.aloft(:nest))
  """
    {@puzzle.series.title} {@puzzle.number}
    {draw(thicket)}
    Leaves: {aloft} aloft, {@game.harvest()} on the ground. Nests aloft: {nests}.
    {@verdict()}
    """
}

fn describe_swipe(swipe: Swipe, before: Game, after: Game) -> Text {
  landed = after.harvest() - before.harvest()
  if landed > 0 { return "Swish! You land {leaves(landed)}." }
  if before.thicket.parts.any(part => before.thicket.would_cut(swipe, part)) {
    "Swish! No leaves reach the ground."
  } else {
    "Swish! Your claws cut nothing."
  }
}

// Returns whole lines, or nothing if no leaf has lodged and no nest has moved.
fn describe_falls(before: Thicket, after: Thicket) -> Text {
  var lines = ""
  lodged = leaves_lodged(before, after)
  if lodged > 0 {
    lines.add("{lodged.with_noun("leaf falls and lodges", "leaves fall and lodge")}.\n")
  }

  for fall in nest_falls(before, after) {
    lines.add(match fall.to {
      some(square) => "The nest at {fall.from} lodges at {square}.\n"
      none => "The nest at {fall.from} hits the ground.\n"
    })
  }

  lines
}

fn Session.verdict(self) -> Text {
  missing = @game.goal - @game.harvest()
  match @game.outcome() {
    :playing => {
      swipes = @game.swipes_left().with_noun("swipe", "swipes")
      "Land {missing.with_noun("more leaf", "more leaves")} in {swipes}."
    }
    :won => "Lunch is served, and every nest is safe. You win! Type next for more."
    :nest_dropped => "A nest has hit the ground. Type undo or restart."
    :out_of_swipes => {
      ending = "You're out of swipes, and {leaves(missing)} short. Type undo or restart."
      if @puzzle.series == :tangle and are_all_greedy(@puzzle.start.thicket, @game.swipes) {
        "You took the most you could each time. Try settling for less at first.\n{ending}"
      } else {
        ending
      }
    }
  }
}

fn leaves(count: Int) -> Text { count.with_noun("leaf", "leaves") }
