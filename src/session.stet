// One sitting at the game. It carries out each line that the player types, and chooses the reply,
// whose text is in wording.stet.
import ./claws { Swipe }
import ./commands { Command }
import ./game { Game }
import ./harder { raise_goal }
import ./hints { find_hint }
import ./puzzle { Number, Puzzle, Series }
import ./rules { leads_to }
import ./wording

pub type Session {
  puzzle: Puzzle,
  game: Game,
  past: List<Game> = [],   // the game before each of its swipes
  best_win: Game? = none,  // the one that landed the most since this thicket or tangle was begun
}
  // The game is always what the player's swipes have made of the puzzle.
  claim leads_to(@puzzle.start, @game)
  claim every index, earlier in @past {
    leads_to(@puzzle.start, earlier) and earlier.swipes == @game.swipes.first_items(index)
  }
  claim @game.swipes.size == @past.size
  // The player never sees anything hang in midair.
  claim rules.is_at_rest(@game.thicket.parts)
  claim every earlier in @past { rules.is_at_rest(earlier.thicket.parts) }
  // The best win could be had again, and every win counts towards it.
  claim if @best_win is some(best) { rules.is_safe_harvest(@puzzle.start, best) }
  claim if @game.outcome() == :won { has_won_with(@best_win, @game.harvest()) }
  // Undo never goes back to a win, so only a swipe can make one.
  claim every earlier in @past { earlier.outcome() == :playing }

spec fn has_won_with(best_win: Game?, leaves: Int) -> Bool {
  best_win is some(best) and best.harvest() >= leaves
}

// What a command does to the puzzle and the list of swipes, which between them fix the rest.
spec fn is_carried_out(command: Command, before: Session, after: Session) -> Bool {
  (made, is_same_puzzle) = (before.game.swipes, after.puzzle == before.puzzle)
  match command {
    :swipe(swipe) if before.game.outcome() == :playing =>
      is_same_puzzle and after.game.swipes == made + [swipe]
    :undo if made.size > 0 => is_same_puzzle and after.game.swipes == made[..made.size - 1]
    :restart => is_same_puzzle and after.game.swipes.size == 0
    :harder if before.game.outcome() == :won => {
      match raise_goal(before.puzzle, before.game, before.best_win) {
        some(harder) => after.puzzle == harder and after.game == harder.start
        none => identical(after, before)
      }
    }
    :next if before.puzzle.number < Int.max_value() =>
      has_begun(after, before.puzzle.series, before.puzzle.number + 1)
    :begin(series, number) => has_begun(after, series, number)
    :swipe(_) | :undo | :harder | :next | :aim(_) | :hint | :look | :help | :quit =>
      identical(after, before)
  }
}

spec fn has_begun(session: Session, series: Series, number: Int) -> Bool {
  session.puzzle.series == series
    and session.puzzle.number == number
    and session.game.goal == session.puzzle.usual_goal
    and session.game.swipes.size == 0
    and session.best_win is none
}

pub fn Session.new(number: Number, series: Series = :thicket) -> Session {
  claim has_begun(result, series, number) and result.game == result.puzzle.start

  puzzle = Puzzle(number, series)
  Session { game: puzzle.start, puzzle }
}

pub fn Session.welcome(self) -> Text { wording.welcome(@puzzle, @game) }

// Returns none if the player has quit.
pub fn Session.answer(edit self, line: [u8]) -> Text? {
  // A mistyped line changes nothing, and any other does just what it says. So a line that isn't a
  // swipe never costs one.
  claim if commands.parse(line, old @game.thicket) fails {
    identical(self, old self) and result is not none
  }

  claim if commands.parse(line, old @game.thicket) returns command {
    is_carried_out(command, old self, self) and (result is none) == (command == :quit)
  }

  // A win is remembered until a thicket or tangle is begun afresh.
  claim if commands.parse(line, old @game.thicket) returns command and old @best_win is some(best) {
    command is :next | :begin(_, _) or has_won_with(@best_win, best.harvest())
  }

  // If an earlier win landed more leaves than this one, harder raises the goal.
  claim if commands.parse(line, old @game.thicket) returns :harder
      and old @game.outcome() == :won
      and has_won_with(old @best_win, old @game.harvest() + 1) {
    @game.goal == old @game.harvest() + 1
  }

  command = commands.parse(line, @game.thicket) catch mistake { return mistake.message }
  match command {
    :swipe(swipe) => @swipe(swipe)
    :aim(swipe) => wording.aiming(swipe, @game.thicket)
    :hint => @hint()
    :undo => @undo()
    :restart => @restart()
    :harder => @harder()
    :next => @next()
    :begin(series, number) => @begin(series, number)
    :look => @view()
    :help => wording.help
    :quit => none
  }
}

fn Session.swipe(edit self, swipe: Swipe) -> Text {
  proved require rules.starts_inside(swipe, @game.thicket)

  if @game.outcome() != :playing { return wording.verdict(@puzzle, @game) }

  before = @game
  @game = before.after(swipe)
  @past.push(before)
  if is_best_win_yet(@game, @best_win) { @best_win = @game }
  wording.swiped(@puzzle, swipe, before, @game)
}

fn is_best_win_yet(game: Game, best_win: Game?) -> Bool {
  game.outcome() == :won and match best_win {
    some(best) => game.harvest() > best.harvest()
    none => true
  }
}

fn Session.hint(self) -> Text {
  if @game.outcome() != :playing { return wording.verdict(@puzzle, @game) }

  swipe = find_hint(@puzzle, @game) else return wording.no_hint
  wording.hint(swipe)
}

fn Session.undo(edit self) -> Text {
  @game = @past.pop() else return wording.nothing_to_undo
  @view()
}

fn Session.restart(edit self) -> Text {
  @start_over(@puzzle)
  @view()
}

fn Session.harder(edit self) -> Text {
  if @game.outcome() != :won { return wording.not_won }

  harder = raise_goal(@puzzle, @game, @best_win) else return wording.no_harder_goal
  @start_over(harder)
  wording.goal_raised(@puzzle, @game)
}

// Goes back to the start, at this puzzle's goal and with nothing to undo. The thicket is the same
// one, so the best win still counts.
fn Session.start_over(edit self, take puzzle: Puzzle) {
  proved require if @best_win is some(best) { rules.is_safe_harvest(puzzle.start, best) }

  self = Session { game: puzzle.start, puzzle, best_win: @best_win }
}

fn Session.next(edit self) -> Text {
  number = @puzzle.number.checked_add(1) else return wording.end_of_series(@puzzle.series)
  @begin(@puzzle.series, number)
}

fn Session.begin(edit self, series: Series, number: Number) -> Text {
  self = Session(number, series)
  @view()
}

fn Session.view(self) -> Text { wording.view(@puzzle, @game) }
