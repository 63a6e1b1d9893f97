// The tests of hint are in hints.tests, and those of harder in harder.tests. Those of the help, and
// of what's said after a swipe, are in wording.tests.
import ./choices { distinct_swipes }
import ./squares

pub const win_line = "Lunch is served, and every nest is safe. You win! Type next for more."
pub const greedy_advice = "You took the most you could each time. Try settling for less at first."

// Types lines at a session. It's a type of its own so that other files' tests can use its methods.
pub data Player { session: Session }

pub fn Player.new(number: Number, series: Series = :thicket) -> Player {
  Player { session: Session(number, series) }
}

pub fn Player.puzzle(self) -> Puzzle { @session.puzzle }

pub fn Player.game(self) -> Game { @session.game }

pub fn Player.best_win(self) -> Game? { @session.best_win }

pub fn Player.say(edit self, line: [u8]) -> Text {
  @session.answer(line) else panic("the player quit")
}

// Returns the reply to the last line.
pub fn Player.say_all(edit self, lines: [Str]) -> Text {
  var reply = ""
  for line in lines { reply = @say(line) }

  reply
}

// Checks that there's a hint, and that following the hints wins with at least so many leaves.
pub fn Player.expect_hints_to_land(edit self, leaves: Size) {
  var hint = @say("hint")
  expect hint.starts_with("Try ")
  while hint.starts_with("Try ") {
    hint = @say_all([hint.trim_prefix("Try ").trim_suffix("."), "hint"])
  }

  expect hint == win_line and @game().outcome() == :won and @game().harvest() >= leaves
}

// The first swipe leaves a leaf lying loose, by cutting either the leaf or the wood that it grew
// on. The second crosses nothing but such leaves.
pub fn swipes_at_a_loose_leaf() -> (Text, Text) { each(("c4 n", "c4 n"), ("d4 n", "c7 n")) }

// Finds a first swipe that ends this way.
fn swipe_that_ends(start: Game, outcome: game.Outcome) -> Swipe {
  distinct_swipes(start.thicket).first_where(swipe => start.after(swipe).outcome() == outcome)
    else panic("no swipe ends that way")
}

// Names the squares that a picture has in brackets, from the top row down.
fn bracketed_squares(picture: Str) -> List<Text> {
  var names = List<Text>()
  for line in picture.lines() {
    for index, symbol in line.char_list() {
      if symbol == '[' {
        names.push("{squares.column_letter(index / 3)}{line[..2].trim()}")
      }
    }
  }

  names
}

// Swiping.

test "a swipe that cuts nothing still counts" {
  var player = Player(1)
  expect player.say("a1 s").starts_with("Swish! Your claws cut nothing.")
  expect player.say("a1 s").contains("You're out of swipes, and 13 leaves short.")
}

test "the score counts a dropped nest as no longer aloft" {
  var player = Player(1)
  reply = player.say("{swipe_that_ends(player.game(), :nest_dropped)}")
  expect reply.contains("Nests aloft: 0.") and reply.contains("~Ü~")
}

test "once a nest has dropped, no more swipes are made" {
  var player = Player(1)
  expect player.say("{swipe_that_ends(player.game(), :nest_dropped)}").contains("A nest has hit")
  lost = player.game()
  expect player.say("c4 n").starts_with("A nest has hit") and player.game() == lost
}

test "once the game is won, a swipe isn't made, and leaves nothing more to undo" {
  var player = Player(1)
  expect player.say_all(["d3 n", "k2 n", "c4 n"]) == win_line
  reply = player.say("undo")
  expect reply.starts_with("Thicket 1\n") and reply.ends_with("\nLand 3 more leaves in 1 swipe.")
}

// Aiming.

test "aiming shows the tracks, and costs no swipe" {
  var player = Player(1)
  expect player.say("aim c4 n").contains(" 7 [♣]━╋━━█    [♣]━┃")
  expect player == Player(1)
}

test "an aim doesn't mark a leaf that's already loose" {
  (first, second) = swipes_at_a_loose_leaf()
  var player = Player(1)
  expect not player.say_all([first, "aim {second}"]).contains("[")
}

test "aim works after a win, on what's left" {
  var player = Player(1)
  reply = player.say_all(["d3 n", "k2 n", "aim h8 s"])
  expect reply.starts_with("Aiming h8 s. The claws would cut what's in brackets.\n")
  expect bracketed_squares(reply) == ["h8", "h7", "j7", "j5"]
}

// Undo, restart and next.

test "undo takes back one swipe at a time, even after the game is lost" {
  var player = Player(1)
  start = player.say("look")
  middle = player.say_all(["c4 n", "look"])
  expect player.say("a1 s").contains("out of swipes")
  expect player.say("undo") == middle
  expect player.say("undo") == start
  expect player.say("undo") == "There's no swipe to take back."
}

test "restart begins the same thicket again, and next begins the next" {
  var player = Player(1)
  expect player.say_all(["c4 n", "restart"]).starts_with("Thicket 1\n") and player == Player(1)
  expect player.say_all(["c4 n", "next"]).starts_with("Thicket 2\n") and player == Player(2)
}

test "restart and next stay among the tangles" {
  var player = Player(1, :tangle)
  expect player.say_all(["c4 n", "restart"]).starts_with("Tangle 1\n")
    and player == Player(1, :tangle)
  expect player.say("next").starts_with("Tangle 2\n") and player == Player(2, :tangle)
}

test "nothing comes after the last thicket" {
  var player = Player(Int.max_value())
  expect player.say("next") == "This is the last thicket."
}

test "in the last thicket, next leaves the game as it stands" {
  set_time_limit(120s)
  var player = Player(Int.max_value())
  expect player.say_all(["a1 s", "next"]) == "This is the last thicket."
  expect player.say("look").ends_with("\nLand 28 more leaves in 3 swipes.")
  expect player.say("undo").ends_with("\nLand 28 more leaves in 4 swipes.")
}

// Choosing a thicket or a tangle by its number.

test "a tangle is the same however it's reached" {
  set_time_limit(120s)
  var player = Player(6), started = Player(2, :tangle)
  expect player.say("TANGLE  2") == started.say("look") and player == started
}

test "choosing a thicket leaves nothing to undo, and next stays among the thickets" {
  var player = Player(3, :tangle)
  reply = player.say_all(["g3 n", "thicket 1"])
  expect reply.starts_with("Thicket 1\n") and reply.ends_with("Land 13 more leaves in 2 swipes.")
  expect player.say("undo") == "There's no swipe to take back."
  expect player.say("next").starts_with("Thicket 2\n")
}

test "choosing the one that's being played begins it afresh, even once it's over" {
  series = each(Series.all)
  var player = Player(1, series)
  for _ in 0..each(1, 2) { _ = player.say("a1 s") }

  _ = player.say("{series.name} 1")
  expect player == Player(1, series)
}

test "a bad number changes nothing" {
  var player = Player(1)
  _ = player.say("d3 n")
  before = player
  for line in [
    "tangle",
    "tangle 0",
    "tangle x",
    "tangle 2 3",
    "thicket -1",
    "thicket 9223372036854775808",
  ] {
    expect player.say(line) == "Give a number from 1 up, such as tangle 3." and player == before
  }

  expect player.say("k2 n").contains("You win!")
}

// Any line.

test "mistakes and questions change nothing" {
  var player = Player(1)
  for _ in 0..each(0, 1, 2) { _ = player.say("c4 n") }

  before = player
  for line in ["", "look", "help", "hint", "aim k2 n", "chomp", "z9 n", "c4", "c4 up", "undo 1"] {
    _ = player.say(line)
    expect player == before
  }
}

type Action = swipe(u8, u8, claws.Direction) | undo | restart | junk(List<u8>)

test "whatever is typed, the printed leaves add up to the starting number" (actions: List<Action>) {
  set_time_limit(120s)
  var player = Player(1)
  for action in actions {
    _ = match action {
      :swipe(column, row, direction) =>
        player.say("{Char('a' + column % 14)}{row % 10} {direction.name}")
      :undo => player.say("undo")
      :restart => player.say("restart")
      :junk(line) => player.say(concat(["#", line]))
    }

    view = player.say("look")
    score = view.lines().first_where(line => line.starts_with("Leaves:")) else panic("no score")
    counts = score.words().filter_map(word => word.to_int())
    expect counts.size == 2 and counts.sum() == 17

    // Each leaf that's aloft is in the picture.
    expect view.lines().filter(line => not line.contains("~")).sum(line => line.count("♣"))
      == counts[0]
  }
}
