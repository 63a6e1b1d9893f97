import random
import ./choices { distinct_swipes }
import ./greed { all_greedy_swipes }
import ./growth { Scale, grow }
import ./squares { Square }
import ./swipes { every_swipe, out_of_reach, played, random_swipe }

pub const win_line = "Lunch is served, and every nest is safe. You win! Type next for more."
pub const greedy_advice = "You took the most you could each time. Try settling for less at first."

// Types lines at a session. It's a type of its own so that other files' tests can use its methods.
pub data Player { session: Session }

pub fn Player.new(number: Number, series: Series = :thicket) -> Player {
  Player { session: Session(number, series) }
}

pub fn Player.puzzle(self) -> Puzzle { @session.puzzle }

pub fn Player.game(self) -> Game { @session.game }

pub fn Player.best_win(self) -> Game? { @session.best_win }

pub fn Player.say(edit self, line: [u8]) -> Text {
  @session.answer(line) else panic("the player quit")
}

// Returns the reply to the last line.
pub fn Player.say_all(edit self, lines: [Str]) -> Text {
  var reply = ""
  for line in lines { reply = @say(line) }

  reply
}

// Checks that there's a hint, and that following the hints wins with at least so many leaves.
pub fn Player.expect_hints_to_land(edit self, leaves: Size) {
  var hint = @say("hint")
  expect hint.starts_with("Try ")
  while hint.starts_with("Try ") {
    hint = @say_all([hint.trim_prefix("Try ").trim_suffix("."), "hint"])
  }

  expect hint == win_line and @game().outcome() == :won and @game().harvest() >= leaves
}

// Finds a first swipe that ends this way.
fn swipe_that_ends(start: Game, outcome: game.Outcome) -> Swipe {
  distinct_swipes(start.thicket).first_where(swipe => start.after(swipe).outcome() == outcome)
    else panic("no swipe ends that way")
}

fn swipe_greedily(edit player: Player) -> Text {
  player.say("{all_greedy_swipes(player.game().thicket)[0]}")
}

test "prints the thicket and the score after a swipe" {
  var player = Player(1)
  expect player.say("c4 n") == """
    Swish! You land 3 leaves.
    2 leaves fall and lodge.

    Thicket 1
        a  b  c  d  e  f  g  h  i  j  k  l  m
     8     ♣           ♣  ♣  ♣  Ü              8
     7     ┣━━█        ┃━━┻━━┻━━┻━━━━━█━━━━━┓  7
     6     ┃  █        ┃              █     ♣  6
     5     ┃  █  ♣  ♣  ┃     ┏━━┳━━━━━█━━━━━♣  5
     4     ┃━━█  ╵  ♣  ┃━━━━━┛  ♣     █        4
     3     ♣  █  ♣━━━━━┻━━┳━━━━━━━━━━━█━━━━━┓  3
     2        █           ♣           █     ♣  2
     1        █                       █        1
       ~♣~~~~~~~~~~~~~~~~~~~~~~~~~~~~~~~~~~~~~
        a  b  c  d  e  f  g  h  i  j  k  l  m
    Leaves: 14 aloft, 3 on the ground. Nests aloft: 1.
    Land 10 more leaves in 1 swipe.
    """
}

test "a swipe that cuts nothing still counts" {
  var player = Player(1)
  expect player.say("a1 s").starts_with("Swish! Your claws cut nothing.")
  expect player.say("a1 s").contains("You're out of swipes, and 13 leaves short.")
}

test "the score counts a dropped nest as no longer aloft" {
  var player = Player(1)
  reply = player.say("{swipe_that_ends(player.game(), :nest_dropped)}")
  expect reply.contains("Nests aloft: 0.") and reply.contains("~Ü~")
}

test "a second swipe reports its own leaves, and the score has them all" {
  var player = Player(1)
  reply = player.say_all(["d3 n", "k2 n"])
  expect reply.lines().first() == "Swish! You land 5 leaves."
  expect reply.lines().last_items(2) == [
    "Leaves: 2 aloft, 15 on the ground. Nests aloft: 1.",
    "Lunch is served, and every nest is safe. You win! Type next for more.",
  ]
}

test "one leaf is told in the singular" {
  var player = Player(1)
  reply = player.say("a1 w")
  expect reply.starts_with("Swish! You land 1 leaf.\n")
  expect reply.ends_with("\nLand 12 more leaves in 1 swipe.")
}

test "says what has lodged, between the swish and the picture" {
  var player = Player(4)
  expect player.say("m4 ne")
    .starts_with("Swish! No leaves reach the ground.\n7 leaves fall and lodge.\n\nThicket 4\n")
  expect player.say("a8 se") == """
    Swish! You land 7 leaves.
    11 leaves fall and lodge.
    The nest at f7 lodges at f3.
    The nest at h7 lodges at h3.

    {player.say("look")}
    """
}

test "says which nest has hit the ground" {
  var player = Player(4)
  expect player.say("c4 e").lines().first_items(5) == [
    "Swish! You land 3 leaves.",
    "1 leaf falls and lodges.",
    "The nest at f7 lodges at f6.",
    "The nest at h7 hits the ground.",
    "",
  ]
  expect player.game().outcome() == :nest_dropped
}

test "says nothing of what's cut loose without moving" {
  var player = Player(1)
  expect player.say("i8 n").starts_with("Swish! No leaves reach the ground.\n\nThicket 1\n")
}

// Goes through the squares in the order of the report, so that it needs no sort.
fn falls_by_square(before: Thicket, after: Thicket) -> List<Text> {
  var lines = List<Text>(), lodged = 0
  for column in 1..=before.width {
    for row in 1..=before.height {
      square = Square { column, row }
      for id, part in before.parts {
        if part.place != :aloft(square) or after.parts[id].place == part.place { continue }
        match (part.kind, after.parts[id].place) {
          (:leaf, :aloft(_)) => lodged += 1
          (:nest, :aloft(now)) => lines.push("The nest at {square} lodges at {now}.")
          (:nest, :ground(_)) => lines.push("The nest at {square} hits the ground.")
          else => {}
        }
      }
    }
  }

  if lodged == 1 { lines.insert(0, "1 leaf falls and lodges.") }
  if lodged > 1 { lines.insert(0, "{lodged} leaves fall and lodge.") }
  lines
}

test "what's said to have lodged or fallen is just what did" (scale: Scale, seed: Int) {
  var rng = random.new(seed)
  var thicket = grow(scale, edit rng)
  for _ in 0..8 {
    before = thicket
    thicket = played(before, [random_swipe(before, edit rng)])
    expect describe_falls(before, thicket).lines().map(line => "{line}")
      == falls_by_square(before, thicket)
  }
}

test "once a nest has dropped, no more swipes are made" {
  var player = Player(1)
  expect player.say("{swipe_that_ends(player.game(), :nest_dropped)}").contains("A nest has hit")
  lost = player.game()
  expect player.say("c4 n").starts_with("A nest has hit") and player.game() == lost
}

test "once the game is won, a swipe isn't made, and leaves nothing more to undo" {
  var player = Player(1)
  expect player.say_all(["d3 n", "k2 n", "c4 n"]) == win_line
  reply = player.say("undo")
  expect reply.starts_with("Thicket 1\n") and reply.ends_with("\nLand 3 more leaves in 1 swipe.")
}

test "the help explains tangles, their commands, chips and where the outer claws start" {
  var player = Player(1)
  text = player.say("help").words().list().join(" ")
  for phrase in [
    "Tangles are a second series",
    "tangle 3 begin",
    "thicket 3 begin",
    "· a loose chip of wood",
    "outer claws start two squares to each side",
    "one diagonal step to each side",
  ] {
    expect text.contains(phrase)
  }
}

test "mistakes and questions change nothing" {
  var player = Player(1)
  for _ in 0..each(0, 1, 2) { _ = player.say("c4 n") }

  before = player
  for line in ["", "look", "help", "hint", "aim k2 n", "chomp", "z9 n", "c4", "c4 up", "undo 1"] {
    _ = player.say(line)
    expect player == before
  }
}

test "undo takes back one swipe at a time, even after the game is lost" {
  var player = Player(1)
  start = player.say("look")
  middle = player.say_all(["c4 n", "look"])
  expect player.say("a1 s").contains("out of swipes")
  expect player.say("undo") == middle
  expect player.say("undo") == start
  expect player.say("undo") == "There's no swipe to take back."
}

test "restart begins the same thicket again, and next begins the next" {
  var player = Player(1)
  expect player.say_all(["c4 n", "restart"]).starts_with("Thicket 1\n") and player == Player(1)
  expect player.say_all(["c4 n", "next"]).starts_with("Thicket 2\n") and player == Player(2)
}

test "restart and next stay among the tangles" {
  var player = Player(1, :tangle)
  expect player.say_all(["c4 n", "restart"]).starts_with("Tangle 1\n")
    and player == Player(1, :tangle)
  expect player.say("next").starts_with("Tangle 2\n") and player == Player(2, :tangle)
}

test "a tangle is the same however it's reached" {
  set_time_limit(120s)
  var player = Player(6), started = Player(2, :tangle)
  expect player.say("TANGLE  2") == started.say("look") and player == started
}

test "choosing a thicket leaves nothing to undo, and next stays among the thickets" {
  var player = Player(3, :tangle)
  reply = player.say_all(["g3 n", "thicket 1"])
  expect reply.starts_with("Thicket 1\n") and reply.ends_with("Land 13 more leaves in 2 swipes.")
  expect player.say("undo") == "There's no swipe to take back."
  expect player.say("next").starts_with("Thicket 2\n")
}

test "choosing the one that's being played begins it afresh, even once it's over" {
  series = each(Series.all)
  var player = Player(1, series)
  for _ in 0..each(1, 2) { _ = player.say("a1 s") }

  _ = player.say("{series.name} 1")
  expect player == Player(1, series)
}

test "a bad number changes nothing" {
  var player = Player(1)
  _ = player.say("d3 n")
  before = player
  for line in [
    "tangle",
    "tangle 0",
    "tangle x",
    "tangle 2 3",
    "thicket -1",
    "thicket 9223372036854775808",
  ] {
    expect player.say(line) == "Give a number from 1 up, such as tangle 3." and player == before
  }

  expect player.say("k2 n").contains("You win!")
}

test "nothing comes after the last thicket" {
  var player = Player(Int.max_value())
  expect player.say("next") == "This is the last thicket."
}

test "in the last thicket, next leaves the game as it stands" {
  set_time_limit(120s)
  var player = Player(Int.max_value())
  expect player.say_all(["a1 s", "next"]) == "This is the last thicket."
  expect player.say("look").ends_with("\nLand 28 more leaves in 3 swipes.")
  expect player.say("undo").ends_with("\nLand 28 more leaves in 4 swipes.")
}

test "aiming shows the tracks, and costs no swipe" {
  var player = Player(1)
  expect player.say("aim c4 n").contains(" 7 [♣]━╋━━█    [♣]━┃")
  expect player == Player(1)
}

// Names the squares that a picture has in brackets, from the top row down.
fn bracketed_squares(picture: Str) -> List<Text> {
  var names = List<Text>()
  for line in picture.lines() {
    for index, symbol in line.char_list() {
      if symbol == '[' {
        names.push("{squares.column_letter(index / 3)}{line[..2].trim()}")
      }
    }
  }

  names
}

test "aim works after a win, on what's left" {
  var player = Player(1)
  reply = player.say_all(["d3 n", "k2 n", "aim h8 s"])
  expect reply.starts_with("Aiming h8 s. The claws would cut what's in brackets.\n")
  expect bracketed_squares(reply) == ["h8", "h7", "j7", "j5"]
}

// The first swipe leaves a leaf lying loose, by cutting either the leaf or the wood that it grew
// on. The second crosses nothing but such leaves.
fn swipes_at_a_loose_leaf() -> (Text, Text) { each(("c4 n", "c4 n"), ("d4 n", "c7 n")) }

test "an aim doesn't mark a leaf that's already loose" {
  (first, second) = swipes_at_a_loose_leaf()
  var player = Player(1)
  expect not player.say_all([first, "aim {second}"]).contains("[")
}

test "a swipe that only crosses loose leaves says that it cut nothing" {
  (first, second) = swipes_at_a_loose_leaf()
  var player = Player(1)
  expect player.say_all([first, second]).lines().first() == "Swish! Your claws cut nothing."
}

// Counts all that a claw could take away: the squares of wood, and the joints.
fn count_uncut(game: Game) -> Int {
  thicket = game.thicket
  thicket.aloft(:wood) + thicket.parts.count(part => thicket.joint(part) is not none)
}

test "a swipe says that it cut nothing just when that's so" (
  seed: Int,
  direction: claws.Direction,
) {
  var rng = random.new(seed)
  start = Game(grow(:small, edit rng), out_of_reach, 2)
  first = rng.choice(distinct_swipes(start.thicket)) else return
  before = start.after(first)
  if before.outcome() != :playing { return }

  for swipe in every_swipe(start.thicket) {
    if swipe.direction != direction { continue }

    after = before.after(swipe)
    expect describe_swipe(swipe, before, after).contains("cut nothing")
      == (count_uncut(after) == count_uncut(before))
  }
}

test "every run of greedy swipes in tangle 1 runs out, and is told to settle for less" {
  set_time_limit(120s)
  var player = Player(1, :tangle), endings = Set<Text>()
  for first in all_greedy_swipes(player.game().thicket) {
    expect not player.say("{first}").contains(greedy_advice)
    for second in all_greedy_swipes(player.game().thicket) {
      reply = player.say("{second}")
      [advice, ending] = reply.lines().last_items(2) else panic("the reply is too short")
      expect advice == greedy_advice and ending.starts_with("You're out of swipes")
      endings.add(ending)
      _ = player.say("undo")
    }

    _ = player.say("undo")
  }

  expect endings.has("You're out of swipes, and 1 leaf short. Type undo or restart.")
}

test "the advice comes wherever the swipes are said to have run out, until one is taken back" {
  var player = Player(1, :tangle)
  _ = swipe_greedily(edit player)
  ending = swipe_greedily(edit player).lines().last_items(2).join("\n")
  expect ending.starts_with("{greedy_advice}\nYou're out of swipes")
  expect player.say("look").ends_with("Nests aloft: 1.\n{ending}")
  expect player.say("hint") == ending and player.say("c4 n") == ending

  for line in ["undo", "look", "hint"] {
    reply = player.say(line)
    expect not reply.contains(greedy_advice) and not reply.contains("out of swipes")
  }
}

test "a swipe that was taken back doesn't count against the advice" {
  var player = Player(1, :tangle)
  _ = player.say_all(["a1 s", each("undo", "restart")])
  _ = swipe_greedily(edit player)
  expect swipe_greedily(edit player).contains(greedy_advice)
}

test "there's no advice if either swipe wasn't greedy" {
  var player = Player(1, :tangle)
  idle_turn = each(0, 1)
  for turn in 0..2 {
    reply = if turn == idle_turn { player.say("a1 s") } else { swipe_greedily(edit player) }
    expect not reply.contains(greedy_advice)
  }

  expect player.game().outcome() == :out_of_swipes
}

test "there's no advice in an ordinary thicket, even if greedy swipes lose it" {
  set_time_limit(120s)
  var player = Player(6)
  for line in ["n1 n", "s8 se", "m6 n", "t6 n"] {
    expect not player.say(line).contains(greedy_advice)
  }

  expect player.game().outcome() == :out_of_swipes
  expect are_all_greedy(player.puzzle().start.thicket, player.game().swipes)
}

test "the help lists harder" {
  var player = Player(1)
  expect player.say("help").contains("\n  harder      after a win, go again for one more leaf\n")
}

type Action = swipe(u8, u8, claws.Direction) | undo | restart | junk(List<u8>)

test "whatever is typed, the printed leaves add up to the starting number" (actions: List<Action>) {
  set_time_limit(120s)
  var player = Player(1)
  for action in actions {
    _ = match action {
      :swipe(column, row, direction) =>
        player.say("{Char('a' + column % 14)}{row % 10} {direction.name}")
      :undo => player.say("undo")
      :restart => player.say("restart")
      :junk(line) => player.say(concat(["#", line]))
    }

    view = player.say("look")
    score = view.lines().first_where(line => line.starts_with("Leaves:")) else panic("no score")
    counts = score.words().filter_map(word => word.to_int())
    expect counts.size == 2 and counts.sum() == 17

    // Each leaf that's aloft is in the picture.
    expect view.lines().filter(line => not line.contains("~")).sum(line => line.count("♣"))
      == counts[0]
  }
}
