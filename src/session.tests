import random
import ./choices { distinct_swipes }
import ./greed { all_greedy_swipes }
import ./growth { Scale, grow }
import ./squares { Square }
import ./swipes { every_swipe, out_of_reach, played, random_swipe }

fn Session.say(edit self, line: Str) -> Text { @answer(line) else panic("the player quit") }

// Finds a first swipe that ends this way.
fn swipe_that_ends(start: Game, outcome: game.Outcome) -> Swipe {
  distinct_swipes(start.thicket).first_where(swipe => start.after(swipe).outcome() == outcome)
    else panic("no swipe ends that way")
}

test "prints the thicket and the score after a swipe" {
  var session = Session(1)
  expect session.say("c4 n") == """
    Swish! You land 3 leaves.
    2 leaves fall and lodge.

    Thicket 1
        a  b  c  d  e  f  g  h  i  j  k  l  m
     8     ♣           ♣  ♣  ♣  Ü              8
     7     ┣━━█        ┃━━┻━━┻━━┻━━━━━█━━━━━┓  7
     6     ┃  █        ┃              █     ♣  6
     5     ┃  █  ♣  ♣  ┃     ┏━━┳━━━━━█━━━━━♣  5
     4     ┃━━█  ╵  ♣  ┃━━━━━┛  ♣     █        4
     3     ♣  █  ♣━━━━━┻━━┳━━━━━━━━━━━█━━━━━┓  3
     2        █           ♣           █     ♣  2
     1        █                       █        1
       ~♣~~~~~~~~~~~~~~~~~~~~~~~~~~~~~~~~~~~~~
        a  b  c  d  e  f  g  h  i  j  k  l  m
    Leaves: 14 aloft, 3 on the ground. Nests aloft: 1.
    Land 10 more leaves in 1 swipe.
    """
}

test "a swipe that cuts nothing still counts" {
  var session = Session(1)
  expect session.say("a1 s").starts_with("Swish! Your claws cut nothing.")
  expect session.say("a1 s").contains("You're out of swipes, and 13 leaves short.")
}

test "the score counts a dropped nest as no longer aloft" {
  var session = Session(1)
  reply = session.say("{swipe_that_ends(session.game, :nest_dropped)}")
  expect reply.contains("Nests aloft: 0.") and reply.contains("~Ü~")
}

test "a second swipe reports its own leaves, and the score has them all" {
  var session = Session(1)
  _ = session.say("d3 n")
  reply = session.say("k2 n")
  expect reply.lines().first() == "Swish! You land 5 leaves."
  expect reply.lines().last_items(2) == [
    "Leaves: 2 aloft, 15 on the ground. Nests aloft: 1.",
    "Lunch is served, and every nest is safe. You win! Type next for more.",
  ]
}

test "one leaf is told in the singular" {
  var session = Session(1)
  reply = session.say("a1 w")
  expect reply.starts_with("Swish! You land 1 leaf.\n")
  expect reply.ends_with("\nLand 12 more leaves in 1 swipe.")
}

test "says what has lodged, between the swish and the picture" {
  var session = Session(4)
  expect session.say("m4 ne")
    .starts_with("Swish! No leaves reach the ground.\n7 leaves fall and lodge.\n\nThicket 4\n")
  expect session.say("a8 se") == """
    Swish! You land 7 leaves.
    11 leaves fall and lodge.
    The nest at f7 lodges at f3.
    The nest at h7 lodges at h3.

    {session.say("look")}
    """
}

test "says which nest has hit the ground" {
  var session = Session(4)
  expect session.say("c4 e").lines().first_items(5) == [
    "Swish! You land 3 leaves.",
    "1 leaf falls and lodges.",
    "The nest at f7 lodges at f6.",
    "The nest at h7 hits the ground.",
    "",
  ]
  expect session.game.outcome() == :nest_dropped
}

test "says nothing of what's cut loose without moving" {
  var session = Session(1)
  expect session.say("i8 n").starts_with("Swish! No leaves reach the ground.\n\nThicket 1\n")
}

// Goes through the squares in the order of the report, so that it needs no sort.
fn falls_by_square(before: Thicket, after: Thicket) -> List<Text> {
  var lines = List<Text>(), lodged = 0
  for column in 1..=before.width {
    for row in 1..=before.height {
      square = Square { column, row }
      for id, part in before.parts {
        if part.place != :aloft(square) or after.parts[id].place == part.place { continue }
        match (part.kind, after.parts[id].place) {
          (:leaf, :aloft(_)) => lodged += 1
          (:nest, :aloft(now)) => lines.push("The nest at {square} lodges at {now}.")
          (:nest, :ground(_)) => lines.push("The nest at {square} hits the ground.")
          else => {}
        }
      }
    }
  }

  if lodged == 1 { lines.insert(0, "1 leaf falls and lodges.") }
  if lodged > 1 { lines.insert(0, "{lodged} leaves fall and lodge.") }
  lines
}

test "what's said to have lodged or fallen is just what did" (scale: Scale, seed: Int) {
  var rng = random.new(seed)
  var thicket = grow(scale, edit rng)
  for _ in 0..8 {
    before = thicket
    thicket = played(before, [random_swipe(before, edit rng)])
    expect describe_falls(before, thicket).lines().map(line => "{line}")
      == falls_by_square(before, thicket)
  }
}

test "once a nest has dropped, no more swipes are made" {
  var session = Session(1)
  expect session.say("{swipe_that_ends(session.game, :nest_dropped)}").contains("A nest has hit")
  lost = session.game
  expect session.say("c4 n").starts_with("A nest has hit") and session.game == lost
}

test "once the game is won, a swipe isn't made, and leaves nothing more to undo" {
  var session = Session(1)
  expect session.say_all(["d3 n", "k2 n", "c4 n"]) == win_line
  reply = session.say("undo")
  expect reply.starts_with("Thicket 1\n") and reply.ends_with("\nLand 3 more leaves in 1 swipe.")
}

test "the help explains tangles, their commands, chips and where the outer claws start" {
  var session = Session(1)
  text = session.say("help").words().list().join(" ")
  for phrase in [
    "Tangles are a second series",
    "tangle 3 begin",
    "thicket 3 begin",
    "· a loose chip of wood",
    "outer claws start two squares to each side",
    "one diagonal step to each side",
  ] {
    expect text.contains(phrase)
  }
}

test "mistakes and questions change nothing" {
  var session = Session(1)
  for _ in 0..each(0, 1, 2) { _ = session.say("c4 n") }

  before = session
  for line in ["", "look", "help", "hint", "aim k2 n", "chomp", "z9 n", "c4", "c4 up", "undo 1"] {
    _ = session.say(line)
    expect session == before
  }
}

test "undo takes back one swipe at a time, even after the game is lost" {
  var session = Session(1)
  start = session.say("look")
  _ = session.say("c4 n")
  middle = session.say("look")
  expect session.say("a1 s").contains("out of swipes")
  expect session.say("undo") == middle
  expect session.say("undo") == start
  expect session.say("undo") == "There's no swipe to take back."
}

test "restart begins the same thicket again, and next begins the next" {
  var session = Session(1)
  _ = session.say("c4 n")
  expect session.say("restart").starts_with("Thicket 1\n") and session == Session(1)
  _ = session.say("c4 n")
  expect session.say("next").starts_with("Thicket 2\n") and session == Session(2)
}

test "restart and next stay among the tangles" {
  var session = Session(1, :tangle)
  _ = session.say("c4 n")
  expect session.say("restart").starts_with("Tangle 1\n") and session == Session(1, :tangle)
  expect session.say("next").starts_with("Tangle 2\n") and session == Session(2, :tangle)
}

test "a tangle is the same however it's reached" {
  set_time_limit(120s)
  var session = Session(6), started = Session(2, :tangle)
  expect session.say("TANGLE  2") == started.say("look") and session == started
}

test "choosing a thicket leaves nothing to undo, and next stays among the thickets" {
  var session = Session(3, :tangle)
  _ = session.say("g3 n")
  reply = session.say("thicket 1")
  expect reply.starts_with("Thicket 1\n") and reply.ends_with("Land 13 more leaves in 2 swipes.")
  expect session.say("undo") == "There's no swipe to take back."
  expect session.say("next").starts_with("Thicket 2\n")
}

test "choosing the one that's being played begins it afresh, even once it's over" {
  series = each(Series.all)
  var session = Session(1, series)
  for _ in 0..each(1, 2) { _ = session.say("a1 s") }

  _ = session.say("{series.name} 1")
  expect session == Session(1, series)
}

test "a bad number changes nothing" {
  var session = Session(1)
  _ = session.say("d3 n")
  before = session
  for line in [
    "tangle",
    "tangle 0",
    "tangle x",
    "tangle 2 3",
    "thicket -1",
    "thicket 9223372036854775808",
  ] {
    expect session.say(line) == "Give a number from 1 up, such as tangle 3." and session == before
  }

  expect session.say("k2 n").contains("You win!")
}

test "nothing comes after the last thicket" {
  var session = Session(Int.max_value())
  expect session.say("next") == "This is the last thicket."
}

test "in the last thicket, next leaves the game as it stands" {
  set_time_limit(120s)
  var session = Session(Int.max_value())
  expect session.say_all(["a1 s", "next"]) == "This is the last thicket."
  expect session.say("look").ends_with("\nLand 28 more leaves in 3 swipes.")
  expect session.say("undo").ends_with("\nLand 28 more leaves in 4 swipes.")
}

test "aiming shows the tracks, and costs no swipe" {
  var session = Session(1)
  expect session.say("aim c4 n").contains(" 7 [♣]━╋━━█    [♣]━┃")
  expect session == Session(1)
}

// Names the squares that a picture has in brackets, from the top row down.
fn bracketed_squares(picture: Str) -> List<Text> {
  var names = List<Text>()
  for line in picture.lines() {
    for index, symbol in line.char_list() {
      if symbol == '[' {
        names.push("{squares.column_letter(index / 3)}{line[..2].trim()}")
      }
    }
  }

  names
}

test "aim works after a win, on what's left" {
  var session = Session(1)
  reply = session.say_all(["d3 n", "k2 n", "aim h8 s"])
  expect reply.starts_with("Aiming h8 s. The claws would cut what's in brackets.\n")
  expect bracketed_squares(reply) == ["h8", "h7", "j7", "j5"]
}

// The first swipe leaves a leaf lying loose, by cutting either the leaf or the wood that it grew
// on. The second crosses nothing but such leaves.
fn swipes_at_a_loose_leaf() -> (Text, Text) { each(("c4 n", "c4 n"), ("d4 n", "c7 n")) }

test "an aim doesn't mark a leaf that's already loose" {
  (first, second) = swipes_at_a_loose_leaf()
  var session = Session(1)
  _ = session.say(first)
  expect not session.say("aim {second}").contains("[")
}

test "a swipe that only crosses loose leaves says that it cut nothing" {
  (first, second) = swipes_at_a_loose_leaf()
  var session = Session(1)
  _ = session.say(first)
  expect session.say(second).lines().first() == "Swish! Your claws cut nothing."
}

// Counts all that a claw could take away: the squares of wood, and the joints.
fn count_uncut(game: Game) -> Int {
  thicket = game.thicket
  thicket.aloft(:wood) + thicket.parts.count(part => thicket.joint(part) is not none)
}

test "a swipe says that it cut nothing just when that's so" (
  seed: Int,
  direction: claws.Direction,
) {
  var rng = random.new(seed)
  start = Game(grow(:small, edit rng), out_of_reach, 2)
  first = rng.choice(distinct_swipes(start.thicket)) else return
  before = start.after(first)
  if before.outcome() != :playing { return }

  for swipe in every_swipe(start.thicket) {
    if swipe.direction != direction { continue }

    after = before.after(swipe)
    expect describe_swipe(swipe, before, after).contains("cut nothing")
      == (count_uncut(after) == count_uncut(before))
  }
}

const greedy_advice = "You took the most you could each time. Try settling for less at first."

fn Session.swipe_greedily(edit self) -> Text { @say("{all_greedy_swipes(@game.thicket)[0]}") }

test "every run of greedy swipes in tangle 1 runs out, and is told to settle for less" {
  set_time_limit(120s)
  var session = Session(1, :tangle), endings = Set<Text>()
  for first in all_greedy_swipes(session.game.thicket) {
    expect not session.say("{first}").contains(greedy_advice)
    for second in all_greedy_swipes(session.game.thicket) {
      reply = session.say("{second}")
      [advice, ending] = reply.lines().last_items(2) else panic("the reply is too short")
      expect advice == greedy_advice and ending.starts_with("You're out of swipes")
      endings.add(ending)
      _ = session.say("undo")
    }

    _ = session.say("undo")
  }

  expect endings.has("You're out of swipes, and 1 leaf short. Type undo or restart.")
}

test "the advice comes wherever the swipes are said to have run out, until one is taken back" {
  var session = Session(1, :tangle)
  _ = session.swipe_greedily()
  ending = session.swipe_greedily().lines().last_items(2).join("\n")
  expect ending.starts_with("{greedy_advice}\nYou're out of swipes")
  expect session.say("look").ends_with("Nests aloft: 1.\n{ending}")
  expect session.say("hint") == ending and session.say("c4 n") == ending

  for line in ["undo", "look", "hint"] {
    reply = session.say(line)
    expect not reply.contains(greedy_advice) and not reply.contains("out of swipes")
  }
}

test "a swipe that was taken back doesn't count against the advice" {
  var session = Session(1, :tangle)
  _ = session.say("a1 s")
  _ = session.say(each("undo", "restart"))
  _ = session.swipe_greedily()
  expect session.swipe_greedily().contains(greedy_advice)
}

test "there's no advice if either swipe wasn't greedy" {
  var session = Session(1, :tangle)
  idle_turn = each(0, 1)
  for turn in 0..2 {
    reply = if turn == idle_turn { session.say("a1 s") } else { session.swipe_greedily() }
    expect not reply.contains(greedy_advice)
  }

  expect session.game.outcome() == :out_of_swipes
}

test "there's no advice in an ordinary thicket, even if greedy swipes lose it" {
  set_time_limit(120s)
  var session = Session(6)
  for line in ["n1 n", "s8 se", "m6 n", "t6 n"] {
    expect not session.say(line).contains(greedy_advice)
  }

  expect session.game.outcome() == :out_of_swipes
  expect are_all_greedy(session.puzzle.start.thicket, session.game.swipes)
}

fn Session.follow_hints(edit self) {
  while @say("hint").strip_prefix("Try ") is some(advice) { _ = @say(advice.trim_suffix(".")) }
}

test "following the hints wins" {
  set_time_limit(120s)
  var session = Session(each(1, 3, 6), each(Series.all))
  session.follow_hints()
  expect session.say("hint").contains("You win!")
}

test "hints carry on from a good swipe of the player's own" {
  var session = Session(1)
  _ = session.say("{session.puzzle.solution[1]}")
  session.follow_hints()
  expect session.game.outcome() == :won
}

test "a hint says so if it finds no way to win" {
  var session = Session(1)
  _ = session.say("a1 s")
  expect session.say("hint") == "I can't see a way to win from here. Try undo."
}

test "once a nest has dropped, a hint only says so, and next still goes on" {
  var session = Session(1)
  expect session.say_all(["d3 n", "m5 w", "hint"])
    == "A nest has hit the ground. Type undo or restart."
  reply = session.say("next")
  expect reply.starts_with("Thicket 2\n") and reply.ends_with("\nLand 9 more leaves in 2 swipes.")
}

// Returns the reply to the last line.
fn Session.say_all(edit self, lines: [Str]) -> Text {
  var reply = ""
  for line in lines { reply = @say(line) }

  reply
}

const win_line = "Lunch is served, and every nest is safe. You win! Type next for more."
const refusal = "I can't see a way to land more leaves than that. Type next for more."

test "harder begins the same thicket again for one more leaf, with nothing to undo" {
  var session = Session(1)
  picture = draw(session.game.thicket)
  expect session.say_all(["d3 n", "f3 n"]).ends_with(win_line) and session.game.harvest() == 13
  expect session.say("harder") == """
    Go again, for 14 leaves this time.

    Thicket 1
    {picture}
    Leaves: 17 aloft, 0 on the ground. Nests aloft: 1.
    Land 14 more leaves in 2 swipes.
    """
  expect session.say("undo") == "There's no swipe to take back."
}

test "the raised goal lasts through undo and restart, and can be raised again" {
  var session = Session(1)
  expect session.say_all(["d3 n", "f3 n", "harder", "d3 n", "f3 n"])
    .ends_with("\nYou're out of swipes, and 1 leaf short. Type undo or restart.")
  expect session.say("undo").ends_with("\nLand 4 more leaves in 1 swipe.")
  expect session.say("restart").ends_with("\nLand 14 more leaves in 2 swipes.")
  expect session.say_all(["d3 n", "j1 n"]).ends_with(win_line) and session.game.harvest() == 14
  expect session.say("harder").starts_with("Go again, for 15 leaves this time.\n")
  expect session.say_all(["d3 n", "k2 n"]).ends_with(win_line)
}

test "harder counts from the leaves that landed, and not from the goal" {
  var session = Session(1)
  expect session.say_all(["d3 n", "j1 n", "harder"])
    .starts_with("Go again, for 15 leaves this time.\n")
}

test "after a win with a swipe to spare, harder gives all the swipes, and that win falls short" {
  set_time_limit(120s)
  var session = Session(15)
  win = ["c3 n", "n3 n", "n6 n"]
  expect session.say_all(win).ends_with(win_line)
  expect session.game.harvest() == 25 and session.game.swipes_left() == 1

  reply = session.say("harder")
  expect reply.starts_with("Go again, for 26 leaves this time.\n")
  expect reply.ends_with("\nLand 26 more leaves in 4 swipes.")
  expect session.say_all(win).ends_with("\nLand 1 more leaf in 1 swipe.")
  expect session.say("harder") == "Win this one first."
}

test "harder changes nothing unless the game as it stands is won" {
  var session = Session(1)
  lines: List<Str> = each(
    [],
    ["d3 n"],
    ["d3 n", "g3 n"],
    ["a1 s", "a1 s"],
    ["d3 n", "f3 n", "undo"],
    ["d3 n", "f3 n", "restart"],
    ["d3 n", "f3 n", "harder"],
  )
  _ = session.say_all(lines)
  before = session
  expect session.say("harder") == "Win this one first." and session == before
}

test "a refused harder leaves the win to be had, and harder with more words is mistyped" {
  var session = Session(1)
  expect session.say_all(["d3 n", "f3 n", "undo", "harder", "f3 n"]).ends_with(win_line)
  won = session
  expect session.say("harder 2") == "Type a square and a direction, such as c4 ne, or type help."
  expect session == won
}

test "next and a number begin with the usual goal" {
  set_time_limit(120s)
  var session = Session(4)
  expect session.say_all(["n2 n", "f1 n", "b4 n"]).ends_with(win_line)
  expect session.say("HARDER").ends_with("\nLand 17 more leaves in 3 swipes.")

  (line, title, goal) = each(("thicket 4", "Thicket 4", 16), ("next", "Thicket 5", 14))
  reply = session.say(line)
  expect reply.starts_with("{title}\n")
    and reply.ends_with("\nLand {goal} more leaves in 3 swipes.")
}

test "a harder tangle still advises against greed, and its hints meet the new goal" {
  set_time_limit(120s)
  var session = Session(3, :tangle)
  reply = session.say_all(["c1 n", "o4 n", "a3 ne", "harder"])
  expect reply.starts_with("Go again, for 21 leaves this time.\n\nTangle 3\n")
  expect reply.ends_with("\nLand 21 more leaves in 3 swipes.")
  expect session.say_all(["g2 ne", "n3 ne", "c4 nw"])
    .ends_with("\n{greedy_advice}\nYou're out of swipes, and 2 leaves short. Type undo or restart.")

  _ = session.say("restart")
  session.follow_hints()
  expect session.game.outcome() == :won and session.game.harvest() >= 21
  expect session.say("tangle 3").ends_with("\nLand 20 more leaves in 3 swipes.")
}

test "after a swipe of the player's own, hints aim for the raised goal" {
  var session = Session(1)
  _ = session.say_all(["d3 n", "j1 n", "harder", "k2 n"])
  session.follow_hints()
  expect session.game.outcome() == :won and session.game.harvest() == 15
}

test "harder leaves the win as it is if no more leaves can be landed" {
  (number, series, most) = each((1, Series.thicket, 15), (2, :thicket, 11), (1, :tangle, 13))
  var session = Session(number, series)
  session.follow_hints()
  won = session
  expect session.say("harder") == refusal
  expect session == won and won.game.harvest() == most
}

test "the help lists harder" {
  var session = Session(1)
  expect session.say("help").contains("\n  harder      after a win, go again for one more leaf\n")
}

// Checks that there's a hint, and that following the hints wins with at least so many leaves.
fn Session.expect_hints_to_land(edit self, leaves: Size) {
  expect @say("hint").starts_with("Try ")
  @follow_hints()
  expect @game.outcome() == :won and @game.harvest() >= leaves
}

test "hints carry on after one of their own swipes is made out of turn" {
  set_time_limit(120s)
  (number, first, goal) = each((5, "h5 n", 26), (14, "f6 ne", 32))
  var session = Session(number, :tangle)
  _ = session.say(first)
  session.expect_hints_to_land(goal)
}

test "hints leave out those of their swipes that are no longer needed" {
  set_time_limit(120s)
  var session = Session(15)
  _ = session.say("c3 n")
  session.follow_hints()
  expect session.game.outcome() == :won and session.game.swipes_left() == 1
}

test "a hint still says to undo a swipe that leaves no way to win" {
  set_time_limit(120s)
  var session = Session(5, :tangle)
  expect session.say("hint") == "Try b5 e."
  expect session.say_all(["b5 n", "hint"]) == "I can't see a way to win from here. Try undo."
}

test "after harder, hints carry on from one of their own swipes that's made out of turn" {
  set_time_limit(120s)
  var session = Session(5)
  expect session.say_all(["d4 n", "k4 n", "o4 ne", "harder"])
    .starts_with("Go again, for 17 leaves this time.\n")
  _ = session.say("o4 ne")
  session.expect_hints_to_land(17)
}

test "after harder, hints carry on from their first cut made from the other end, or their last" {
  set_time_limit(120s)
  var session = Session(6, :tangle)
  expect session.say_all(["o4 ne", "g1 n", "h7 n", "d4 nw", "harder"])
    .starts_with("Go again, for 27 leaves this time.\n")
  for first in ["s8 sw", "d4 nw"] {
    _ = session.say_all(["restart", first])
    session.expect_hints_to_land(27)
  }
}

test "harder raises the goal if changing one swipe would meet it" {
  set_time_limit(120s)
  var session = Session(9)
  expect session.say_all(["h8 se", "u2 n", "t8 ne", "a6 se", "harder"])
    .starts_with("Go again, for 30 leaves this time.\n")
  session.expect_hints_to_land(30)
}

test "harder raises the goal if a win that was taken back landed more" {
  set_time_limit(120s)
  var session = Session(13, :tangle)
  expect session.say_all(["h8 se", "d8 sw", "r5 e", "n7 n"]).ends_with(win_line)
  expect session.game.harvest() == 38

  way_back: List<Str> = each(["restart"], ["undo", "undo", "undo", "undo"])
  _ = session.say_all(way_back)
  expect session.say_all(["r5 e", "d3 n", "d7 n", "j4 ne"]).ends_with(win_line)
  expect session.say("harder").starts_with("Go again, for 38 leaves this time.\n")
  session.expect_hints_to_land(38)
}

test "the best win is kept through a lesser one, undo, restart and harder" {
  var session = Session(1)
  _ = session.say_all(["d3 n", "k2 n"])
  best = session.game
  for line in ["undo", "m5 w", "undo", "f3 n", "harder", "d3 n", "j1 n", "restart"] {
    _ = session.say(line)
    expect session.best_win == best
  }
}

test "next and a number forget the earlier wins" {
  (line, number) = each(("next", 2), ("thicket 1", 1))
  var session = Session(1)
  _ = session.say_all(["d3 n", "k2 n", line])
  expect session == Session(number)
}

test "a harvest that dropped a nest is no earlier win" {
  var session = Session(1)
  expect session.say_all(["d3 n", "m5 w"]).contains("17 on the ground. Nests aloft: 0.")
  expect session.say_all(["undo", "k2 n"]).ends_with(win_line) and session.game.harvest() == 15
  expect session.say("harder") == refusal
  expect session.say_all(["restart", "d3 n", "f3 n", "harder"])
    .starts_with("Go again, for 14 leaves this time.\n")
}

test "a win in another puzzle is no earlier win" {
  var session = Session(1)
  expect session.say_all(["d3 n", "k2 n"]).ends_with(win_line) and session.game.harvest() == 15
  expect session.say_all(["tangle 1", "a1 n", "j3 n"]).ends_with(win_line)
  expect session.game.harvest() == 13 and session.say("harder") == refusal
}

type Action = swipe(u8, u8, claws.Direction) | undo | restart | junk(List<u8>)

test "whatever is typed, the printed leaves add up to the starting number" (actions: List<Action>) {
  set_time_limit(120s)
  var session = Session(1)
  for action in actions {
    _ = match action {
      :swipe(column, row, direction) =>
        session.answer("{Char('a' + column % 14)}{row % 10} {direction.name}")
      :undo => session.answer("undo")
      :restart => session.answer("restart")
      :junk(line) => session.answer(concat(["#", line]))
    }

    view = session.say("look")
    score = view.lines().first_where(line => line.starts_with("Leaves:")) else panic("no score")
    counts = score.words().filter_map(word => word.to_int())
    expect counts.size == 2 and counts.sum() == 17

    // Each leaf that's aloft is in the picture.
    expect view.lines().filter(line => not line.contains("~")).sum(line => line.count("♣"))
      == counts[0]
  }
}
