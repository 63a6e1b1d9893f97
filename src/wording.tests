import random
import ./choices { distinct_swipes }
import ./greed { all_greedy_swipes }
import ./growth { Scale, grow }
import ./session { Player, greedy_advice, swipes_at_a_loose_leaf }
import ./squares { Square }
import ./swipes { every_swipe, out_of_reach, played, random_swipe }

fn swipe_greedily(edit player: Player) -> Text {
  player.say("{all_greedy_swipes(player.game().thicket)[0]}")
}

// Goes through the squares in the order of the report, so that it needs no sort.
fn falls_by_square(before: Thicket, after: Thicket) -> List<Text> {
  var lines = List<Text>(), lodged = 0
  for column in 1..=before.width {
    for row in 1..=before.height {
      square = Square { column, row }
      for id, part in before.parts {
        if part.place != :aloft(square) or after.parts[id].place == part.place { continue }
        match (part.kind, after.parts[id].place) {
          (:leaf, :aloft(_)) => lodged += 1
          (:nest, :aloft(now)) => lines.push("The nest at {square} lodges at {now}.")
          (:nest, :ground(_)) => lines.push("The nest at {square} hits the ground.")
          else => {}
        }
      }
    }
  }

  if lodged == 1 { lines.insert(0, "1 leaf falls and lodges.") }
  if lodged > 1 { lines.insert(0, "{lodged} leaves fall and lodge.") }
  lines
}

// Counts all that a claw could take away: the squares of wood, and the joints.
fn count_uncut(game: Game) -> Int {
  thicket = game.thicket
  thicket.aloft(:wood) + thicket.parts.count(part => thicket.joint(part) is not none)
}

// The help.

test "the help explains tangles, their commands, chips and where the outer claws start" {
  var player = Player(1)
  text = player.say("help").words().list().join(" ")
  for phrase in [
    "Tangles are a second series",
    "tangle 3 begin",
    "thicket 3 begin",
    "· a loose chip of wood",
    "outer claws start two squares to each side",
    "one diagonal step to each side",
  ] {
    expect text.contains(phrase)
  }
}

test "the help lists harder" {
  var player = Player(1)
  expect player.say("help").contains("\n  harder      after a win, go again for one more leaf\n")
}

// The "Swish!" line and the score.

test "prints the thicket and the score after a swipe" {
  var player = Player(1)
  expect player.say("c4 n") == """
    Swish! You land 3 leaves.
    2 leaves fall and lodge.

    Thicket 1
        a  b  c  d  e  f  g  h  i  j  k  l  m
     8     ♣           ♣  ♣  ♣  Ü              8
     7     ┣━━█        ┃━━┻━━┻━━┻━━━━━█━━━━━┓  7
     6     ┃  █        ┃              █     ♣  6
     5     ┃  █  ♣  ♣  ┃     ┏━━┳━━━━━█━━━━━♣  5
     4     ┃━━█  ╵  ♣  ┃━━━━━┛  ♣     █        4
     3     ♣  █  ♣━━━━━┻━━┳━━━━━━━━━━━█━━━━━┓  3
     2        █           ♣           █     ♣  2
     1        █                       █        1
       ~♣~~~~~~~~~~~~~~~~~~~~~~~~~~~~~~~~~~~~~
        a  b  c  d  e  f  g  h  i  j  k  l  m
    Leaves: 14 aloft, 3 on the ground. Nests aloft: 1.
    Land 10 more leaves in 1 swipe.
    """
}

test "a second swipe reports its own leaves, and the score has them all" {
  var player = Player(1)
  reply = player.say_all(["d3 n", "k2 n"])
  expect reply.lines().first() == "Swish! You land 5 leaves."
  expect reply.lines().last_items(2) == [
    "Leaves: 2 aloft, 15 on the ground. Nests aloft: 1.",
    "Lunch is served, and every nest is safe. You win! Type next for more.",
  ]
}

test "one leaf is told in the singular" {
  var player = Player(1)
  reply = player.say("a1 w")
  expect reply.starts_with("Swish! You land 1 leaf.\n")
  expect reply.ends_with("\nLand 12 more leaves in 1 swipe.")
}

test "a swipe that only crosses loose leaves says that it cut nothing" {
  (first, second) = swipes_at_a_loose_leaf()
  var player = Player(1)
  expect player.say_all([first, second]).lines().first() == "Swish! Your claws cut nothing."
}

test "a swipe says that it cut nothing just when that's so" (
  seed: Int,
  direction: claws.Direction,
) {
  var rng = random.new(seed)
  start = Game(grow(:small, edit rng), out_of_reach, 2)
  first = rng.choice(distinct_swipes(start.thicket)) else return
  before = start.after(first)
  if before.outcome() != :playing { return }

  for swipe in every_swipe(start.thicket) {
    if swipe.direction != direction { continue }

    after = before.after(swipe)
    expect describe_swipe(swipe, before, after).contains("cut nothing")
      == (count_uncut(after) == count_uncut(before))
  }
}

// What lodged or fell.

test "says what has lodged, between the swish and the picture" {
  var player = Player(4)
  expect player.say("m4 ne")
    .starts_with("Swish! No leaves reach the ground.\n7 leaves fall and lodge.\n\nThicket 4\n")
  expect player.say("a8 se") == """
    Swish! You land 7 leaves.
    11 leaves fall and lodge.
    The nest at f7 lodges at f3.
    The nest at h7 lodges at h3.

    {player.say("look")}
    """
}

test "says which nest has hit the ground" {
  var player = Player(4)
  expect player.say("c4 e").lines().first_items(5) == [
    "Swish! You land 3 leaves.",
    "1 leaf falls and lodges.",
    "The nest at f7 lodges at f6.",
    "The nest at h7 hits the ground.",
    "",
  ]
  expect player.game().outcome() == :nest_dropped
}

test "says nothing of what's cut loose without moving" {
  var player = Player(1)
  expect player.say("i8 n").starts_with("Swish! No leaves reach the ground.\n\nThicket 1\n")
}

test "what's said to have lodged or fallen is just what did" (scale: Scale, seed: Int) {
  var rng = random.new(seed)
  var thicket = grow(scale, edit rng)
  for _ in 0..8 {
    before = thicket
    thicket = played(before, [random_swipe(before, edit rng)])
    expect describe_falls(before, thicket).lines().map(line => "{line}")
      == falls_by_square(before, thicket)
  }
}

// The advice to settle for less.

test "every run of greedy swipes in tangle 1 runs out, and is told to settle for less" {
  set_time_limit(120s)
  var player = Player(1, :tangle), endings = Set<Text>()
  for first in all_greedy_swipes(player.game().thicket) {
    expect not player.say("{first}").contains(greedy_advice)
    for second in all_greedy_swipes(player.game().thicket) {
      reply = player.say("{second}")
      [advice, ending] = reply.lines().last_items(2) else panic("the reply is too short")
      expect advice == greedy_advice and ending.starts_with("You're out of swipes")
      endings.add(ending)
      _ = player.say("undo")
    }

    _ = player.say("undo")
  }

  expect endings.has("You're out of swipes, and 1 leaf short. Type undo or restart.")
}

test "the advice comes wherever the swipes are said to have run out, until one is taken back" {
  var player = Player(1, :tangle)
  _ = swipe_greedily(edit player)
  ending = swipe_greedily(edit player).lines().last_items(2).join("\n")
  expect ending.starts_with("{greedy_advice}\nYou're out of swipes")
  expect player.say("look").ends_with("Nests aloft: 1.\n{ending}")
  expect player.say("hint") == ending and player.say("c4 n") == ending

  for line in ["undo", "look", "hint"] {
    reply = player.say(line)
    expect not reply.contains(greedy_advice) and not reply.contains("out of swipes")
  }
}

test "a swipe that was taken back doesn't count against the advice" {
  var player = Player(1, :tangle)
  _ = player.say_all(["a1 s", each("undo", "restart")])
  _ = swipe_greedily(edit player)
  expect swipe_greedily(edit player).contains(greedy_advice)
}

test "there's no advice if either swipe wasn't greedy" {
  var player = Player(1, :tangle)
  idle_turn = each(0, 1)
  for turn in 0..2 {
    reply = if turn == idle_turn { player.say("a1 s") } else { swipe_greedily(edit player) }
    expect not reply.contains(greedy_advice)
  }

  expect player.game().outcome() == :out_of_swipes
}

test "there's no advice in an ordinary thicket, even if greedy swipes lose it" {
  set_time_limit(120s)
  var player = Player(6)
  for line in ["n1 n", "s8 se", "m6 n", "t6 n"] {
    expect not player.say(line).contains(greedy_advice)
  }

  expect player.game().outcome() == :out_of_swipes
  expect are_all_greedy(player.puzzle().start.thicket, player.game().swipes)
}
