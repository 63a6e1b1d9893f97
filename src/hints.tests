import ./puzzle { Series }
import ./session { Player }

test "following the hints wins" {
  set_time_limit(120s)
  var player = Player(each(1, 3, 6), each(Series.all))
  player.expect_hints_to_land(player.game().goal)
}

test "hints carry on from a good swipe of the player's own" {
  var player = Player(1)
  _ = player.say("{player.puzzle().solution[1]}")
  player.expect_hints_to_land(13)
}

test "hints carry on after one of their own swipes is made out of turn" {
  set_time_limit(120s)
  (number, first, goal) = each((5, "h5 n", 26), (14, "f6 ne", 32))
  var player = Player(number, :tangle)
  _ = player.say(first)
  player.expect_hints_to_land(goal)
}

test "hints leave out those of their swipes that are no longer needed" {
  set_time_limit(120s)
  var player = Player(15)
  _ = player.say("c3 n")
  player.expect_hints_to_land(player.game().goal)
  expect player.game().swipes_left() == 1
}

test "a hint says so if it finds no way to win" {
  var player = Player(1)
  expect player.say_all(["a1 s", "hint"]) == "I can't see a way to win from here. Try undo."
}

test "a hint still says to undo a swipe that leaves no way to win" {
  set_time_limit(120s)
  var player = Player(5, :tangle)
  expect player.say("hint") == "Try b5 e."
  expect player.say_all(["b5 n", "hint"]) == "I can't see a way to win from here. Try undo."
}

test "once a nest has dropped, a hint only says so, and next still goes on" {
  var player = Player(1)
  expect player.say_all(["d3 n", "m5 w", "hint"])
    == "A nest has hit the ground. Type undo or restart."
  reply = player.say("next")
  expect reply.starts_with("Thicket 2\n") and reply.ends_with("\nLand 9 more leaves in 2 swipes.")
}

test "after a swipe of the player's own, hints aim for the raised goal" {
  var player = Player(1)
  _ = player.say_all(["d3 n", "j1 n", "harder", "k2 n"])
  player.expect_hints_to_land(15)
  expect player.game().harvest() == 15
}

test "after harder, hints carry on from one of their own swipes that's made out of turn" {
  set_time_limit(120s)
  var player = Player(5)
  expect player.say_all(["d4 n", "k4 n", "o4 ne", "harder"])
    .starts_with("Go again, for 17 leaves this time.\n")
  _ = player.say("o4 ne")
  player.expect_hints_to_land(17)
}

test "after harder, hints carry on from their first cut made from the other end, or their last" {
  set_time_limit(120s)
  var player = Player(6, :tangle)
  expect player.say_all(["o4 ne", "g1 n", "h7 n", "d4 nw", "harder"])
    .starts_with("Go again, for 27 leaves this time.\n")
  for first in ["s8 sw", "d4 nw"] {
    _ = player.say_all(["restart", first])
    player.expect_hints_to_land(27)
  }
}
