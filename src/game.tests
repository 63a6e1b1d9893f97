import ./sketch { at, sketch, two_boughs }
import ./swipes { swipe }

fn game(goal: Size, swipe_limit: Size) -> Game { Game(two_boughs(), goal, swipe_limit) }

test "landing enough leaves wins, even with the last swipe" {
  end = game(each(1, 2), each(1, 2)).after(swipe("c3", :n))
  expect end.harvest() == 2 and end.outcome() == :won
}

test "one leaf short, play goes on until the swipes run out" {
  first = game(3, 2).after(swipe("c3", :n))
  expect first.outcome() == :playing and first.swipes_left() == 1
  expect first.after(swipe("a1", :s)).outcome() == :out_of_swipes
}

test "a swipe that reaches the goal but drops a nest loses" {
  end = game(1, each(1, 2)).after(swipe("g3", :n))
  expect end.harvest() == 1 and end.outcome() == :nest_dropped
}

test "a dropped nest ends the game, even with swipes left and the goal not met" {
  expect game(3, 2).after(swipe("g3", :n)).outcome() == :nest_dropped
}

test "a nest that falls and lodges isn't dropped" {
  thicket = sketch(7, 7, ["a6 trunk", "g2 trunk", "a6 rrrr*", "d6 u@", "g2 llll*"])
  end = Game(thicket, 2, 2).after(swipe("b6", :nw))
  expect end.thicket.parts.any(part => part.kind == :nest and part.square() == at("d4"))
  expect end.outcome() == :playing
}
