import ./claws { Direction }
import ./sketch { sketch }
import ./swipes { swipe }

// Cuts the thicket, and lists the squares of the parts that nothing then holds.
fn unheld(take thicket: Thicket, start: Str, direction: Direction) -> Text {
  thicket.cut(swipe(start, direction))
  held = find_held(thicket)
  var names = List<Text>()
  for id, part in thicket.parts {
    if not held[id] and part.square() is some(square) { names.push("{square}") }
  }

  names.join(" ")
}

test "only what's beyond the cut loses its hold" {
  expect unheld(sketch(6, 5, ["a5 trunk", "a5 rrrr*"]), "c5", :sw) == "d5 e5"
}

test "one square of support holds a whole piece, on either side of it" {
  thicket = sketch(7, 5, ["a5 trunk", "a5 rrrrrr*", "a3 rrrru"])
  expect unheld(thicket, "b5", :nw) == ""
}

test "a piece that's beside a held one isn't held by it" {
  expect unheld(sketch(6, 5, ["a5 trunk", "f5 trunk", "a5 rrrr*"]), "b5", :nw) == "c5 d5 e5"
}

test "a branch snags on one that it crosses" {
  thicket = sketch(7, 6, ["a6 trunk", "a3 rrrrr*", "a6 rrrdddd*"])
  expect unheld(thicket, "b6", :nw) == ""
}

test "two loose pieces don't hold each other up" {
  // The hook from c6 rests on the straight piece, which rests on the hook's lower end.
  thicket = sketch(8, 6, ["a6 trunk", "h5 trunk", "a6 rrddr", "c6 r", "h5 llll"])
  var cut = thicket
  cut.cut(swipe("g5", :ne))
  expect unheld(cut, "b6", :nw) == "c6 c5 c4 d4 d6 f5 e5 d5"
}
