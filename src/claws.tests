import ./sketch { at }

// Marks the squares from a1 to g7 that the swipe crosses.
fn tracks(start: Str, direction: Direction) -> Text {
  swipe = Swipe { start: at(start), direction }
  var rows = List<Text>()
  for row in reverse 1..=7 {
    var line = ""
    for column in 1..=7 {
      line.add(if swipe.crosses(Square { column, row }) { "x" } else { "." })
    }

    rows.push(line)
  }

  rows.join("\n")
}

test "a straight swipe leaves three tracks, with a gap between them" {
  expect tracks("b4", :e) == """
    .......
    .xxxxx.
    .......
    .xxxxx.
    .......
    .xxxxx.
    .......
    """
  expect tracks("f4", :w) == tracks("b4", :e)
}

test "so does a slanting one" {
  expect tracks("b2", :ne) == """
    ....x..
    ...x.x.
    ..x.x.x
    .x.x.x.
    x.x.x..
    .x.x...
    ..x....
    """
  expect tracks("f6", :sw) == tracks("b2", :ne)
}

test "each direction goes the way that a compass does" {
  for (direction, end) in [
    (Direction.n, "e9"),
    (:ne, "i9"),
    (:e, "i5"),
    (:se, "i1"),
    (:s, "e1"),
    (:sw, "a1"),
    (:w, "a5"),
    (:nw, "a9"),
  ] {
    expect Swipe { start: at("e5"), direction }.crosses(at(end))
  }
}

test "claws that run off the edge don't come back on the other side" {
  expect tracks("a3", :s) == """
    .......
    .......
    .......
    .......
    x.x....
    x.x....
    x.x....
    """
}
