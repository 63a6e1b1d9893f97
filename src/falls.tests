import ./sketch { at, sketch }
import ./swipes { played, swipe }

test "nests are listed from left to right, and then from the lowest up" {
  before = sketch(6, 7, ["a6 trunk", "a6 rrrrr*", "e6 u@", "d6 u@", "a4 rrrr*", "d4 u@"])
  after = played(before, [swipe("b6", :w)])
  expect nest_falls(before, after)
    == ["d5", "d7", "e7"].map(name => NestFall { from: at(name), to: none })
  expect leaves_lodged(before, after) == 0
}
