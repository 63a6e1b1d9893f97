import ./claws { Swipe }
import ./sketch { at, sketch }

test "nests are listed from left to right, and then from the lowest up" {
  before = sketch(6, 7, ["a6 trunk", "a6 rrrrr*", "e6 u@", "d6 u@", "a4 rrrr*", "d4 u@"])
  var after = copy before
  after.cut(Swipe { start: at("b6"), direction: :w })
  after.settle()
  expect nest_falls(before, after)
    == ["d5", "d7", "e7"].map(name => NestFall { from: at(name), to: none })
  expect leaves_lodged(before, after) == 0
}
