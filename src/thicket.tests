import ./sketch { at, sketch }

test "a new thicket has all of its leaves and nests aloft" {
  thicket = sketch(5, 4, ["a3 trunk", "a3 rrr*", "b3 u@", "c3 d*"])
  expect thicket.leaves_grown == 2
  expect thicket.aloft(:leaf) == 2 and thicket.on_ground(:leaf) == 0
  expect thicket.aloft(:nest) == 1 and thicket.on_ground(:nest) == 0
}

test "only squares inside the thicket exist" {
  thicket = Thicket.new(5, 4)
  expect thicket.square(1, 1) == at("a1") and thicket.square(5, 4) == at("e4")
  expect thicket.square(each(0, 6), 1) is none and thicket.square(1, each(0, 5)) is none
}
