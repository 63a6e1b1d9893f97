import ./picture { draw }
import ./sketch { at, sketch }
import ./swipes { played, swipe }

test "a new thicket has all of its leaves and nests aloft" {
  thicket = sketch(5, 4, ["a3 trunk", "a3 rrr*", "b3 u@", "c3 d*"])
  expect thicket.leaves_grown == 2
  expect thicket.aloft(:leaf) == 2 and thicket.on_ground(:leaf) == 0
  expect thicket.aloft(:nest) == 1 and thicket.on_ground(:nest) == 0
}

test "only squares inside the thicket exist" {
  thicket = Thicket.new(5, 4)
  expect thicket.square(1, 1) == at("a1") and thicket.square(5, 4) == at("e4")
  expect thicket.square(each(0, 6), 1) is none and thicket.square(1, each(0, 5)) is none
}

test "one swipe severs three branches" {
  var thicket = sketch(5, 5, ["a5 trunk", "a5 rrrr*", "a3 rrrr*", "a1 rrrr*", "a4 rrrr*"])
  thicket.cut(swipe("b3", :w))
  expect draw(thicket) == """
        a  b  c  d  e
     5  █     ╶─────♣  5
     4  █━━━━━━━━━━━♣  4
     3  █     ╶─────♣  3
     2  █              2
     1  █     ╶─────♣  1
       ~~~~~~~~~~~~~~~
        a  b  c  d  e
    """
}

test "a claw cuts leaves and nests loose, and both branches of a crossing" {
  var thicket = sketch(7, 4, ["a2 trunk", "g3 trunk", "a2 rrrrr*", "b2 u@", "g3 llldd*"])
  thicket.cut(swipe("d2", :n))
  expect draw(thicket) == """
        a  b  c  d  e  f  g
     4                       4
     3     Ü        ·     █  3
     2  █     ·     ·  ♣  █  2
     1  █        ♣        █  1
       ~~~~~~~~~~~~~~~~~~~~~
        a  b  c  d  e  f  g
    """
}

test "a severed branch lands, with its leaves and its nest" {
  thicket = played(sketch(5, 4, ["a3 trunk", "a3 rrrr*", "c3 u@", "d3 d*"]), [swipe("b3", :nw)])
  expect thicket.aloft(:leaf) == 0 and thicket.on_ground(:leaf) == 2
  expect thicket.aloft(:nest) == 0 and thicket.on_ground(:nest) == 1
  expect draw(thicket).contains("~~~~~~~Ü~~♣~~♣~")
}

test "a piece lodges on a branch below, and falls on when that's cut" {
  lodged =
    played(sketch(7, 6, ["a6 trunk", "g2 trunk", "a6 rrrr*", "g2 llll*"]), [swipe("b6", :nw)])
  expect draw(lodged) == """
        a  b  c  d  e  f  g
     6  █                    6
     5  █                    5
     4  █                    4
     3  █     ╶─────♣        3
     2  █     ♣━━━━━━━━━━━█  2
     1  █                 █  1
       ~~~~~~~~~~~~~~~~~~~~~
        a  b  c  d  e  f  g
    """
  expect lodged.on_ground(:leaf) == 0
  expect played(lodged, [swipe("f2", :se)]).on_ground(:leaf) == 2
}

test "a piece can lodge on another that has lodged" {
  thicket = sketch(7, 7, ["a7 trunk", "g1 trunk", "a7 rrr*", "a5 rrrrr*", "g1 ll*"])
  expect draw(played(thicket, [swipe("b7", :w)])) == """
        a  b  c  d  e  f  g
     7  █                    7
     6  █                    6
     5  █                    5
     4  █                    4
     3  █     ╶──♣           3
     2  █     ╶────────♣     2
     1  █           ♣━━━━━█  1
       ~~~~~~~~~~~~~~~~~~~~~
        a  b  c  d  e  f  g
    """
}

test "a nest that's cut loose stays on the branch that it sat on" {
  thicket = played(sketch(5, 4, ["a3 trunk", "a3 rrrr*", "c3 u@"]), [swipe("c4", :n)])
  expect thicket.aloft(:nest) == 1
}
