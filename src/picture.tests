import ./sketch { at, sketch }

test "draws trunks, forks, leaves and nests" {
  expect draw(sketch(6, 4, ["a3 trunk", "a3 rrrdr*", "b3 u@", "c3 d*", "d3 ur*"])) == """
        a  b  c  d  e  f
     4     Ü     ┏━━♣     4
     3  █━━┻━━┳━━┫        3
     2  █     ♣  ┗━━♣     2
     1  █                 1
       ~~~~~~~~~~~~~~~~~~
        a  b  c  d  e  f
    """
}

test "branches that cross don't look joined" {
  expect draw(sketch(5, 3, ["a2 trunk", "e3 trunk", "a2 rrr*", "e3 lldd*"])) == """
        a  b  c  d  e
     3        ┏━━━━━█  3
     2  █━━━━━┃━━♣  █  2
     1  █     ♣     █  1
       ~~~~~~~~~~~~~~~
        a  b  c  d  e
    """
}

test "an aim marks the claws' tracks, and what they would cut" {
  thicket = sketch(5, 4, ["a3 trunk", "a3 rrrr*"])
  expect draw(thicket, Swipe { start: at("c4"), direction: :s }) == """
        a  b  c  d  e
     4  ×     ×     ×  4
     3  █━━━━[━]━━━[♣] 3
     2  █     ×     ×  2
     1  █     ×     ×  1
       ~~~~~~~~~~~~~~~
        a  b  c  d  e
    """
}
