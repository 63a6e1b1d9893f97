import ./sketch { sketch }
import ./swipes { played, swipe }

fn listed(thicket: Thicket) -> List<Text> { distinct_swipes(thicket).map(choice => "{choice}") }

test "each set of parts has its first swipe, by direction, then row and then column" {
  expect listed(sketch(3, 3, ["a3 trunk", "a3 rr*"])) == ["a1 n", "b1 n", "a1 e"]
}

test "a swipe is listed even if all that it crosses is a loose leaf" {
  // The leaf is cut from its stem, and stays on top of the trunk.
  thicket = played(sketch(1, 2, ["a1 trunk", "a1 u*"]), [swipe("a2", :n)])
  expect listed(thicket) == ["a1 n"]
  expect not thicket.parts.any(part => thicket.would_cut(swipe("a1", :n), part))
}
