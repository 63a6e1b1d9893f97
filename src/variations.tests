import ./swipes { swipe }

fn upward(starts: [Str]) -> List<Swipe> { starts.map(start => swipe(start, :n)) }

fn starts_of(runs: [List<Swipe>]) -> List<Text> {
  runs.map(run => run.map(swipe => "{swipe.start}").join(" "))
}

test "an arrangement is some of the swipes, in any order" {
  expect starts_of(arrangements([])) == [""]
  expect starts_of(arrangements(upward(["a1", "b1"]))) == ["", "a1", "a1 b1", "b1", "b1 a1"]
  expect Set.of(arrangements(upward(["a1", "b1", "c1", "d1"]))).size == 1 + 4 + 12 + 24 + 24
}

test "a swipe that's listed twice can be made twice, but no more" {
  runs = starts_of(arrangements(upward(["a1", "b1", "a1"])))
  expect runs.has("b1 a1 a1") and not runs.has("a1 a1 a1") and not runs.has("b1 b1")
}

test "a single change puts any swipe in the thicket in place of any one swipe" {
  runs = single_changes(upward(["a1", "b1"]), Thicket.new(3, 2))
  expect runs.size == 2 * (3 * 2 * 8)
  expect runs.has(upward(["c2", "b1"])) and runs.has(upward(["a1", "c2"]))
  expect not runs.has(upward(["b1", "a1"])) and not runs.has(upward(["d1", "b1"]))
}
