import ./sketch { two_boughs }
import ./swipes { swipe }

test "the check of a solution rejects each way of not winning" {
  start = Game(two_boughs(), 2, 2)
  (good, idle, reckless) = (swipe("c3", :n), swipe("a1", :s), swipe("g3", :n))
  expect wins(start, [good]) and wins(start, [idle, good])
  expect not wins(start, []) and not wins(start, [idle])
  expect not wins(start, [idle, idle, good])
  expect not wins(start, [reckless, good]) and not wins(start, [swipe("d3", :n)])
  expect not wins(start, [swipe("c5", :s)])  // This begins above the thicket.
}
