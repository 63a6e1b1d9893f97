import ./sketch { at }

fn typed(line: [u8]) -> Command { parse(line, Thicket(13, 10)) }

test "a swipe reads back as it's printed" (swipe: Swipe) {
  expect parse("{swipe}", Thicket(26, 14)) == :swipe(swipe)
}

test "capitals and extra spaces don't matter" {
  expect typed("  M10 \t NW ") == :swipe(Swipe { start: at("m10"), direction: :nw })
  expect typed("QUIT") == :quit and typed(" ") == :look
}

test "each mistake gets its own message" {
  expect typed(
    each("chomp", "c", "4c n", "c-1 n", "c+1 n", "é4 n", "quit now", "aim")
  ) fails :unknown
  expect typed([0xff, '4']) fails :unknown
  expect typed(each("n1 n", "a0 n", "a11 n", "a99999999999999999999 n")) fails :off_thicket
  expect typed(each("c4", "c4 up", "c4 n e", "aim c4")) fails :bad_direction
}
