import ./sketch { at }

fn typed(line: [u8]) -> Command { parse(line, Thicket(13, 10)) }

test "a swipe reads back as it's printed" (swipe: Swipe) {
  expect parse("{swipe}", Thicket(26, 14)) == :swipe(swipe)
}

test "capitals and extra spaces don't matter" {
  expect typed("  M10 \t NW ") == :swipe(Swipe { start: at("m10"), direction: :nw })
  expect typed("QUIT") == :quit and typed(" ") == :look
}

test "each mistake gets its own message" {
  expect typed(
    each("chomp", "c", "4c n", "c-1 n", "c+1 n", "é4 n", "quit now", "aim")
  ) fails :unknown
  expect typed([0xff, '4']) fails :unknown
  expect typed(each("n1 n", "a0 n", "a11 n", "a99999999999999999999 n")) fails :off_thicket
  expect typed(each("c4", "c4 up", "c4 n e", "aim c4")) fails :bad_direction
}

test "each word gives its own command, and only when it's alone" {
  for (word, command) in [
    ("look", Command.look),
    ("hint", :hint),
    ("undo", :undo),
    ("restart", :restart),
    ("harder", :harder),
    ("next", :next),
    ("help", :help),
    ("?", :help),
    ("quit", :quit),
  ] {
    expect typed(word) == command and typed(" {word.upper_ascii()}\t") == command
    expect typed("{word} c4 n") fails :unknown
    expect typed("c4 n {word}") fails :bad_direction
  }
}

test "an aim reads back as an aim, and never as a swipe" (swipe: Swipe) {
  expect parse("aim {swipe}", Thicket(26, 14)) == :aim(swipe)
}

fn is_read_as_swipe(line: Str) -> Bool {
  (typed(line) catch _ { return false }) is :swipe(_)
}

test "of all lines of up to three words, only a square and a direction is a swipe" {
  words = ["", "c4", "m10", "n10", "m11", "c0", "c4n", "c", "4", "n", "sw", "north", "aim", "undo"]
  for first in words {
    for second in words {
      for third in words {
        line = "{first} {second} {third}"
        is_swipe = line.words().list() is ["c4" | "m10", "n" | "sw"]
        expect is_read_as_swipe(line) == is_swipe
      }
    }
  }
}

test "a series and a number read back as they're typed" (series: Series, number: Number) {
  expect typed("{series.name} {number}") == :begin(series, number)
  expect typed(" {series.name.upper_ascii()} \t{number} ") == :begin(series, number)
}

test "a number is read as it is on the command line" {
  expect typed(each("tangle +2", "tangle 02")) == :begin(:tangle, 2)
  expect typed("thicket 9223372036854775807") == :begin(:thicket, Int.max_value())
}

test "anything else after a series is a bad number" {
  name = each(Series.all).name
  expect typed(
    "{name} {each("", "0", "-1", "x", "2 3", "2.0", "c4 n", "9223372036854775808")}"
  ) fails :bad_number
  expect typed(concat([name, " ", [0xff]])) fails :bad_number
}

test "any other line that isn't UTF-8 is unknown" {
  expect typed(concat([each("c4 ", "aim c4 ", "tangle"), [0xff]])) fails :unknown
}
