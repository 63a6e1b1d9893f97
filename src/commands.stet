// Reads the lines that the player types.
import ./claws { Direction, Swipe }
import ./puzzle { Number, Series }
import ./squares { Square }
import ./thicket { Thicket }

pub type Command =
  | swipe(Swipe)
  | aim(Swipe)
  | hint
  | undo
  | restart
  | harder
  | next
  | begin(Series, Number)
  | look
  | help
  | quit

pub table Mistake | message: Str {
  unknown         | "Type a square and a direction, such as c4 ne, or type help."
  off_thicket     | "That square isn't in this thicket."
  bad_direction   | "After the square, give one direction: n, ne, e, se, s, sw, w or nw."
  bad_number      | "Give a number from 1 up, such as tangle 3."
}

pub fn parse(line: [u8], thicket: Thicket) -> Command {
  claim if succeeds and result is :swipe(swipe) { thicket.has(swipe.start) }

  text = line.utf8_lossy().lower_ascii()
  words = text.words().list()

  // After "thicket" or "tangle", anything but a number is a bad number, even if it isn't UTF-8.
  if words.first() is some(first) and Series.from_name(first) is some(series) {
    return :begin(series, parse_number(words[1..]))
  }

  // Any other line that isn't UTF-8 is unknown, even if it begins like a swipe.
  if line.utf8() is none { fail Mistake.unknown }

  match words {
    [] | ["look"] => :look
    ["aim", ..] => :aim(parse_swipe(words[1..], thicket))
    ["hint"] => :hint
    ["undo"] => :undo
    ["restart"] => :restart
    ["harder"] => :harder
    ["next"] => :next
    ["help"] | ["?"] => :help
    ["quit"] => :quit
    else => :swipe(parse_swipe(words, thicket))
  }
}

fn parse_number(words: [Str]) -> Number {
  [word] = words else fail Mistake.bad_number
  number = word.to_int() else fail Mistake.bad_number
  Number.of(number) else fail Mistake.bad_number
}

fn parse_swipe(words: [Str], thicket: Thicket) -> Swipe {
  start = parse_square(words.first() else fail Mistake.unknown, thicket)
  [_, name] = words else fail Mistake.bad_direction
  Swipe { start, direction: Direction.from_name(name) else fail Mistake.bad_direction }
}

fn parse_square(word: [u8], thicket: Thicket) -> Square {
  is_square = word.size >= 2 and word[0] is 'a'..='z' and word[1..].all(byte => byte.is_digit())
  if not is_square { fail Mistake.unknown }

  row = word[1..].to_int() else fail Mistake.off_thicket
  thicket.square(Int(word[0]) - Int('a') + 1, row) else fail Mistake.off_thicket
}
