// Builds small thickets by hand, for the other tests.
import ./thicket { Kind, Thicket }
import ./squares { Column, Row, Square }

// Reads a square's name, such as "c4".
pub fn at(name: Str) -> Square {
  Square { column: Int(name[0]) - Int('a') + 1, row: name[1..].to_int() else panic("no row") }
}

// Each stroke is a square and the steps to take from it, as in "a3 rru*". The steps l, r, u and d
// each grow one square of wood, and a * or an @ turns the last one into a leaf or a nest. "a3
// trunk" plants a trunk of that height.
pub fn sketch(width: Column, height: Row, strokes: [Str]) -> Thicket {
  var thicket = Thicket.new(width, height)
  for stroke in strokes {
    (start, some(steps)) = stroke.cut(' ') else panic("a stroke has two words")
    if steps == "trunk" {
      plant(edit thicket, at(start))
    } else {
      grow(edit thicket, at(start), steps)
    }
  }

  thicket
}

// The left bough has two leaves, and the right one has one leaf and a nest.
pub fn two_boughs() -> Thicket {
  sketch(9, 4, ["e3 trunk", "e3 llll*", "b3 u*", "e3 rrrr*", "h3 u@"])
}

// One bough has three leaves, and only two of them can land in one swipe without the nest.
pub fn bough_with_nest() -> Thicket {
  sketch(7, 4, ["a3 trunk", "a3 rrrrrr*", "b3 d*", "c3 u@", "f3 u*"])
}

fn plant(edit thicket: Thicket, top: Square) {
  for row in 1..=top.row {
    _ = thicket.sprout(:trunk, Square { column: top.column, row }, none)
  }
}

fn grow(edit thicket: Thicket, start: Square, steps: Str) {
  var square = start
  var stem =
    thicket.parts.find_where(part => part.square() == start) else panic("nothing to grow from")
  for index, step in steps.bytes {
    match step {
      'l' => square.column -= 1
      'r' => square.column += 1
      'u' => square.row += 1
      'd' => square.row -= 1
      else => continue
    }

    kind: Kind = match steps.get(index + 1) {
      some('*') => :leaf
      some('@') => :nest
      else => :wood
    }

    stem = thicket.sprout(kind, square, stem)
  }
}
