// Draws a thicket as lines of text. Each square is three characters wide: a symbol, and on each
// side of it the wood that joins it to its neighbor.
import ./claws { Swipe }
import ./thicket { Kind, Thicket }
import ./squares { Square, column_letter }

// A part as it's drawn, with the sides on which it's joined to other parts.
data Shape {
  kind: Kind,
  is_rooted: Bool,
  would_be_cut: Bool,
  left: Bool = false,
  right: Bool = false,
  up: Bool = false,
  down: Bool = false,
}

// These are indexed by a bit for each joined side: 1 for left, 2 right, 4 up and 8 down.
const rooted_wood = "·╸╺━╹┛┗┻╻┓┏┳┃┫┣╋".char_list()
const loose_wood = "·╴╶─╵╯╰┴╷╮╭┬│┤├┼".char_list()

// If a swipe is being aimed, its tracks are marked.
pub fn draw(thicket: Thicket, aim: Swipe? = none) -> Text {
  shapes = shapes_by_square(thicket, aim)
  var letters = "   "
  for column in 1..=thicket.width { letters.add(" {column_letter(column)} ") }

  var lines: List<Text> = [letters.trim_end()]
  for row in reverse 1..=thicket.height {
    var line = "{row} ".pad_start(3)
    for column in 1..=thicket.width {
      square = Square { column, row }
      line.add(match shapes.get(square) {
        some(here) => draw_square(here)
        none => if aim is some(swipe) and swipe.crosses(square) { " × " } else { "   " }
      })
    }

    lines.push("{line} {row}")
  }

  lines.push("   " + draw_ground(thicket))
  lines.push(letters.trim_end())
  lines.join("\n")
}

// Shows where leaves and nests have landed, but not how many.
fn draw_ground(thicket: Thicket) -> Text {
  var ground = ""
  for column in 1..=thicket.width {
    landed = thicket.parts.filter(part => part.place == :ground(column)).map(part => part.kind)
    ground.add(if landed.has(:nest) { "~Ü~" } else if landed.has(:leaf) { "~♣~" } else { "~~~" })
  }

  ground
}

fn shapes_by_square(thicket: Thicket, aim: Swipe?) -> Map<Square, List<Shape>> {
  rooted = thicket.rooted()
  var shapes = List.filled_by(thicket.parts.size, id => Shape {
    kind: thicket.parts[id].kind,
    is_rooted: rooted[id],
    would_be_cut: aim is some(swipe) and thicket.would_cut(swipe, thicket.parts[id]),
  })

  for id, part in thicket.parts {
    if part.stem is some(stem) and thicket.joint(part) is some((own, stems)) {
      shapes[id].join(own, stems)
      shapes[stem].join(stems, own)
    }
  }

  var by_square = Map<Square, List<Shape>>()
  for id, part in thicket.parts {
    if part.square() is some(square) { by_square.get_or_insert(square, []).push(shapes[id]) }
  }

  by_square
}

fn Shape.join(edit self, own: Square, neighbor: Square) {
  if neighbor.column < own.column { @left = true }
  if neighbor.column > own.column { @right = true }
  if neighbor.row > own.row { @up = true }
  if neighbor.row < own.row { @down = true }
}

// Where two branches cross, the upright one is drawn in front, so that they don't look joined.
fn draw_square(shapes: [Shape]) -> Text {
  front = shapes.max_by(shape => (shape.up or shape.down, shape.left or shape.right))
    else panic("a square is only listed with its shapes")
  if front.would_be_cut { return "[{front.symbol()}]" }

  left = draw_side(shapes.first_where(shape => shape.left))
  right = draw_side(shapes.first_where(shape => shape.right))
  "{left}{front.symbol()}{right}"
}

fn draw_side(joined: read Shape?) -> Char {
  shape = joined else return ' '
  if shape.is_rooted { '━' } else { '─' }
}

fn Shape.symbol(self) -> Char {
  match @kind {
    :trunk => '█'
    :leaf => '♣'
    :nest => 'Ü'
    :wood => {
      sides = Int(@left) + 2 * Int(@right) + 4 * Int(@up) + 8 * Int(@down)
      if @is_rooted { rooted_wood[sides] } else { loose_wood[sides] }
    }
  }
}

// Adds a terminal's color codes to the symbols that the player most needs to pick out.
pub fn colored(text: Str) -> Text {
  var painted: Text = text
  for (symbol, code) in [("♣", "32"), ("Ü", "1;33"), ("×", "31")] {
    painted = painted.replace(symbol, "\u{1b}[{code}m{symbol}\u{1b}[0m")
  }

  painted
}
