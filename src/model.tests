// Compares swipes in real thickets with a slow model, which shares none of the rules' code. It
// walks each claw square by square, and moves whole pieces.
import random
import ./game { Game, Outcome }
import ./growth { Scale, grow }
import ./squares { Square }
import ./swipes { played, random_swipe }
import ./thicket { Kind, Place, Thicket }

data Thing { kind: Kind, column: Int, row: Int, is_shredded: Bool = false }  // Row 0 is the ground.

type Model { things: List<Thing>, joints: List<(Int, Int)> }

fn model_of(thicket: Thicket) -> Model {
  var model = Model { things: [], joints: [] }
  for id, part in thicket.parts {
    :aloft(square) = part.place else panic("a new thicket is all aloft")
    model.things.push(Thing { kind: part.kind, column: square.column, row: square.row })
    if part.stem is some(stem) { model.joints.push((id, stem)) }
  }

  model
}

fn Thing.is_aloft(self) -> Bool { @row > 0 and not @is_shredded }

fn Thing.place(self) -> Place {
  if @is_shredded { return :shredded }
  if @row == 0 { :ground(@column) } else { :aloft(Square { column: @column, row: @row }) }
}

fn Model.cut(edit self, column: Int, row: Int, compass: Str) {
  right = Int(compass.contains("e")) - Int(compass.contains("w"))
  up = Int(compass.contains("n")) - Int(compass.contains("s"))
  side = match compass {
    "n" | "s" => (2, 0)
    "e" | "w" => (0, 2)
    "ne" | "sw" => (1, -1)
    else => (1, 1)
  }

  for claw in [-1, 0, 1] {
    for step in 0..5 {
      @strike(column + claw * side.0 + step * right, row + claw * side.1 + step * up)
    }
  }
}

fn Model.strike(edit self, column: Int, row: Int) {
  for id, edit thing in @things {
    if thing.is_aloft() and thing.column == column and thing.row == row and thing.kind != :trunk {
      @joints.retain(((a, b)) => a != id and b != id)
      thing.is_shredded = thing.kind == :wood
    }
  }
}

// Gives the same number to all the things in one piece.
fn Model.pieces(self) -> List<Int> {
  var pieces = List.filled_by(@things.size, id => id)
  for (a, b) in @joints {
    if @things[a].is_aloft() and @things[b].is_aloft() {
      (from, to) = (pieces[a], pieces[b])
      for edit piece in pieces {
        if piece == from { piece = to }
      }
    }
  }

  pieces
}

fn Model.steady_pieces(self, pieces: [Int]) -> Set<Int> {
  var steady = Set<Int>()
  loop {
    known = steady.size
    var solid = Set<(Int, Int)>()
    for id, thing in @things {
      if thing.is_aloft() and steady.has(pieces[id]) { solid.add((thing.column, thing.row)) }
    }

    for id, thing in @things {
      is_resting = thing.is_aloft() and solid.has((thing.column, thing.row - 1))
      if thing.kind == :trunk or is_resting { steady.add(pieces[id]) }
    }

    if steady.size == known { return steady }
  }
}

fn Model.settle(edit self) {
  loop {
    pieces = @pieces()
    steady = @steady_pieces(pieces)
    before = copy @things
    for id, edit thing in @things {
      if thing.is_aloft() and not steady.has(pieces[id]) { thing.row -= 1 }
    }

    if @things == before { return }
  }
}

test "every part ends up where the model puts it" (scale: Scale, seed: Int) {
  var rng = random.new(seed)
  var thicket = grow(scale, edit rng)
  var model = model_of(thicket)
  for _ in 0..6 {
    swipe = random_swipe(thicket, edit rng)
    thicket = played(thicket, [swipe])
    model.cut(swipe.start.column, swipe.start.row, swipe.direction.name)
    model.settle()
    expect thicket.parts.map(part => part.place) == model.things.map(thing => thing.place())
  }
}

fn Model.outcome(self, goal: Size, swipes_left: Int) -> Outcome {
  landed = @things.filter(thing => thing.row == 0).map(thing => thing.kind)
  if landed.has(:nest) { return :nest_dropped }
  if landed.count(kind => kind == :leaf) >= goal { return :won }
  if swipes_left == 0 { :out_of_swipes } else { :playing }
}

type Goal = Size where 1 <= it <= 12

test "a whole game goes as the model's does" (scale: Scale, seed: Int, goal: Goal) {
  var rng = random.new(seed)
  var game = Game(grow(scale, edit rng), goal, 4)
  var model = model_of(game.thicket)
  for swipes_left in reverse 0..4 {
    swipe = random_swipe(game.thicket, edit rng)
    game = game.after(swipe)
    model.cut(swipe.start.column, swipe.start.row, swipe.direction.name)
    model.settle()
    expect game.thicket.parts.map(part => part.place) == model.things.map(thing => thing.place())
    expect game.outcome() == model.outcome(goal, swipes_left)
    if game.outcome() != :playing { return }
  }
}
