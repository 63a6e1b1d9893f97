// Grows a random thicket: trunks, then boughs and twigs, and then nests and leaves.
import random { Rng }
import ./claws { Direction }
import ./rules { is_uncut }
import ./squares { Column, Row, Square }
import ./thicket { Kind, Thicket }

pub table Scale | width: Column | height: Row | trunks: Size | nests: Size {
  small         | 13            | 8           | 2            | 1
  medium        | 17            | 10          | 2            | 2
  large         | 23            | 12          | 3            | 4
}

// What's in a square, and which way it was growing when it got there.
data Occupant { id: Size, heading: Direction, is_crossing: Bool }

type Grower { thicket: Thicket, occupants: Map<Square, Occupant> = Map() }
  claim is_uncut(@thicket.parts)

pub fn grow(scale: Scale, edit rng: Rng) -> Thicket {
  claim is_uncut(result.parts)

  var grower = Grower { thicket: Thicket.new(scale.width, scale.height) }
  for index in 0..scale.trunks {
    // The trunks are spread evenly, give or take a column.
    column = 2 + index * (scale.width - 3) / (scale.trunks - 1) + rng.between(-1, 1)
    grower.plant_trunk(column, scale.height - 1)
  }

  for id in grower.shuffled(:trunk, edit rng) {
    for side in [Direction.e, :w] {
      if grower.has_room_for_bough(id, side) {
        grower.grow_shoot(id, side, rng.between(6, 12), edit rng)
      }
    }
  }

  for id in grower.shuffled(:wood, edit rng) {
    if rng.chance(0.3) {
      grower.grow_shoot(id, if rng.chance(0.5) { :n } else { :s }, rng.between(2, 4), edit rng)
    }
  }

  for id in grower.shuffled(:wood, edit rng) {
    if grower.thicket.aloft(:nest) < scale.nests { grower.bud(:nest, id, :n) }
  }

  for id in grower.shuffled(:wood, edit rng) {
    if rng.chance(0.7) { grower.bud(:leaf, id, random_heading(edit rng)) }
  }

  grower.thicket
}

fn random_heading(edit rng: Rng) -> Direction { [Direction.n, :e, :s, :w][rng.below(4)] }

fn Grower.plant_trunk(edit self, column: Column, height: Row) {
  for row in 1..=height { _ = @add(:trunk, Square { column, row }, none, :n) }
}

// Boughs begin well above the ground and apart from each other, so that pieces have room to fall.
fn Grower.has_room_for_bough(self, trunk: Size, side: Direction) -> Bool {
  first = @neighbor(@square_of(trunk), side) else return false
  first.row >= 3
    and [Direction.n, :s].all(
      way => not (@neighbor(first, way) is some(next) and @occupants.has(next))
    )
}

// Grows a branch that ends in a leaf. It grows nothing if there's no room for both.
fn Grower.grow_shoot(edit self, from: Size, heading: Direction, length: Size, edit rng: Rng) {
  // A fork at a crossing couldn't be told from a joint between the two branches.
  if @occupants.get(@square_of(from)) is some(occupant) and occupant.is_crossing { return }

  path = @find_path(from, heading, length, edit rng)
  if path.size < 2 { return }

  var stem = from
  for index, (square, step) in path {
    stem = @add(if index == path.size - 1 { :leaf } else { :wood }, square, stem, step)
  }
}

// Wanders in one direction, with a step to the side now and then, until something is in the way.
// Returns each square, and the step that led to it.
fn Grower.find_path(
  self,
  from: Size,
  heading: Direction,
  length: Size,
  edit rng: Rng,
) -> List<(Square, Direction)> {
  var path = List<(Square, Direction)>(), square = @square_of(from)
  while path.size < length {
    may_turn = path.size >= 2 and path[path.size - 1].1 == heading
    turn = random_heading(edit rng)
    step = if may_turn and are_perpendicular(heading, turn) and rng.chance(0.6) {
      turn
    } else {
      heading
    }

    ahead = @neighbor(square, step) else break
    if @occupants.get(ahead) is some(occupant) {
      beyond = @neighbor(ahead, step) else break
      is_own_stem = @thicket.parts[from].stem == occupant.id
      if is_own_stem or not @can_cross(occupant, step) or @occupants.has(beyond) { break }
      path.push((ahead, step))
      square = beyond
    } else {
      square = ahead
    }

    path.push((square, step))
  }

  path
}

// Branches only cross at right angles.
fn Grower.can_cross(self, occupant: Occupant, step: Direction) -> Bool {
  @thicket.parts[occupant.id].kind == :wood and are_perpendicular(occupant.heading, step)
}

fn are_perpendicular(a: Direction, b: Direction) -> Bool { a.right * b.right + a.up * b.up == 0 }

// Puts a leaf or a nest next to a part, if that square is free.
fn Grower.bud(edit self, kind: Kind, stem: Size, side: Direction) {
  if @neighbor(@square_of(stem), side) is some(square) and not @occupants.has(square) {
    _ = @add(kind, square, stem, side)
  }
}

fn Grower.add(edit self, kind: Kind, square: Square, stem: Size?, heading: Direction) -> Size {
  proved require kind == :trunk or stem is not none

  id = @thicket.sprout(kind, square, stem)
  @occupants[square] = Occupant { id, heading, is_crossing: @occupants.has(square) }
  id
}

// Nothing but a trunk grows in row 1, where it would seem to stand on the ground.
fn Grower.neighbor(self, square: Square, side: Direction) -> Square? {
  next = try @thicket.square(square.column + side.right, square.row + side.up)
  if next.row > 1 { next } else { none }
}

fn Grower.square_of(self, id: Size) -> Square {
  @thicket.parts[id].square() else panic("nothing falls while a thicket grows")
}

// Returns the ids of all parts of one kind, in a random order.
fn Grower.shuffled(self, kind: Kind, edit rng: Rng) -> List<Size> {
  var ids = List<Size>()
  for id, part in @thicket.parts {
    if part.kind == kind { ids.push(id) }
  }

  rng.shuffle(edit ids)
  ids
}
