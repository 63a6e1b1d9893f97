// A thicket is a list of parts, each the size of one square. A part keeps its position in the list
// for good, so that others can name it as their stem.

import ./claws { Swipe }
import ./rules {
  falls_straight, keeps_shapes, leaves_aloft, leaves_landed, passes_through_nothing, settled,
  total_height,
}
import ./squares { Column, Row, Square }
import ./support { find_held, is_held }

pub type Kind = trunk | wood | leaf | nest
pub type Place = aloft(Square) | ground(Column) | shredded

pub data Part {
  kind: Kind,
  place: Place,
  stem: Size? = none,  // the part that this one grew from
}

pub type Thicket {
  pub readonly width: Column,
  pub readonly height: Row,
  pub readonly parts: List<Part> = [],
  pub readonly leaves_grown: Size = 0,
}
  // Leaves aloft and leaves on the ground add up to the starting number.
  claim leaves_aloft(@parts) + leaves_landed(@parts) == @leaves_grown
  claim every id, part in @parts {
    if part.stem is some(stem) { stem < id }
  }
  // Only wood is ever destroyed.
  claim every part in @parts {
    if part.place == :shredded { part.kind == :wood }
  }

pub fn Thicket.new(width: Column, height: Row) -> Thicket { Thicket { width, height } }

// Adds a part, and returns its id.
pub fn Thicket.sprout(edit self, kind: Kind, square: Square, stem: Size?) -> Size {
  require @has(square)
  require if stem is some(id) { id < @parts.size and @parts[id].kind is :trunk | :wood }

  @parts.push(Part { kind, place: :aloft(square), stem })
  if kind == :leaf { @leaves_grown += 1 }
  @parts.size - 1
}

pub fn Thicket.has(self, square: Square) -> Bool {
  square.column <= @width and square.row <= @height
}

// Returns the square at these coordinates, or none if they're outside the thicket.
pub fn Thicket.square(self, column: Int, row: Int) -> Square? {
  if 1 <= column <= @width and 1 <= row <= @height { Square { column, row } } else { none }
}

pub fn Thicket.aloft(self, kind: Kind) -> Size {
  claim if kind == :leaf { result == leaves_aloft(@parts) }

  @parts.count(part => part.kind == kind and part.place is :aloft(_))
}

pub fn Thicket.on_ground(self, kind: Kind) -> Size {
  claim if kind == :leaf { result == leaves_landed(@parts) }

  @parts.count(part => part.kind == kind and part.place is :ground(_))
}

// Returns the part's square, or none if it's no longer aloft.
pub fn Part.square(self) -> Square? {
  if @place is :aloft(square) { square } else { none }
}

// Returns the squares of a part and its stem, or none unless the two are still joined.
pub fn Thicket.joint(self, part: Part) -> (Square, Square)? {
  stem = try part.stem
  (try part.square(), try @parts[stem].square())
}

// Says for each part whether it's aloft, and a trunk or joined to one by unbroken wood.
pub fn Thicket.rooted(self) -> List<Bool> {
  var rooted = List<Bool>()
  for part in @parts {
    has_root = part.kind == :trunk or (part.stem is some(stem) and rooted[stem])
    rooted.push(has_root and part.place is :aloft(_))
  }

  rooted
}

// A claw passes over a trunk, and over a leaf or a nest that's already loose.
pub fn Thicket.would_cut(self, swipe: Swipe, part: Part) -> Bool {
  part.square() is some(square) and swipe.crosses(square) and match part.kind {
    :trunk => false
    :wood => true
    :leaf | :nest => @joint(part) is not none
  }
}

// Shreds the wood that the claws cross, and cuts leaves and nests from their stems. Trunks are too
// thick to cut. Nothing falls yet.
pub fn Thicket.cut(edit self, swipe: Swipe) {
  claim identical(self, Thicket { ..old self, parts: @parts })
  claim @parts.size == old @parts.size
  claim @parts == rules.after_cut(old @parts, swipe)

  for edit part in @parts {
    if part.place is :aloft(square) and swipe.crosses(square) {
      match part.kind {
        :trunk => {}
        :wood => part.place = :shredded
        :leaf | :nest => part.stem = none
      }
    }
  }
}

// Lets everything fall until it lodges or lands.
pub fn Thicket.settle(edit self) {
  claim identical(self, Thicket { ..old self, parts: @parts })
  claim @parts.size == old @parts.size
  claim @parts == settled(old @parts)

  // Whatever has a connection or a support stays where it is.
  claim every id, part in old @parts {
    if is_held(old @parts, id) { @parts[id] == part }
  }

  // Nothing is left hanging in midair.
  claim rules.is_at_rest(@parts)

  claim falls_straight(old @parts, @parts)
  claim passes_through_nothing(old @parts, @parts)
  claim keeps_shapes(old @parts, @parts)
  claim @on_ground(:leaf) >= (old self).on_ground(:leaf)
  claim terminates

  loop {
    invariant settled(@parts) == settled(old @parts)
    invariant @on_ground(:leaf) >= (old self).on_ground(:leaf)

    // Each row of the fall keeps these rules, so the whole fall does.
    invariant falls_straight(old @parts, @parts)
      and passes_through_nothing(old @parts, @parts)
      and keeps_shapes(old @parts, @parts)

    // What was held at first is still held, so no later row moves it.
    invariant every id, part in old @parts {
      if is_held(old @parts, id) { @parts[id] == part and is_held(@parts, id) }
    }

    decreases total_height(@parts)

    spec before = @parts
    if not @fall_one_row() { return }
    proof support.stays_held(before, @parts)
  }
}

// Returns false if there was nothing to fall. Pieces keep their shape, since all the parts of one
// move together, until they break up on the ground.
fn Thicket.fall_one_row(edit self) -> Bool {
  claim identical(self, Thicket { ..old self, parts: @parts })
  claim @parts.size == old @parts.size
  claim @parts == rules.one_row_later(old @parts)
  claim falls_straight(old @parts, @parts)
  claim passes_through_nothing(old @parts, @parts)
  claim keeps_shapes(old @parts, @parts)

  // A part falls if, and only if, nothing holds it.
  claim every id, part in old @parts {
    @parts[id]
      == if is_held(old @parts, id) { part } else { Part { ..part, place: part.place.lowered() } }
  }

  // A part never falls away from one that it's joined to, or through one that stays still.
  claim every holder, part in old @parts {
    every id in 0..@parts.size {
      if support.holds_up(old @parts, holder, id) and @parts[holder] == part {
        @parts[id] == (old @parts)[id]
      }
    }
  }

  claim if result { total_height(@parts) < total_height(old @parts) } else { @parts == old @parts }

  held = find_held(self)
  var has_moved = false
  for id, edit part in @parts {
    if not held[id] and part.place is :aloft(_) {
      part.place = part.place.lowered()
      has_moved = true
    }
  }

  has_moved
}

fn Place.lowered(self) -> Place {
  :aloft(square) = self else return self
  if square.row == 1 {
    :ground(square.column)
  } else {
    :aloft(Square { ..square, row: square.row - 1 })
  }
}
