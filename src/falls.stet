// Works out what a swipe has moved, by comparing the thicket before and after it.
import ./rules { has_fallen }
import ./squares { Square }
import ./thicket { Part, Thicket }

pub data NestFall {
  from: Square,
  to: Square?,  // none if it hit the ground
}

// Counts the leaves that have moved and are still aloft.
pub fn leaves_lodged(before: Thicket, after: Thicket) -> Size {
  require before.parts.size == after.parts.size
  claim result == range_list(0, before.parts.size).count(id => {
    has_fallen(:leaf, before.parts[id], after.parts[id]) and after.parts[id].place is :aloft(_)
  })

  var count = 0
  for id, part in before.parts {
    if part.kind == :leaf and part.square() is some(from) and after.parts[id].square() is some(to) {
      if to != from { count += 1 }
    }
  }

  count
}

// Lists the nests that have moved, by where they were: left to right, and then lowest first.
pub fn nest_falls(before: Thicket, after: Thicket) -> List<NestFall> {
  require before.parts.size == after.parts.size

  // Each nest that moved is listed once, with where it was and where it is, and nothing else is.
  claim every fall: NestFall {
    result.count(listed => listed == fall) == range_list(0, before.parts.size)
      .count(id => { is_fall_of(fall, before.parts[id], after.parts[id]) })
  }

  claim every index in 1..result.size {
    (first, second) = (result[index - 1].from, result[index].from)
    first.column < second.column or (first.column == second.column and first.row <= second.row)
  }

  var falls = List<NestFall>()
  for id, part in before.parts {
    to = after.parts[id].square()
    if part.kind == :nest and part.square() is some(from) and to != from {
      falls.push(NestFall { from, to })
    }
  }

  falls.sort_by(fall => (fall.from.column, fall.from.row))
  falls
}

spec fn is_fall_of(fall: NestFall, before: Part, after: Part) -> Bool {
  has_fallen(:nest, before, after) and before.place == :aloft(fall.from) and match fall.to {
    some(square) => after.place == :aloft(square)
    none => after.place is not :aloft(_)
  }
}
