// Works out which parts of a thicket are held up.
import ./squares { Square, max_height, max_width }
import ./thicket { Part, Thicket }

// One part holds another up if the two are joined, or if it's in the square just below.
pub spec fn holds_up(parts: [Part], holder: Int, id: Int) -> Bool {
  0 <= holder < parts.size
    and 0 <= id < parts.size
    and parts[holder].place is :aloft(below)
    and parts[id].place is :aloft(above)
    and ((parts[id].stem is some(stem) and stem == holder)
      or (parts[holder].stem is some(stem) and stem == id)
      or (above.column == below.column and above.row == below.row + 1))
}

// Says whether a choice of parts has every trunk, and all that the chosen parts hold up.
pub spec fn is_complete(parts: [Part], chosen: [Bool]) -> Bool {
  chosen.size == parts.size
    and every id, part in parts {
      if part.kind == :trunk and part.place is :aloft(_) { chosen[id] }
    }
    and every holder in 0..parts.size {
      every id in 0..parts.size {
        if chosen[holder] and holds_up(parts, holder, id) { chosen[id] }
      }
    }
}

// A part is held if a chain of joints and supports leads to it from a trunk, which is to say that
// no complete choice can leave it out. So two loose pieces can't hold each other up in midair.
pub spec fn is_held(parts: [Part], id: Int) -> Bool {
  0 <= id < parts.size and every chosen: [Bool] {
    if is_complete(parts, chosen) { chosen[id] }
  }
}

// The parts that are known so far to be held, and the squares that are just above one of them.
type Search {
  held: List<Bool>,
  has_floor: [[Bool; max_height + 2]; max_width + 1],  // by column, and then by row
}

// Says for each part whether it's held.
pub fn find_held(thicket: Thicket) -> List<Bool> {
  claim is_complete(thicket.parts, result)
  claim every id in 0..thicket.parts.size { result[id] == is_held(thicket.parts, id) }
  claim terminates

  parts = thicket.parts
  var search = Search {
    held: List.filled(parts.size, false),
    has_floor: [[false; max_height + 2]; max_width + 1],
  }

  // A stem comes before what grew from it, so one pass finds all that's joined to a trunk. Only the
  // few parts that are left have to be looked at again and again.
  var loose = List<Size>()
  loose.reserve(parts.size)
  for id, part in parts {
    invariant is_sound(parts, search) and are_stems_held(parts, search)
    invariant every later in id..parts.size { not search.held[later] }
    invariant is_rest_listed(parts[..id], search, loose)

    if part.place is not :aloft(_) { continue }
    is_rooted = if part.stem is some(stem) { search.held[stem] } else { part.kind == :trunk }
    if is_rooted { search.hold(parts, id) } else { loose.push(id) }
  }

  loop {
    decreases search.held.count(is_found => not is_found)

    spec before = search
    var has_found_more = false
    for index, id in loose {
      invariant is_sound(parts, search) and are_stems_held(parts, search)
      invariant is_rest_listed(parts, search, loose)
      invariant if has_found_more {
        search.held.count(is_found => not is_found) < before.held.count(is_found => not is_found)
      } else {
        search == before and every done in loose[..index] { has_no_news(parts, search, done) }
      }

      if search.held[id] { continue }

      part = parts[id]
      :aloft(square) = part.place else continue
      if part.kind == :trunk
          or search.has_floor[square.column][square.row]
          or (part.stem is some(stem) and search.held[stem]) {
        proof passes_on(parts, part.stem else id, id)
        search.hold_with_stems(parts, id)
        has_found_more = true
      }
    }

    if not has_found_more { return search.held }
  }
}

// A piece that rests on its tip is held all the way back to where it was cut.
fn Search.hold_with_stems(edit self, parts: [Part], id: Size) {
  proved require is_sound(parts, self)
    and is_held(parts, id)
    and parts[id].place is :aloft(_)
    and not @held[id]
    and are_stems_held(parts, self)
  proved require every child, part in parts {
    if part.stem is some(stem) { stem < child }
  }

  claim is_sound(parts, self) and are_stems_held(parts, self)
  claim every other in 0..parts.size {
    if (old @held)[other] { @held[other] }
  }

  claim @held.count(is_found => not is_found) < (old @held).count(is_found => not is_found)

  var last = id
  @hold(parts, last)
  while parts[last].stem is some(stem) and parts[stem].place is :aloft(_) and not @held[stem] {
    invariant is_sound(parts, self) and last < parts.size and @held[last]
    invariant every other in 0..parts.size { other == last or is_stem_held(parts, self, other) }
    invariant every other in 0..parts.size {
      if (old @held)[other] { @held[other] }
    }

    decreases last

    @hold(parts, stem)
    last = stem
  }
}

fn Search.hold(edit self, parts: [Part], id: Size) {
  proved require is_sound(parts, self)
    and is_held(parts, id)
    and parts[id].place is :aloft(_)
    and not @held[id]
  claim is_sound(parts, self)
  claim @held.count(is_found => not is_found) < (old @held).count(is_found => not is_found)

  :aloft(square) = parts[id].place else panic("only a part that's aloft can be held")

  @held[id] = true
  @has_floor[square.column][square.row + 1] = true
}

// All that the search has found is true, and each part that it has found is a floor.
spec fn is_sound(parts: [Part], search: Search) -> Bool {
  search.held.size == parts.size and every id, part in parts {
    match part.place {
      :aloft(square) => {
        (if search.held[id] { search.has_floor[square.column][square.row + 1] })
          and (if search.held[id] or search.has_floor[square.column][square.row] {
            is_held(parts, id)
          })
      }
      else => not search.held[id]
    }
  }
}

// If this part is known to be held, so is the stem that it's joined to.
spec fn is_stem_held(parts: [Part], search: Search, id: Int) -> Bool {
  part = parts.get(id) else return true
  if search.held.get(id) == true
      and part.stem is some(stem)
      and stem < parts.size
      and parts[stem].place is :aloft(_) {
    search.held.get(stem) == true
  }
}

spec fn are_stems_held(parts: [Part], search: Search) -> Bool {
  every id in 0..parts.size { is_stem_held(parts, search, id) }
}

// Each part that's aloft is either known to be held, or in the list.
spec fn is_rest_listed(parts: [Part], search: Search, loose: [Size]) -> Bool {
  every id, part in parts {
    if part.place is :aloft(_) { search.held.get(id) == true or loose.has(id) }
  }
}

// There's nothing more to learn by looking at this part.
spec fn has_no_news(parts: [Part], search: Search, id: Int) -> Bool {
  part = parts.get(id) else return true
  :aloft(square) = part.place else return true
  is_marked = search.held.get(id) == true
  (if part.kind == :trunk or search.has_floor[square.column][square.row] { is_marked })
    and if part.stem is some(stem) and stem < parts.size and parts[stem].place is :aloft(_) {
      is_marked == (search.held.get(stem) == true)
    }
}

proof fn passes_on(parts: [Part], holder: Int, id: Int) {
  claim if is_held(parts, holder) and holds_up(parts, holder, id) { is_held(parts, id) }
}

// What's held doesn't depend on where the other parts are, so it's still held after they've fallen.
pub proof fn stays_held(before: [Part], after: [Part]) {
  require before.size == after.size
  require every id, part in before {
    if is_held(before, id) { after[id] == part }
  }

  claim every id in 0..before.size {
    if is_held(before, id) { is_held(after, id) }
  }

  prove every chosen: [Bool] {
    if is_complete(after, chosen) {
      every id in 0..before.size {
        if is_held(before, id) { chosen[id] }
      }
    }
  } by {
    if is_complete(after, chosen) {
      both = range_list(0, before.size).map(id => chosen[id] and is_held(before, id))
      prove every holder in 0..before.size {
        every id in 0..before.size {
          if both[holder] and holds_up(before, holder, id) { both[id] }
        }
      }

      prove is_complete(before, both)
    }
  }
}
