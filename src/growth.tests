fn grown(scale: Scale, seed: Int) -> Thicket {
  var rng = random.new(seed)
  grow(scale, edit rng)
}

test "all of a new thicket is joined to a trunk" (scale: Scale, seed: Int) {
  expect grown(scale, seed).rooted().all(is_rooted => is_rooted)
}

// The claims count any square of trunk as held up, so they'd allow one that hung in midair.
test "each trunk stands on the ground" (scale: Scale, seed: Int) {
  parts = grown(scale, seed).parts
  trunks = parts.filter(part => part.kind == :trunk).filter_map(part => part.square())
  expect trunks.count(square => square.row == 1) == scale.trunks
  for square in trunks {
    if square.row > 1 { expect trunks.has(Square { ..square, row: square.row - 1 }) }
  }
}

test "each part is next to its stem, and each nest on top of it" (scale: Scale, seed: Int) {
  thicket = grown(scale, seed)
  for part in thicket.parts {
    (own, stems) = thicket.joint(part) else continue
    expect (own.column - stems.column).abs() + (own.row - stems.row).abs() == 1
    if part.kind == :nest { expect own.row == stems.row + 1 }
  }
}

test "a square is only shared by two straight branches that cross" (scale: Scale, seed: Int) {
  expect_plain_crossings(grown(scale, seed))
}

test "no twig grows from a crossing" { expect_plain_crossings(grown(:large, -2)) }

// The picture can show no other way of sharing a square.
fn expect_plain_crossings(thicket: Thicket) {
  var sides = List.filled(thicket.parts.size, List<(Int, Int)>())
  var sharers = Map<Square, List<Size>>()
  for id, part in thicket.parts {
    sharers.get_or_insert(part.square() else panic("it's aloft"), []).push(id)
    if part.stem is some(stem) and thicket.joint(part) is some((own, stems)) {
      sides[id].push((stems.column - own.column, stems.row - own.row))
      sides[stem].push((own.column - stems.column, own.row - stems.row))
    }
  }

  for _, ids in sharers {
    if ids.size > 1 {
      expect ids.all(id => thicket.parts[id].kind == :wood)
      expect ids.map(id => sides[id].sorted()).sorted() == [[(-1, 0), (1, 0)], [(0, -1), (0, 1)]]
    }
  }
}
