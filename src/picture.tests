import random
import ./growth { Scale, grow }
import ./sketch { sketch }
import ./swipes { played, random_swipe, swipe }
import ./thicket { Part }

test "draws trunks, forks, leaves and nests" {
  expect draw(sketch(6, 4, ["a3 trunk", "a3 rrrdr*", "b3 u@", "c3 d*", "d3 ur*"])) == """
        a  b  c  d  e  f
     4     Ü     ┏━━♣     4
     3  █━━┻━━┳━━┫        3
     2  █     ♣  ┗━━♣     2
     1  █                 1
       ~~~~~~~~~~~~~~~~~~
        a  b  c  d  e  f
    """
}

test "branches that cross don't look joined" {
  expect draw(sketch(5, 3, ["a2 trunk", "e3 trunk", "a2 rrr*", "e3 lldd*"])) == """
        a  b  c  d  e
     3        ┏━━━━━█  3
     2  █━━━━━┃━━♣  █  2
     1  █     ♣     █  1
       ~~~~~~~~~~~~~~~
        a  b  c  d  e
    """
}

test "an aim marks the claws' tracks, and what they would cut" {
  thicket = sketch(5, 4, ["a3 trunk", "a3 rrrr*"])
  expect draw(thicket, swipe("c4", :s)) == """
        a  b  c  d  e
     4  ×     ×     ×  4
     3  █━━━━[━]━━━[♣] 3
     2  █     ×     ×  2
     1  █     ×     ×  1
       ~~~~~~~~~~~~~~~
        a  b  c  d  e
    """
}

// Returns the three characters that show a square, or the ground if the row is 0.
fn cell(picture: Str, height: Int, column: Int, row: Int) -> List<Char> {
  copy picture.lines()[1 + height - row].char_list()[3 * column..3 * column + 3]
}

fn is_joined_to_trunk(parts: [Part], id: Size) -> Bool {
  part = parts[id]
  part.place is :aloft(_)
    and (part.kind == :trunk or (part.stem is some(stem) and is_joined_to_trunk(parts, stem)))
}

fn symbols_for(parts: [Part], id: Size) -> Str {
  match parts[id].kind {
    :trunk => "█"
    :leaf => "♣"
    :nest => "Ü"
    :wood => if is_joined_to_trunk(parts, id) { "·╸╺━╹┛┗┻╻┓┏┳┃┫┣╋" } else { "·╴╶─╵╯╰┴╷╮╭┬│┤├┼" }
  }
}

fn expect_true_picture(thicket: Thicket) {
  (picture, parts) = (draw(thicket), thicket.parts)
  var symbols = Map<Square, Text>()
  for id, part in parts {
    if part.place is :aloft(square) {
      symbols.get_or_insert(square, "").add(symbols_for(parts, id))
    }
  }

  for column in 1..=thicket.width {
    for row in 1..=thicket.height {
      shown = cell(picture, thicket.height, column, row)[1]
      expect (symbols.get(Square { column, row }) else " ").contains("{shown}")
    }

    ground = cell(picture, thicket.height, column, 0)[1]
    landed = parts.filter(part => part.place == :ground(column))
    expect (ground == 'Ü') == landed.any(part => part.kind == :nest)
    expect (ground == '~') == landed.all(part => part.kind == :wood)
  }
}

// The brackets are around just those squares where a claw goes on to shred wood or break a joint.
fn expect_true_aim(thicket: Thicket, swipe: Swipe) {
  picture = draw(thicket, swipe)
  var cut = thicket
  cut.cut(swipe)
  for id, part in thicket.parts {
    :aloft(square) = part.place else continue
    is_marked = cell(picture, thicket.height, square.column, square.row)[0] == '['
    is_harmed = cut.parts[id].place == :shredded or cut.joint(cut.parts[id]) != thicket.joint(part)
    expect is_marked == (swipe.crosses(square) and is_harmed)
  }
}

test "each part is drawn where it is, and an aim marks what's then cut" (scale: Scale, seed: Int) {
  var rng = random.new(seed)
  var thicket = grow(scale, edit rng)
  for _ in 0..3 {
    aimed = random_swipe(thicket, edit rng)
    expect_true_aim(thicket, aimed)
    thicket = played(thicket, [aimed])
    expect_true_picture(thicket)
  }
}
