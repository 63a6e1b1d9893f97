// The rules of play, written out plainly for claims to use. None of this is built, and it mustn't
// share code with the functions that it checks.
import ./claws { Swipe }
import ./game { Game }
import ./squares { Square }
import ./support { is_held }
import ./thicket { Kind, Part, Thicket }

pub spec fn leaves_aloft(parts: [Part]) -> Int {
  parts.count(part => part.kind == :leaf and part.place is :aloft(_))
}

pub spec fn leaves_landed(parts: [Part]) -> Int {
  parts.count(part => part.kind == :leaf and part.place is :ground(_))
}

pub spec fn is_every_nest_aloft(parts: [Part]) -> Bool {
  every part in parts {
    if part.kind == :nest { part.place is :aloft(_) }
  }
}

// Every part is aloft, and is a trunk or grew from an earlier part that it's still joined to.
pub spec fn is_uncut(parts: [Part]) -> Bool {
  every id, part in parts {
    part.place is :aloft(_) and (part.kind == :trunk or (part.stem is some(stem) and stem < id))
  }
}

pub spec fn is_crossed(part: Part, swipe: Swipe) -> Bool {
  part.place is :aloft(square) and swipe.crosses(square)
}

// The parts just after the claws have passed, before anything falls.
pub spec fn after_cut(parts: [Part], swipe: Swipe) -> [Part] {
  parts.map(part => match part.kind {
    :wood if is_crossed(part, swipe) => Part { ..part, place: :shredded }
    :leaf | :nest if is_crossed(part, swipe) => Part { ..part, stem: none }
    else => part
  })
}

pub spec fn after_swipe(parts: [Part], swipe: Swipe) -> [Part] { settled(after_cut(parts, swipe)) }

// Each part that nothing holds moves one row down, which from row 1 is onto the ground.
pub spec fn one_row_later(parts: [Part]) -> [Part] {
  range_list(0, parts.size).map(id => match parts[id].place {
    :aloft(Square { column, row }) if not is_held(parts, id) => Part {
      ..parts[id],
      place: if row == 1 { :ground(column) } else { :aloft(Square { column, row: row - 1 }) },
    }
    else => parts[id]
  })
}

// Where the parts are once they've stopped falling.
pub spec fn settled(parts: [Part]) -> [Part] {
  decreases total_height(parts)

  next = one_row_later(parts)
  if total_height(next) < total_height(parts) { settled(next) } else { parts }
}

pub spec fn total_height(parts: [Part]) -> Int {
  parts.sum(part => if part.place is :aloft(square) { square.row } else { 0 })
}

// Nothing hangs in midair.
pub spec fn is_at_rest(parts: [Part]) -> Bool {
  every id, part in parts {
    if part.place is :aloft(_) { is_held(parts, id) }
  }
}

pub proof fn uncut_is_at_rest(parts: [Part]) {
  require is_uncut(parts)
  claim is_at_rest(parts)

  prove every id in 0..parts.size { is_held(parts, id) } by { uncut_part_is_held(parts, id) }
}

proof fn uncut_part_is_held(parts: [Part], id: Int) {
  require is_uncut(parts) and 0 <= id < parts.size
  claim is_held(parts, id)
  decreases id

  if parts[id].kind != :trunk and parts[id].stem is some(stem) { uncut_part_is_held(parts, stem) }
}

// No part moves sideways or up, leaves the ground, or changes in any other way.
pub spec fn falls_straight(before: [Part], after: [Part]) -> Bool {
  after.size == before.size and every id, part in before {
    after[id].kind == part.kind and after[id].stem == part.stem and match part.place {
      :aloft(from) => after[id].place == :ground(from.column)
        or (after[id].place is :aloft(to) and to.column == from.column and to.row <= from.row)
      else => after[id].place == part.place
    }
  }
}

// The part is of this kind, and has left the square that it was in.
pub spec fn has_fallen(kind: Kind, before: Part, after: Part) -> Bool {
  before.kind == kind and before.place is :aloft(_) and after.place != before.place
}

pub spec fn is_above(upper: Part, lower: Part) -> Bool {
  upper.place is :aloft(high)
    and lower.place is :aloft(low)
    and high.column == low.column
    and high.row > low.row
}

// No part falls into or through another. It stays above each one that was below it, unless that
// one has landed.
pub spec fn passes_through_nothing(before: [Part], after: [Part]) -> Bool {
  after.size == before.size and every upper in 0..before.size {
    every lower in 0..before.size {
      if is_above(before[upper], before[lower]) and after[lower].place is :aloft(_) {
        is_above(after[upper], after[lower])
      }
    }
  }
}

// A piece doesn't stretch or bend. Two joined parts that end up aloft have fallen equally far.
pub spec fn keeps_shapes(before: [Part], after: [Part]) -> Bool {
  after.size == before.size and every id, part in before {
    if part.stem is some(stem)
        and stem < before.size
        and part.place is :aloft(from)
        and before[stem].place is :aloft(stem_from)
        and after[id].place is :aloft(to)
        and after[stem].place is :aloft(stem_to) {
      from.row - to.row == stem_from.row - stem_to.row
    }
  }
}

pub spec fn after_swipes(parts: [Part], swipes: [Swipe]) -> [Part] {
  last = swipes.last() else return parts
  after_swipe(after_swipes(parts, swipes[..swipes.size - 1]), last)
}

pub spec fn starts_inside(swipe: Swipe, thicket: Thicket) -> Bool {
  swipe.start.column <= thicket.width and swipe.start.row <= thicket.height
}

// Says whether a player could make these swipes in turn. They're within the limit, and each starts
// inside the thicket, before the game has been won or lost.
pub spec fn can_make(start: Game, swipes: [Swipe]) -> Bool {
  start.swipes.size + swipes.size <= start.swipe_limit and every made, swipe in swipes {
    parts = after_swipes(start.thicket.parts, swipes[..made])
    starts_inside(swipe, start.thicket)
      and is_every_nest_aloft(parts)
      and leaves_landed(parts) < start.goal
  }
}

// Says whether a player could make these swipes, and they'd land the goal with every nest aloft.
pub spec fn is_solution(start: Game, swipes: [Swipe]) -> Bool {
  end = after_swipes(start.thicket.parts, swipes)
  can_make(start, swipes) and leaves_landed(end) >= start.goal and is_every_nest_aloft(end)
}

// The run is some of these swipes, in any order, with each made once at most.
pub spec fn is_drawn_from(run: [Swipe], swipes: [Swipe]) -> Bool {
  every swipe: Swipe { run.count_of(swipe) <= swipes.count_of(swipe) }
}

// After the swipes that have been made, the game is won, or some of the known ones would win it.
pub spec fn can_finish_with(start: Game, made: [Swipe], known: [Swipe]) -> Bool {
  any run: [Swipe] { is_drawn_from(run, known) and is_solution(start, made + run) }
}

// The run is these swipes, with one at most changed for any other. It may stop short, since a game
// ends as soon as it's won.
pub spec fn is_one_change_from(run: [Swipe], swipes: [Swipe]) -> Bool {
  run.size <= swipes.size and any changed in 0..swipes.size {
    every made, swipe in run { made == changed or swipe == swipes[made] }
  }
}

// The starting number of leaves, the size, the goal and the limit are the same.
spec fn has_same_terms(a: Game, b: Game) -> Bool {
  a.thicket.leaves_grown == b.thicket.leaves_grown
    and a.thicket.width == b.thicket.width
    and a.thicket.height == b.thicket.height
    and a.goal == b.goal
    and a.swipe_limit == b.swipe_limit
}

// Says whether a game is what a player would get by making its swipes from this start.
pub spec fn leads_to(start: Game, game: Game) -> Bool {
  has_same_terms(game, start)
    and can_make(start, game.swipes)
    and game.thicket.parts == after_swipes(start.thicket.parts, game.swipes)
    and start.swipes.is_empty()
}

// A player could get this game's thicket from this start, with every nest aloft. Its goal may be
// another, as that of a win from before the goal was raised is.
pub spec fn is_safe_harvest(start: Game, game: Game) -> Bool {
  can_make(start, game.swipes)
    and game.thicket.parts == after_swipes(start.thicket.parts, game.swipes)
    and is_every_nest_aloft(game.thicket.parts)
}

// For each opening swipe that spares the nests, there's another that would land more leaves. So of
// all the swipes that a player could open with, those that land the most leaves drop a nest.
pub spec fn do_richest_openings_drop_a_nest(thicket: Thicket) -> Bool {
  every safe: Swipe {
    end = after_swipe(thicket.parts, safe)
    if starts_inside(safe, thicket) and is_every_nest_aloft(end) {
      any richer: Swipe {
        starts_inside(richer, thicket)
          and leaves_landed(after_swipe(thicket.parts, richer)) > leaves_landed(end)
      }
    }
  }
}

// The swipe drops no nest, and no other swipe from here lands more leaves without dropping one. The
// thicket only gives the size.
pub spec fn is_greedy(thicket: Thicket, parts: [Part], swipe: Swipe) -> Bool {
  end = after_swipe(parts, swipe)
  starts_inside(swipe, thicket)
    and is_every_nest_aloft(end)
    and no_safe_swipe_beats(thicket, parts, leaves_landed(end))
}

pub spec fn no_safe_swipe_beats(thicket: Thicket, parts: [Part], harvest: Int) -> Bool {
  every other: Swipe {
    end = after_swipe(parts, other)
    if starts_inside(other, thicket) and is_every_nest_aloft(end) { leaves_landed(end) <= harvest }
  }
}

// Each of these swipes is greedy when its turn comes.
pub spec fn is_greedy_run(thicket: Thicket, swipes: [Swipe]) -> Bool {
  last = swipes.last() else return true
  earlier = swipes[..swipes.size - 1]
  is_greedy_run(thicket, earlier) and is_greedy(thicket, after_swipes(thicket.parts, earlier), last)
}

// Some run of greedy swipes within the limit lands this many leaves, and none lands more.
pub spec fn is_best_greedy_harvest(thicket: Thicket, swipe_limit: Int, harvest: Int) -> Bool {
  (any run: [Swipe] {
    run.size <= swipe_limit
      and is_greedy_run(thicket, run)
      and leaves_landed(after_swipes(thicket.parts, run)) == harvest
  })
    and every run: [Swipe] {
      if run.size <= swipe_limit and is_greedy_run(thicket, run) {
        leaves_landed(after_swipes(thicket.parts, run)) <= harvest
      }
    }
}
