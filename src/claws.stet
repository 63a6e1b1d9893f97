// The shape of a swipe.
import ./squares { Square }

pub const reach = 5  // how many squares each claw passes through

type Step = Int where -1 <= it <= 1

pub table Direction | right: Step | up: Step {
  n                 | 0           | 1
  ne                | 1           | 1
  e                 | 1           | 0
  se                | 1           | -1
  s                 | 0           | -1
  sw                | -1          | -1
  w                 | -1          | 0
  nw                | -1          | 1
}

// The middle claw begins at `start`, and the other two begin level with it, one on each side.
pub data Swipe { start: Square, direction: Direction }

pub Swipe is Shown {
  fn text(self) -> Text { "{@start} {@direction.name}" }
}

// Says whether a claw (-1, 0 or 1) is on this square after so many steps. The outer claws are two
// squares out in a straight swipe, and one diagonal step out in a slanting one. Either way, one
// line of squares is spared between each two claws.
spec fn is_claw_on(swipe: Swipe, claw: Int, steps: Int, square: Square) -> Bool {
  (right, up) = (swipe.direction.right, swipe.direction.up)
  out = if right == 0 or up == 0 { 2 * claw } else { claw }
  square.column == swipe.start.column + steps * right - out * up
    and square.row == swipe.start.row + steps * up + out * right
}

pub fn Swipe.crosses(self, square: Square) -> Bool {
  claim result == any claw in -1..=1 {
    any steps in 0..reach { is_claw_on(self, claw, steps, square) }
  }

  (right, up) = (@direction.right, @direction.up)
  (columns, rows) = (square.column - @start.column, square.row - @start.row)
  along = columns * right + rows * up
  across = rows * right - columns * up
  step_size = right * right + up * up
  across is -2 | 0 | 2 and 0 <= along < reach * step_size
}
