// A round patch of the sheet: one bite, a chamber or a knot. It's kept in whole numbers, so that
// there's never any doubt about which bits it covers.
import shading { Vec2, vec2 }

// A disc is measured in steps, and a bit of bark is this many steps across.
const steps_per_bit = 16
const most_steps = 1_000_000

type Position = Int where -most_steps <= it <= most_steps
type Radius = Int where 0 <= it <= most_steps

pub type Disc { x: Position, y: Position, reach: Radius }

// The center and the radius are measured in bits.
pub fn Disc.new(center: Vec2, radius: F32) -> Disc {
  Disc { x: to_steps(center.x), y: to_steps(center.y), reach: max(to_steps(radius), 0) }
}

fn to_steps(bits: F32) -> Position {
  (bits * steps_per_bit).round().to_int_clamped(-most_steps, most_steps)
}

pub fn Disc.center(self) -> Vec2 { vec2(F32(@x), F32(@y)) / steps_per_bit }
pub fn Disc.radius(self) -> F32 { F32(@reach) / steps_per_bit }

// The disc lies within columns `left()..right()` and rows `top()..bottom()`.
pub fn Disc.left(self) -> Int { (@x - @reach).floor_div(steps_per_bit) }
pub fn Disc.right(self) -> Int { (@x + @reach).floor_div(steps_per_bit) + 1 }
pub fn Disc.top(self) -> Int { (@y - @reach).floor_div(steps_per_bit) }
pub fn Disc.bottom(self) -> Int { (@y + @reach).floor_div(steps_per_bit) + 1 }

// Whether the middle of the bit in this column and row is inside the disc.
pub fn Disc.covers(self, column: Int, row: Int) -> Bool {
  claim if result { @left() <= column < @right() and @top() <= row < @bottom() }

  if not (@left() <= column < @right() and @top() <= row < @bottom()) { return false }
  across = column * steps_per_bit + steps_per_bit / 2 - @x
  down = row * steps_per_bit + steps_per_bit / 2 - @y
  across * across + down * down <= @reach * @reach
}

// A disc covers a whole circle, as it's drawn. Its rows and columns cut off no edge.
pub proof fn a_disc_is_round(disc: Disc, column: Int, row: Int) {
  spec across = column * steps_per_bit + steps_per_bit / 2 - disc.x
  spec down = row * steps_per_bit + steps_per_bit / 2 - disc.y
  claim disc.covers(column, row) == (across * across + down * down <= disc.reach * disc.reach)

  prove if across.abs() > disc.reach { across * across > disc.reach * disc.reach }
  prove if down.abs() > disc.reach { down * down > disc.reach * disc.reach }
}
