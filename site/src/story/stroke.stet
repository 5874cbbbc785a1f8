// Simplifies a stroke as it's drawn. A pointer may report thousands of times, but all that shows is
// where it leads the mother, so a point is only kept once she would fall behind that.
import shading { Vec2 }
import ../rules/mother { halt_for, near_enough }
import ./spot { Spot }

// She may be this many bits from where every report would have led her. A kept point brings her
// within 0.62 of there, so it takes three more bits of tunnel before the next is needed.
const slack: F32 = 2.7

// On open bark, she would halt at `ideal` if every report were kept, and does halt at `led_to`.
pub type Stroke { ideal: Vec2, led_to: Vec2 }

pub fn Stroke.new(start: Vec2) -> Stroke { Stroke { ideal: start, led_to: start } }

// Returns the point to add to her route, if one is needed.
pub fn Stroke.follow(edit self, hand: Vec2) -> Vec2? {
  @ideal = halt_for(@ideal, hand)
  if (@ideal - @led_to).length() < slack { return none }
  @catch_up()
}

// Returns the point that takes her the rest of the way, unless she's there to the nearest bit.
pub fn Stroke.catch_up(edit self) -> Vec2? {
  way = @ideal - @led_to
  steps = way.length().round()
  if steps < 1 { return none }

  // She halts short of a point, so it's put beyond her goal. With half a bit to spare either way,
  // rounding it to a spot doesn't change how many steps she takes.
  point = Spot.nearest(@led_to + way.normalize_or_zero() * (steps + near_enough - 0.5)).point()
  @led_to = halt_for(@led_to, point)
  point
}
