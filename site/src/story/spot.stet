// A point of the sheet in whole half bits, which takes far less room in a link than any point does.
import shading { Vec2, vec2 }

const spots_per_bit = 2
const most_spots = 1_000_000

pub type Coordinate = Int where -most_spots <= it <= most_spots
pub data Spot { x: Coordinate, y: Coordinate }

pub fn Spot.nearest(point: Vec2) -> Spot { Spot { x: to_spots(point.x), y: to_spots(point.y) } }

fn to_spots(bits: F32) -> Coordinate {
  (bits * spots_per_bit).round().to_int_clamped(-most_spots, most_spots)
}

// Returns none if the point would have to be rounded. `==` would take -0 for 0.
pub fn Spot.at(point: Vec2) -> Spot? {
  claim if result is some(spot) { identical(spot.point(), point) }

  spot = Spot.nearest(point)
  rounded = spot.point()
  if rounded.x.bits() == point.x.bits() and rounded.y.bits() == point.y.bits() {
    spot
  } else {
    none
  }
}

pub fn Spot.point(self) -> Vec2 { vec2(F32(@x), F32(@y)) / spots_per_bit }
