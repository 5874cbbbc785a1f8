// The tunnels that each kind of beetle bores when nobody draws one for her. The grain runs along x.
import math { pi, tau }
import shading { Vec2, direction, noise, random, vec2 }
import ./outline { sheet_size }
import ./species { Species }

const point_spacing: F32 = 4

// One route for each arm of a nursery that's entered at `hall`.
pub fn natural_routes(species: Species, hall: Vec2, seed: Int) -> List<List<Vec2>> {
  claim never panics  // A seed comes from the address, so it may be any Int.
  claim not result.is_empty()

  (tilt, size) = (random(seed) - 0.5, random(seed +% 1))
  match species {
    :elm => [arm(hall, inward_from(hall) + tilt * 0.5, 160 + size * 60, 0)]
    :ash => List.filled_by(2, k => arm(hall, tilt * 0.4 + (F32(k) + 0.5) * pi, 95 + size * 35, 0))
    :spruce => star(hall, 3 + seed.floor_mod(3), tilt * tau, 105 + size * 40)
  }
}

// The heading along the grain that has more of the sheet ahead of it.
pub fn inward_from(point: Vec2) -> F32 {
  if point.x < sheet_size.x / 2 { 0 } else { pi }
}

fn star(hall: Vec2, arms: Size, turn: F32, length: F32) -> List<List<Vec2>> {
  List.filled_by(arms, k => arm(hall, turn + F32(k) * tau / F32(arms), length, 0.7))
}

// `curl` is how far it turns from one end to the other, in radians.
fn arm(start: Vec2, heading: F32, length: F32, curl: F32) -> List<Vec2> {
  count = (length / point_spacing).to_int_clamped(1, 1000)
  var points = List<Vec2>(), at = start
  for k in 0..count {
    wander = noise(at * 0.025 + vec2(7, 3)) - 0.5
    at += direction(heading + curl * F32(k) / F32(count) + wander * 0.5) * point_spacing
    points.push(at)
  }

  points
}
