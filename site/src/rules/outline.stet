// The ragged shape of a sheet of bark, and where its knots are. A seed settles both.
import shading { Vec2, noise, random, smoothstep, vec2 }
import ./disc { Disc }
import ./sheet

pub const sheet_size = vec2(sheet.width, sheet.height)

// The edge never comes further in than this from the sides of the grid.
const deepest_tear = vec2(150, 125)
const corner_radius: F32 = 50

pub data Outline { shift: F32 }

pub fn Outline.new(seed: Int) -> Outline { Outline { shift: random(seed) * 200 } }

// How many bits a point is inside the edge. The ends splinter, since bark tears along its grain.
pub fn Outline.inset(self, point: Vec2) -> F32 {
  place = point / sheet_size
  splinters = smoothstep(0.3, 0.7, noise(vec2(place.x * 3 + @shift, point.y * 0.045)))
  end = noise(vec2(place.x * 3, point.y * 0.006 + @shift)) * 44 + splinters * 24
  side = noise(vec2(point.x * 0.005 + @shift, place.y * 3)) * 36
    + noise(vec2(point.x * 0.03, place.y * 3 + @shift)) * 7
  half = sheet_size / 2 - vec2(end + 28, side + 26) - corner_radius
  beyond = (point - sheet_size / 2).abs() - half
  corner_radius - beyond.max(Vec2.zero()).length() - min(max(beyond.x, beyond.y), 0)
}

pub fn Outline.has_bit(self, x: Int, y: Int) -> Bool {
  point = vec2(F32(x), F32(y)) + 0.5

  // Most of a sheet's million bits are far from its edge, and need no noise worked out.
  room = point.min(sheet_size - point) - deepest_tear
  min(room.x, room.y) > 0 or @inset(point) > 0
}

// One knot in each of four upright strips, so that they never bunch up.
pub fn natural_knots(seed: Int) -> List<Disc> {
  claim never panics  // A seed comes from the address, so it may be any Int.

  List.filled_by(4, strip => {
    draw = seed *% 31 +% strip * 3
    x = 170 + (F32(strip) + random(draw) * 0.7) * 275
    y = 150 + (F32((seed +% strip).floor_mod(2)) + random(draw +% 1) * 0.8) * 280
    Disc(vec2(x, y), 15 + random(draw +% 2) * 20)
  })
}
