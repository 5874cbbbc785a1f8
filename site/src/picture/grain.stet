// The grain of the bark, which parts round each knot as a stream does round a stone. It's worked
// out once, onto a texture, and again whenever a knot is added.
import gpu
import graphics { Sampler, Texture, create_texture_by_drawing }
import shading { Rgba, Vec2, fract, mix, noise, rgba, smoothstep, transparent, vec2 }
import ../rules/disc { Disc }
import ../rules/outline { Outline, sheet_size }
import ../rules/sheet
import ./paint { rough_noise }

data Knot { center: Vec2, radius: F32 }

pub fn bake(outline: Outline, discs: [Disc]) -> Texture {
  knots = gpu.Buffer.of(discs.map(disc => Knot { center: disc.center(), radius: disc.radius() }))
  create_texture_by_drawing(
    sheet.width,
    sheet.height,
    transparent,
    (edit pass) => pass.fill_with_alpha(
      :replace,
      pixel => texel(outline, knots.items(), pixel.position_2d()),
    ),
    sampler: Sampler { repeats: false, mipmaps: false },
  )
}

fn texel(outline: Outline, knots: [Knot], point: Vec2) -> Rgba {
  var bend = (noise(point * vec2(0.004, 0.007) + outline.shift) - 0.5) * 30
  var in_knot: F32 = -100
  dent = noise(point * 0.06) * 3
  for knot in knots {
    offset = point - knot.center
    distance = max((offset * vec2(0.6, 1)).length(), knot.radius * 0.6)
    bend -= offset.y * (knot.radius / distance).powi(2)
    in_knot = max(in_knot, knot.radius - offset.length() - dent)
  }

  tone = rough_noise(vec2(point.x * 0.0035, (point.y + bend) * 0.016) + outline.shift)
  rgba(bend, in_knot, outline.inset(point), tone)
}

// `along` is the point with the grain straightened out. `in_knot` and `inset` are how many bits it
// is inside a knot and the sheet's edge. `tone` drifts slowly between 0 and 1.
pub data Grain { along: Vec2, in_knot: F32, inset: F32, tone: F32 }

pub fn grain_at(texture: Texture, point: Vec2) -> Grain {
  sample = texture.sample(point / sheet_size)
  off_the_grid = (point - point.max(Vec2.zero()).min(sheet_size)).length()
  Grain {
    along: point + vec2(0, sample.r),
    in_knot: sample.g,
    inset: sample.b - off_the_grid,
    tone: sample.a,
  }
}

// How pale the fibers are here, from 0 to 1. The finest only show from close by.
pub fn Grain.fiber(self, blur: F32) -> F32 {
  coarse = mix(noise(@along * vec2(0.008, 0.2)), noise(@along * vec2(0.035, 0.62)), 0.5)
  mix(coarse, noise(@along * vec2(0.16, 2.3)), smoothstep(0.9, 0.2, blur) * 0.35)
}

// The short dark dashes that pepper the grain, from 0 to 1.
pub fn Grain.pore(self) -> F32 { smoothstep(0.8, 0.95, noise(@along * vec2(0.13, 0.75) + 50)) }

// How many bits a point is inside the corky outer bark, which juts out unevenly round the sheet.
pub fn Grain.in_crust(self) -> F32 { @inset + 5 + rough_noise(@along * vec2(0.022, 0.07)) * 22 }

// The crust is built up of thin layers of cork. This runs from 0 to 1 across each.
pub fn Grain.cork_layer(self) -> F32 { fract(@inset * 0.16 + @lumps() * 2.2) }

pub fn Grain.lumps(self) -> F32 { rough_noise(@along * vec2(0.05, 0.16)) }

// The growth rings of a knot, from 0 to 1.
pub fn Grain.ring(self, point: Vec2) -> F32 {
  noise(vec2((@in_knot + noise(point * 0.05) * 7) * 0.7, noise(point * 0.12) * 0.8))
}
