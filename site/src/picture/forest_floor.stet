// The ground that the sheet lies on: moss, fallen needles and ferns. It's painted once.
import gpu
import graphics { Sampler, Texture, create_texture_by_drawing }
import math { tau }
import shading { Camera2d, Quad, Rgb, Rgba, Vec2, direction, noise, random, smoothstep, srgb, vec2 }
import ../rules/outline { sheet_size }

const border = vec2(340, 240)
const floor_size = sheet_size + border * 2

const soil = srgb(0x10150c)
const deep_moss = srgb(0x1c2f13)
const bright_moss = srgb(0x4f6a20)
const old_needle = srgb(0x3a2513)
const new_needle = srgb(0x805426)
const dark_fern = srgb(0x2a4a1c)
const bright_fern = srgb(0x5f8430)

// A pointed leaf, from its base to its tip. Everything on the floor is made of these.
data Blade { base: Vec2, tip: Vec2, radius: F32, color: Rgb }

pub fn bake() -> Texture {
  blades = gpu.Buffer.of(moss() + needles() + ferns())
  create_texture_by_drawing(
    2040,
    1280,
    soil.opaque(),
    (edit pass) => {
      pass.camera = Camera2d { top_left: border * -1, size: floor_size }
      pass.draw_quads(
        blades,
        :alpha,
        blade => Quad.stroke(blade.base, blade.tip, blade.radius),
        (pixel, blade) => blade.color_at(pixel.uv),
      )
    },
    format: :rgba8,
    sampler: Sampler { repeats: false, mipmaps: false },
  )
}

// The floor fades into darkness before its texture runs out.
pub fn color_at(texture: Texture, point: Vec2) -> Rgb {
  uv = (point + border) / floor_size
  texture.sample(uv).rgb().mix(soil, smoothstep(0.33, 0.5, (uv - 0.5).max_abs_component()))
}

fn Blade.color_at(self, uv: Vec2) -> Rgba {
  across = uv.y * 2 - 1
  half_width = max(uv.x * (1 - uv.x) * 4, 0).sqrt() * (1 - uv.x * 0.4)
  (@color * (0.6 + uv.x * 0.5 + across * 0.3)).with_alpha(
    smoothstep(0, 0.3, half_width - across.abs())
  )
}

fn scattered(seed: Int) -> Vec2 { vec2(random(seed), random(seed + 1)) * floor_size - border }

fn moss() -> List<Blade> {
  var sprigs = List<Blade>()
  for k in 0..60_000 {
    base = scattered(k * 4)
    lushness = smoothstep(0.25, 0.9, noise(base * 0.014))
    if lushness == 0 or is_under_sheet(base) { continue }
    tip = base + direction(random(k * 4 + 2) * tau) * 6
    color = deep_moss.mix(bright_moss, lushness * random(k * 4 + 3))
    sprigs.push(Blade { base, tip, radius: 1.5 + lushness * 2, color })
  }

  sprigs
}

fn is_under_sheet(point: Vec2) -> Bool { (point / sheet_size - 0.5).max_abs_component() < 0.39 }

fn needles() -> List<Blade> {
  List.filled_by(3000, k => {
    seed = 500_000 + k * 4
    base = scattered(seed)
    tip = base + direction(random(seed + 2) * tau) * 34
    Blade { base, tip, radius: 1.5, color: old_needle.mix(new_needle, random(seed + 3).powi(3)) }
  })
}

// The fronds grow out from under the sheet, all the way round it.
fn ferns() -> List<Blade> {
  var blades = List<Blade>()
  for k in 0..17 {
    around = direction((F32(k) + random(k * 3)) * tau / 17)
    root = sheet_size * (around / around.max_abs_component() * 0.42 + 0.5)
    lean = (random(k * 3 + 1) - 0.5) * 2.2
    color = dark_fern.mix(bright_fern, random(k * 3 + 2))
    add_frond(edit blades, root, around.y.atan2(around.x) + lean, lean * 0.035, color)
  }

  blades
}

fn add_frond(edit blades: List<Blade>, root: Vec2, heading: F32, curl: F32, color: Rgb) {
  var at = root
  for k in 0..26 {
    (angle, left) = (heading + curl * F32(k), 1 - F32(k) / 27)
    next = at + direction(angle) * (4 + left * 17)
    blades.push(Blade { base: at, tip: next, radius: 1.8, color })
    add_leaflet(edit blades, next, angle - 1.2, left, color)
    add_leaflet(edit blades, next, angle + 1.2, left, color * 0.8)
    at = next
  }
}

fn add_leaflet(edit blades: List<Blade>, stem: Vec2, angle: F32, size: F32, color: Rgb) {
  for k in 0..20 {
    base = stem + direction(angle) * (F32(k) * 3.2 * size)
    length = (2 + 6.5 * size) * (1 - F32(k) / 26)
    tip = base + direction(angle + if k % 2 == 0 { 0.9 } else { -0.9 }) * length
    blades.push(Blade { base, tip, radius: 1 + length * 0.27, color })
  }
}
