// The sheet in its natural colors, with the galleries cut into it.
import graphics { Texture }
import shading { Rgb, Vec2, noise, saturate, smoothstep, srgb, vec2 }
import ./carving { Cut, cut_at, stain_reach }
import ./paint { coverage, sunward }

const honey = srgb(0xe8bd7e)
const cinnamon = srgb(0xc08246)
const stain = srgb(0x9a4a26)
const splinter = srgb(0xffe8b8)
const dark_frass = srgb(0x3d1c0d)
const pale_frass = srgb(0x7d4220)
const swept_floor = srgb(0x33160c)
const chamber_floor = srgb(0xb0562a)

pub fn color_at(carving: Texture, point: Vec2, blur: F32) -> Rgb {
  cut = cut_at(carving, point)
  toward_sun = cut_at(carving, point + sunward * 1.2)
  fiber = noise(point * vec2(0.02, 0.6))
  surface = weather(cinnamon.mix(honey, fiber), fiber, cut, toward_sun)
  surface.mix(groove(point, cut, toward_sun), coverage(cut.inside, blur))
}

// A stain seeps along the fibers from a mother's tunnel, and each gallery's far lip catches the
// sun.
fn weather(wood: Rgb, fiber: F32, cut: Cut, toward_sun: Cut) -> Rgb {
  seep = saturate(1 + cut.in_mothers_tunnel / stain_reach)
  lip = smoothstep(-1.3, 0, cut.inside) * saturate(toward_sun.inside - cut.inside)
  wood.mix(stain, seep * seep * (0.75 - fiber * 0.6)).mix(splinter, lip * 0.7)
}

// A larva packs its tunnel with droppings, called frass. Mothers and pupae keep theirs clean.
fn groove(point: Vec2, cut: Cut, toward_sun: Cut) -> Rgb {
  crumbs = noise(point.rotate(vec2(0.8, 0.6)) * 1.3)
  frass = dark_frass.mix(pale_frass, crumbs * smoothstep(0.5, 3.5, cut.depth))
  lining = frass
    .mix(chamber_floor, smoothstep(-0.5, 1.5, cut.in_chamber))
    .mix(swept_floor, smoothstep(-1, 0, cut.in_mothers_tunnel))
  lining * (0.3 + 0.85 * smoothstep(-0.4, 1.6, toward_sun.inside))
}
