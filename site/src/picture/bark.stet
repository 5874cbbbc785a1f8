// The sheet in its natural colors, with the galleries cut into it.
import graphics { Texture }
import shading { Rgb, Vec2, noise, saturate, smoothstep, srgb, vec2 }
import ./carving { Cut, cut_at, stain_reach }
import ./forest_floor
import ./grain { Grain, grain_at }
import ./paint { coverage, rough_noise, sunward }

const honey = srgb(0xecc585)
const cinnamon = srgb(0xb37438)
const stain = srgb(0x8c4820)
const splinter = srgb(0xffe8b8)
const dark_knot = srgb(0x59290f)
const pale_knot = srgb(0xa2602a)
const dark_crust = srgb(0x24140c)
const pale_crust = srgb(0x80573a)
const dark_frass = srgb(0x3d1c0d)
const pale_frass = srgb(0x7d4220)
const swept_floor = srgb(0x33160c)
const chamber_floor = srgb(0xb0562a)

pub fn color_at(floor: Texture, wood: Texture, carving: Texture, point: Vec2, blur: F32) -> Rgb {
  grain = grain_at(wood, point)
  inner = inner_bark(grain, carving, point, blur)
  if grain.inset > blur { return inner }

  shadow = smoothstep(-42, -6, grain_at(wood, point + sunward * 12).inset)
  ground = forest_floor.color_at(floor, point) * (1 - shadow * 0.9)
  ground.mix(crust(grain), coverage(grain.in_crust(), blur)).mix(inner, coverage(grain.inset, blur))
}

fn crust(grain: Grain) -> Rgb {
  dark_crust.mix(pale_crust, (1 - grain.cork_layer()) * grain.lumps() * 1.3)
}

fn inner_bark(grain: Grain, carving: Texture, point: Vec2, blur: F32) -> Rgb {
  cut = cut_at(carving, point)
  toward_sun = cut_at(carving, point + sunward * 1.2)
  fiber = grain.fiber(blur)
  surface = weather(uneaten(grain, fiber, point, blur), fiber, cut, toward_sun)
  surface.mix(groove(point, cut, toward_sun), coverage(cut.inside, blur))
}

fn uneaten(grain: Grain, fiber: F32, point: Vec2, blur: F32) -> Rgb {
  darkening = max(smoothstep(-44, 0, grain.in_knot).powi(3) * 1.2, smoothstep(34, -8, grain.inset))
  plain = cinnamon.mix(honey, saturate(fiber * 0.7 + grain.tone * 0.9 - 0.25))
  knot = dark_knot.mix(pale_knot, grain.ring(point) * smoothstep(1, 6, grain.in_knot))
  plain
    .mix(stain, saturate(darkening * (1.1 - fiber * 0.7) + grain.pore() * 0.35))
    .mix(knot, coverage(grain.in_knot, blur))
}

// A stain seeps along the fibers from a mother's tunnel, and each gallery's far lip catches the
// sun.
fn weather(wood: Rgb, fiber: F32, cut: Cut, toward_sun: Cut) -> Rgb {
  seep = saturate(1 + cut.in_mothers_tunnel / stain_reach)
  lip = smoothstep(-1.3, 0, cut.inside) * saturate(toward_sun.inside - cut.inside)
  wood.mix(stain, seep * seep * (0.75 - fiber * 0.6)).mix(splinter, lip * 0.7)
}

// A larva packs its tunnel with droppings, called frass. Mothers and pupae keep theirs clean.
fn groove(point: Vec2, cut: Cut, toward_sun: Cut) -> Rgb {
  crumbs = noise(point.rotate(vec2(0.8, 0.6)) * 1.3)
  frass = dark_frass.mix(pale_frass, crumbs * smoothstep(0.5, 3.5, cut.depth))
  lining = frass
    .mix(chamber_floor, smoothstep(-0.5, 1.5, cut.in_chamber))
    .mix(swept_floor, smoothstep(-1, 0, cut.in_mothers_tunnel))
  lining * (0.3 + 0.85 * smoothstep(-0.4, 1.6, toward_sun.inside))
}
