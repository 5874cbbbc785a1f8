// The sheet as a print: its surface takes the ink, and its galleries leave the paper bare.
import graphics { Texture }
import shading { Rgb, Vec2, noise, saturate, smoothstep, srgb, vec2, white }
import ../rules/outline { sheet_size }
import ./beetles { in_silhouette }
import ./carving { Cut, cut_at }
import ./grain { Grain, grain_at }
import ./paint { coverage, rough_noise }

const paper = srgb(0xf6eeda)
const black_ink = srgb(0x171a26)
const red_ink = srgb(0xd8432a)

const seal_center = sheet_size - vec2(26, 22)
pub const roller_radius: F32 = 34

pub fn color_at(wood: Texture, carving: Texture, point: Vec2, blur: F32) -> Rgb {
  color_of(grain_at(wood, point), cut_at(carving, point), point, blur)
}

fn color_of(grain: Grain, cut: Cut, point: Vec2, blur: F32) -> Rgb {
  // The paper's tooth roughens every edge, and shows through wherever the ink is thin.
  tooth = rough_noise(point * 0.45)
  roughness = (tooth - 0.5) * 0.6
  raised = coverage(min(grain.in_crust() + roughness, in_wall(cut, roughness, blur)), blur)
  thin = smoothstep(0.74, 1.05, tooth * 0.75 + grain.tone * 0.45)
  red = coverage(max(cut.in_chamber - 1.4, in_seal(point)) + tooth - 0.5, blur)

  // The ink is solid all round a gallery, so that no pale line can lead from it to another.
  missed = max(bare_lines(grain, point, blur), thin * 0.3) * smoothstep(2, 3, -cut.inside)
  (paper * (0.95 + tooth * 0.08))
    .mix(black_ink, raised * (1 - missed))
    .mix(red_ink, red * (1 - thin * 0.5))
}

// How many bits a point is inside the ink between the galleries. The tooth never wears a wall
// thinner, and pixels that are coarser than a print's could miss one, so there it's a pixel wider.
fn in_wall(cut: Cut, roughness: F32, blur: F32) -> F32 {
  max(roughness, 0) + saturate(blur * 2 - 1) * blur / 2 - cut.inside
}

// The grain, a knot's rings and the cracks in the crust lie a little low, and miss some ink.
fn bare_lines(grain: Grain, point: Vec2, blur: F32) -> F32 {
  if grain.inset < 0 {
    return max(smoothstep(0.7, 0.85, grain.cork_layer()), coverage(grain.inset + 1.2, blur))
  }

  if grain.in_knot > 0 { return smoothstep(0.5, 0.7, grain.ring(point)) * 0.7 }
  smoothstep(0.6, 0.85, grain.fiber(blur)) * (0.035 + smoothstep(-45, 0, grain.in_knot) * 0.3)
}

// The printer's seal is a square with a beetle cut out of it.
fn in_seal(point: Vec2) -> F32 {
  offset = point - seal_center
  beetle = in_silhouette(vec2(-offset.y, offset.x.abs()) / 6) * 6
  min(18 - offset.max_abs_component(), -beetle)
}

// How far along the sheet the roller is, as `progress` goes from 0 to 1. At either end it's so far
// off that no window could show it.
pub fn roller_position(progress: F32) -> F32 {
  if progress <= 0 { return -1e6 }
  if progress >= 1 { return 1e6 }
  offset = progress * 2 - 1
  sheet_size.x / 2 + offset * 800 + offset.powi(7) * 700
}

// Draws the roller and its shadow over a color, for a point that's `ahead` bits in front of it.
pub fn under_roller(color: Rgb, point: Vec2, ahead: F32, blur: F32) -> Rgb {
  across = ahead / roller_radius
  if across.abs() > 3 { return color }
  wet = noise(vec2((point.x - ahead * 2) * 0.1, point.y * 0.3))
  gleam = smoothstep(0.4, 0, (across + 0.35).abs()) * (0.08 + wet * 0.14)
  rubber = black_ink * saturate(1.2 - across * across) + white * gleam
  shaded = color * (1 - smoothstep(2.2, 0.4, (across - 0.6).abs()) * 0.75)
  shaded.mix(rubber, coverage(roller_radius - ahead.abs(), blur))
}
