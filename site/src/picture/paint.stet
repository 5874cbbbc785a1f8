// What all the shaders share. `blur` is always the width of one pixel, in bits.
import shading { Rgb, Vec2, noise, rgb, saturate, smoothstep, vec2 }

// The sun is toward the top left.
pub const sunward = vec2(-0.6, -0.8)

// How much of a pixel a shape covers, if the pixel's middle is this far inside it.
pub fn coverage(inside: F32, blur: F32) -> F32 { saturate(inside / blur + 0.5) }

// Noise from 0 to 1, with finer detail on top.
pub fn rough_noise(point: Vec2) -> F32 {
  turned = point.rotate(vec2(0.8, 0.6))
  noise(point) * 0.55 + noise(turned * 2.3 + 17) * 0.3 + noise(point * 5.1 + 41) * 0.15
}

pub fn distance_to_line(point: Vec2, from: Vec2, to: Vec2) -> F32 {
  span = to - from
  (
    point - from - span * saturate((point - from).dot(span) / max(span.length_squared(), 1e-6))
  ).length()
}

// Sunlight that falls through leaves, in patches that sway.
pub fn daylight(point: Vec2, seconds: F32) -> Rgb {
  sway = vec2((seconds * 0.4).sin(), (seconds * 0.27).cos())
  gap = noise(point * 0.0035 + sway * 0.1) * 0.65
    + noise(point.rotate(sunward) * 0.012 - sway * 0.3) * 0.35
  rgb(0.82, 0.75, 0.72).mix(rgb(1.1, 1.07, 0.98), smoothstep(0.3, 0.62, gap))
}
