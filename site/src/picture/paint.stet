// What all the shaders share. `blur` is always the width of one pixel, in bits.
import shading { Vec2, noise, saturate, vec2 }

// The sun is toward the top left.
pub const sunward = vec2(-0.6, -0.8)

// How much of a pixel a shape covers, if the pixel's middle is this far inside it.
pub fn coverage(inside: F32, blur: F32) -> F32 { saturate(inside / blur + 0.5) }

// Noise from 0 to 1, with finer detail on top.
pub fn rough_noise(point: Vec2) -> F32 {
  turned = point.rotate(vec2(0.8, 0.6))
  noise(point) * 0.55 + noise(turned * 2.3 + 17) * 0.3 + noise(point * 5.1 + 41) * 0.15
}
