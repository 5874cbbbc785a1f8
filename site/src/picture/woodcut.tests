import shading { random }

// This is in linear light, and is about where the page's tests start to call a color pale.
fn is_bare(color: Rgb) -> Bool { color.g > 0.45 }

// No two galleries' discs are closer than this (rules/world.tests).
const thinnest_wall: F32 = 0.75

// The widths of a pixel, from a sharp screen at full zoom, through a print's, to a coarse phone's.
const blurs: List<F32> = [0.04, 0.25, 0.5, 0.7, 1, 1.6, 3]

// Any patch of plain bark, a knot or the crust, for a point that's this far inside a gallery.
fn any_color(draw: Int, inside: F32, blur: F32) -> Rgb {
  chance = List.filled_by(5, k => random(draw * 5 + k))
  point = vec2(chance[0], chance[1]) * 700
  grain = Grain {
    along: point,
    in_knot: chance[2] * 8 - 5,
    inset: chance[3] * 6 - 3,
    tone: chance[4],
  }

  color_of(grain, Cut { inside, depth: 0, in_chamber: -4, in_mothers_tunnel: -4 }, point, blur)
}

test "whatever is beside a gallery, and however large the pixels, one of them has ink on it" {
  blur = blurs[each(0..blurs.size)]
  for draw in 0..5000 {
    // Some pixel's middle is within half a pixel of the middle of the thinnest wall.
    inside = (random(-1 - draw) - 0.5) * blur - thinnest_wall / 2
    expect not is_bare(any_color(draw, inside, blur))
  }
}

test "a gallery keeps its shape, to within about a third of a bit and half a pixel" {
  blur = blurs[each(0..blurs.size)]
  for draw in 0..5000 { expect is_bare(any_color(draw, 0.33 + blur * 0.6, blur)) }
}

test "away from the galleries, the crust has its layers of ink and paper" {
  crust = List.filled_by(1000, k => {
    point = vec2(F32(k), 30)
    grain = Grain { along: point, in_knot: -100, inset: random(k) * -5, tone: 0.5 }
    color_of(grain, Cut { inside: -4, depth: 0, in_chamber: -4, in_mothers_tunnel: -4 }, point, 0.5)
  })

  expect 250 < crust.count(is_bare) < 600
}
