// The small round things: eggs, the segments of larvae, exit holes and the dots of a drawn route.
import shading { Quad, Rgb, Rgba, Vec2, direction, fract, rgb, saturate, srgb }
import ../rules/disc { Disc }
import ../rules/larva { Larva, chewing_ticks }
import ../rules/mother { Mother }
import ../rules/world { World }
import ./lens { Lens }
import ./paint { coverage, sunward }

const pearl = srgb(0xffffff)
const cream = srgb(0xfff6e0)
const amber = srgb(0xe08a1e)
const husk = srgb(0x8f9aa0)
const hole = srgb(0x0a0503)
const chalk = srgb(0xffffff)

const segments = 6
const dot_spacing: F32 = 7

// Beads with no `roundness` aren't shaded, so a row of them reads as one line.
pub data Bead { center: Vec2, radius: F32, color: Rgb, roundness: F32 = 1 }

pub fn all_in(world: World) -> List<Bead> {
  var beads = List<Bead>()
  for larva in world.larvae {
    (center, radius) = (larva.head.center(), larva.head.radius())
    match larva.stage {
      :egg => beads.push(Bead { center, radius: radius * 1.3, color: pearl })
      :feeding => add_grub(edit beads, larva, world.sheet.galleries[larva.gallery].bites)
      :crowded_out => beads.push(Bead { center, radius: radius * 0.7, color: husk })
      :pupa => {}
      :flown => beads.push(Bead { center, radius: radius * 0.42, color: hole })
    }
  }

  for mother in world.mothers { add_route(edit beads, mother) }
  beads
}

// A grub lies along its latest bites, and a ripple runs down it as it chews.
fn add_grub(edit beads: List<Bead>, larva: Larva, bites: [Disc]) {
  radius = larva.head.radius()
  front = F32(bites.size - 1) - F32(larva.rest) / (chewing_ticks + 1)
  for segment in reverse 1..segments + 1 {
    plumpness =
      0.9 - (F32(segment) - 2.5).powi(2) * 0.02 + (front * 1.6 - F32(segment)).sin() * 0.05
    center = along(bites, front - F32(segment) * radius * 0.42)
    beads.push(Bead { center, radius: radius * plumpness, color: cream })
  }

  snout = along(bites, front) + direction(larva.heading) * (radius * 0.3)
  beads.push(Bead { center: snout, radius: radius * 0.55, color: amber })
}

// The point that's this many bites along a tunnel.
fn along(bites: [Disc], distance: F32) -> Vec2 {
  last = bites.size - 1
  index = distance.floor().to_int_clamped(0, last)
  bites[index].center().mix(bites[min(index + 1, last)].center(), fract(max(distance, 0)))
}

// The dots are measured from the far end, so that they keep still as the mother advances.
fn add_route(edit beads: List<Bead>, mother: Mother) {
  if mother.is_blocked or mother.follows_habit { return }
  var dot = mother.route.last() else return
  for point in mother.route.reversed() + [mother.at] {
    while (point - dot).length() >= dot_spacing {
      beads.push(Bead { center: dot, radius: 1.5, color: chalk })
      dot += (point - dot).normalize_or_zero() * dot_spacing
    }
  }
}

pub fn Bead.quad(self, lens: Lens) -> Quad {
  Quad.square(lens.to_window(@center), @radius * lens.scale + 1)
}

pub fn Bead.color_at(self, point: Vec2, blur: F32) -> Rgba {
  offset = point - @center
  shade = saturate((offset / @radius - sunward * 0.25).length_squared() * 0.75)
  lit = @color.mix(@color * rgb(0.6, 0.45, 0.3), shade * shade * @roundness)
  lit.with_alpha(coverage(@radius - offset.length(), blur))
}
