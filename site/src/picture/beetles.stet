// Mothers in their tunnels, pupae in their chambers, and young adults on the wing.
import shading {
  Quad, Rgb, Rgba, Vec2, black, direction, random, saturate, smoothstep, srgb, vec2, white,
}
import ../rules/larva { Larva, flying_ticks, pupating_ticks }
import ../rules/mother { Mother, tunnel_radius }
import ../rules/wild { Arrival, approach_ticks }
import ../rules/world { World }
import ./lens { Lens }
import ./paint { coverage, distance_to_line, sunward }

const ivory = srgb(0xfff3d6)
const chestnut = srgb(0xab4418)
const mahogany = srgb(0x62220f)
const pitch = srgb(0x25110a)
const gauze = srgb(0xdcecf5)

// `size` is half a beetle's width. It's a white pupa while `ripeness` is 0, and an adult at 1.
// `gait` is the angle that its legs and wings have reached in their cycle.
pub data Beetle {
  center: Vec2,
  facing: Vec2,
  size: F32,
  ripeness: F32 = 1,
  gait: F32 = 0,
  altitude: F32 = 0,
  opacity: F32 = 1,
  is_shadow: Bool = false,
}

pub fn all_in(world: World) -> List<Beetle> {
  var beetles = world.mothers.map(boring), fliers = List<Beetle>()
  for larva in world.larvae {
    if larva.stage is :pupa { beetles.push(pupating(larva)) }
    if larva.stage is :flown and larva.rest > 0 { fliers.push(leaving(larva)) }
  }

  if world.arrival is some(arrival) { fliers.push(landing(arrival)) }
  beetles + fliers.map(shadow_of) + fliers
}

fn boring(mother: Mother) -> Beetle {
  behind = mother.trail.get(mother.trail.size - 8) else (mother.at - direction(mother.heading))
  facing = (mother.at - behind).normalize() else direction(mother.heading)
  Beetle {
    center: mother.at - facing * 4,
    facing,
    size: tunnel_radius,
    gait: F32(mother.trail.size) * 0.7,
  }
}

fn pupating(larva: Larva) -> Beetle {
  Beetle {
    center: larva.head.center(),
    facing: direction(larva.heading),
    size: larva.head.radius() * 0.45,
    ripeness: smoothstep(0.7, 0.05, F32(larva.rest) / pupating_ticks),
  }
}

fn leaving(larva: Larva) -> Beetle {
  curve = (random(larva.gallery) - 0.5) * 3
  in_flight(pupating(larva), 1 - F32(larva.rest) / flying_ticks, curve)
}

// A landing is a flight that's played backward.
fn landing(arrival: Arrival) -> Beetle {
  landed = Beetle { center: arrival.at, facing: direction(arrival.at.x), size: tunnel_radius }
  beetle = in_flight(landed, F32(arrival.ticks_left) / approach_ticks, 1)
  Beetle { ..beetle, facing: beetle.facing * -1 }
}

// As `progress` goes from 0 to 1, a beetle gathers speed along a curve and looms larger.
fn in_flight(grounded: Beetle, progress: F32, curve: F32) -> Beetle {
  bearing = grounded.facing.rotate(direction(curve * progress))
  Beetle {
    center: grounded.center + bearing * (progress * progress * 380),
    facing: grounded.facing.rotate(direction(curve * progress * 1.5)),
    size: grounded.size * (1 + progress * 2.4),
    gait: progress * 380,
    altitude: progress * 45,
    opacity: smoothstep(1, 0.8, progress),
  }
}

fn shadow_of(beetle: Beetle) -> Beetle {
  Beetle { ..beetle, center: beetle.center - sunward * beetle.altitude, is_shadow: true }
}

pub fn Beetle.quad(self, lens: Lens) -> Quad {
  Quad.square(lens.to_window(@center), @size * 4 * lens.scale)
}

pub fn Beetle.color_at(self, point: Vec2, blur: F32) -> Rgba {
  // Here x runs toward the head, y runs out to either side, and the body is 1 in half width.
  offset = (point - @center) / @size
  spot = vec2(offset.dot(@facing), offset.cross(@facing).abs())
  softness = if @is_shadow { 0.8 } else { blur / @size }

  body = coverage(in_body(spot), softness)
  legs = coverage(in_legs(spot, @gait), softness) * @ripeness
  wings = coverage(@in_wings(spot), softness) * smoothstep(0, 3, @altitude) * 0.6
  alpha = max(body, max(legs, wings)) * @opacity
  if @is_shadow { return black.with_alpha(alpha * 0.35) }
  gauze
    .mix(mahogany, legs / max(legs + wings, 0.001))
    .mix(@shell(spot, offset), saturate(body * 2))
    .with_alpha(alpha)
}

fn Beetle.shell(self, spot: Vec2, offset: Vec2) -> Rgb {
  is_behind = smoothstep(0.05, -0.05, in_forebody(spot))
  furrows = 1 - is_behind * smoothstep(0.3, 1, (spot.y * 19).cos()) * 0.4
  color = mahogany.mix(pitch, smoothstep(1.6, 1.8, spot.x)).mix(chestnut, is_behind)
  dome = saturate(in_body(spot) * 1.6 + 0.4)
  gleam = smoothstep(0.3, 0, (offset - sunward * 0.4).cross(@facing).abs()) * dome * dome
  ivory.mix(color, @ripeness.sqrt()) * (furrows * dome) + white * (gleam * 0.16)
}

pub fn in_silhouette(spot: Vec2) -> F32 { max(in_body(spot), in_legs(spot, 0)) }

fn in_body(spot: Vec2) -> F32 { max(in_wing_cases(spot), in_forebody(spot)) }

fn in_oval(spot: Vec2, center: Vec2, radii: Vec2) -> F32 {
  (1 - ((spot - center) / radii).length()) * min(radii.x, radii.y)
}

fn in_wing_cases(spot: Vec2) -> F32 { 0.95 - distance_to_line(spot, vec2(-1.15, 0), vec2(-0.2, 0)) }

fn in_forebody(spot: Vec2) -> F32 {
  max(
    in_oval(spot, vec2(0.98, 0), vec2(0.76, 0.85)),
    in_oval(spot, vec2(1.72, 0), vec2(0.42, 0.48)),
  )
}

fn Beetle.in_wings(self, spot: Vec2) -> F32 {
  along_wing = (spot - vec2(0.2, 0.3)).rotate(direction(@gait.sin() * 0.3 - 2))
  in_oval(along_wing, vec2(1.8, 0), vec2(1.7, 0.6))
}

// Three legs and a feeler on each side.
fn in_legs(spot: Vec2, gait: F32) -> F32 {
  var nearest = distance_to_line(spot, vec2(1.9, 0.2), vec2(2.4, 0.75))
  for leg in 0..3 {
    hip = F32(leg) * 0.7 - 0.5
    foot = vec2(hip * 1.8 + (gait + F32(leg) * 3).sin() * 0.3, 1.5)
    nearest = min(nearest, distance_to_line(spot, vec2(hip, 0.6), foot))
  }

  0.1 - nearest
}
