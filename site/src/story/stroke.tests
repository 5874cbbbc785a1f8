// A simplified stroke against the same one with every report kept, which is how strokes used to be.
import math { pi, tau }
import random
import shading { direction, vec2 }
import ../exhibit { Exhibit }
import ../rules/species { Species }
import ../rules/world { World, plain_world }

// What's kept of a whole stroke, whose first point is where it begins.
pub fn simplified(points: [Vec2]) -> List<Vec2> {
  var stroke = Stroke(points[0]), kept: List<Vec2> = [points[0]]
  for hand in points[1..] {
    if stroke.follow(hand) is some(point) { kept.push(point) }
  }

  if stroke.catch_up() is some(point) { kept.push(point) }
  kept
}

// The middle of the tunnel that a mother bores along these points, while they're still held.
fn tunnel(points: [Vec2]) -> List<Vec2> {
  var world = plain_world()
  expect world.start_tunnel(:elm, points[0])
  for point in points[1..] { world.extend_tunnel(point) }
  while not world.mothers[0].has_stopped() { world.step() }
  world.mothers[0].trail + [world.mothers[0].at]
}

// Where she comes to a halt after each point, if not even her own eggs are in her way.
fn halts(points: [Vec2]) -> List<Vec2> {
  var found: List<Vec2> = [points[0]]
  for point in points[1..] { found.push(halt_for(found[found.size - 1], point)) }
  found
}

fn lies_near(one: [Vec2], other: [Vec2]) -> Bool {
  one.all(point => other.any(near => (point - near).length() <= 3))
}

type Level = Int where 0 <= it <= 8

// How somebody draws. Their pointer lands on whole pixels, of half a bit a level, unless that's 0.
pub data Hand { seed: u32, speed: Level, curl: Level, tremble: Level, pixel: Level }

// The pointer's reports along a stroke that's at most this long, and never turns further than
// `widest` from its first heading. It trembles where it rests, and that adds no length.
pub fn reports(hand: Hand, start: Vec2, length: F32, widest: F32) -> List<Vec2> {
  var dice = random.new(Int(hand.seed)), at = start, turned: F32 = 0, left = length
  var points: List<Vec2> = [start], last = start
  (heading, stride) = (F32(dice.float()) * tau, F32(1 << hand.speed) / 16)
  loop {
    turned = (turned + sway(edit dice) * F32(hand.curl) / 8 * stride.sqrt()).clamp(-widest, widest)
    at += direction(heading + turned) * stride
    pixel = F32(hand.pixel) / 2
    point = if hand.pixel == 0 { at } else { (at / pixel).map(x => x.round()) * pixel }
    left -= (point - last).length()
    if left < 0 { return points }
    points.push(point)
    last = point
    for _ in 0..dice.below(3) {
      points.push(point + vec2(sway(edit dice), sway(edit dice)) * F32(hand.tremble) * 3 / 8)
    }
  }
}

fn sway(edit dice: random.Rng) -> F32 { F32(dice.float()) * 2 - 1 }

test "on open bark, her tunnel is within three bits of the one that every report would give" (
  hand: Hand,
) {
  set_time_limit(120s)

  // A stroke that turned further could lead her into her own eggs.
  points = reports(hand, vec2(680.3, 400.7), 200, 0.6)
  (was, now) = (tunnel(points), tunnel(simplified(points)))
  expect lies_near(was, now) and lies_near(now, was)
  expect (was[was.size - 1] - now[now.size - 1]).length() < 1
}

test "however a hand loops and doubles back, she's never led three bits from where it leads" (
  hand: Hand,
) {
  points = reports(hand, vec2(680.3, 400.7), 500, 100)
  var stroke = Stroke(points[0]), at = points[0]
  for k, ideal in halts(points) {
    if stroke.follow(points[k]) is some(point) { at = halt_for(at, point) }
    expect (at - ideal).length() < 3
  }
}

test "a mother halts just where she's expected to" (hand: Hand) {
  set_time_limit(120s)
  points = reports(hand, vec2(680.3, 400.7), 15, 100)
  expect tunnel(points).last() == halts(points).last()
}

test "she's led round a corner, and back down her own tunnel, as she was" {
  (turn, stride) = (F32(each(pi / 3, pi / 2, pi)), each(F32(0.25), F32(1), F32(8), F32(64)))
  (start, ahead) = (vec2(600.3, 400.7), each(F32(0), F32(0.7), F32(-2)))
  count = (64 / stride).to_int_clamped(1, 256)
  out = List.filled_by(count + 1, k => start + direction(ahead) * F32(k) * stride)
  points =
    out + List.filled_by(count + 1, k => out[count] + direction(ahead + turn) * F32(k) * stride)
  (was, now) = (tunnel(points), tunnel(simplified(points)))
  expect lies_near(was, now) and lies_near(now, was)
  expect (was[was.size - 1] - now[now.size - 1]).length() < 1
}

test "a straight stroke is as many steps long as it was, so a short one has the same eggs" {
  set_time_limit(120s)
  (start, ahead) = (vec2(600.3, 400.7), direction(each(F32(0), F32(0.7), F32(-2))))
  for length in 3..25 {
    points = List.filled_by(length * 4 + 2, k => start + ahead * F32(k) / 4)
    expect tunnel(simplified(points)).size == tunnel(points).size
  }
}

test "a hand that rests and trembles by up to three bits each way soon adds nothing at all" (
  seed: u32,
) {
  var dice = random.new(Int(seed)), stroke = Stroke(vec2(100, 100)), kept = 0
  _ = stroke.follow(vec2(150, 100))
  for _ in 0..2000 {
    tremble = vec2(sway(edit dice), sway(edit dice)).map(x => (x * 2).clamp(-1, 1)) * 3
    if stroke.follow(vec2(150, 100) + tremble) is not none { kept += 1 }
  }

  expect kept <= 2
}

test "a tap that shakes by less than five bits is exactly the tap that it was" {
  (species, at) = (each(Species.all), vec2(1100.3, 450.7))
  var exhibit = Exhibit(1), was = World(1)
  exhibit.carry_out(:welcome_wild(false))
  exhibit.carry_out(:start_tunnel(species, at))
  expect was.start_tunnel(species, at)
  for turn in 0..12 {
    shaken = at + direction(F32(turn) * 2) * 4.99
    exhibit.carry_out(:extend_tunnel(shaken))
    was.extend_tunnel(shaken)
    exhibit.step()
    was.step()
  }

  exhibit.carry_out(:finish_tunnel)
  was.finish_tunnel()
  expect exhibit.world() == was and was.mothers[0].follows_habit
}
