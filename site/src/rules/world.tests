import shading { direction, vec2 }

// A rectangle of bark with no knots.
pub fn plain_world() -> World {
  World { seed: 0, outline: Outline(0), sheet: Sheet((_, _) => true) }
}

fn World.draw_tunnel(edit self, species: Species, points: [Vec2]) {
  expect @start_tunnel(species, points[0])
  for point in points[1..] { @extend_tunnel(point) }
  @finish_tunnel()
}

fn World.run(edit self, seconds: Int) {
  for _ in 0..seconds * 60 { @step() }
}

test "eggs are spaced evenly along both sides of a drawn tunnel" {
  var world = plain_world()
  world.draw_tunnel(:elm, [vec2(600, 400), vec2(676.5, 400)])
  world.run(3)

  eggs = world.larvae.map(larva => world.sheet.galleries[larva.gallery].bites[0].center())
  expect eggs.filter(egg => 390 < egg.y < 394).map(egg => egg.x)
    == List.filled_by(10, k => F32(606 + 6 * k))
  expect eggs.filter(egg => 406 < egg.y < 410).map(egg => egg.x)
    == List.filled_by(10, k => F32(603 + 6 * k))
}

test "each species spaces its eggs on both sides of a slanting tunnel, facing outward" {
  (species, spacing) = each((Species.elm, F32(6)), (Species.ash, F32(6)), (Species.spruce, F32(9)))
  (start, ahead) = (vec2(600, 400), direction(each(F32(0.6), F32(2.0), F32(-2.7))))
  var world = plain_world()
  world.draw_tunnel(species, [start, start + ahead * 80])
  world.run(3)

  for outward in [ahead.perpendicular(), ahead.perpendicular() * -1] {
    eggs = world.larvae
      .filter(larva => larva.stage is :egg and direction(larva.heading).dot(outward) > 0.99)
      .map(egg => egg.head.center() - start)
    expect eggs.size >= 5 and eggs.all(egg => 8 < egg.dot(outward) < 8.5)
    for k in 1..eggs.size {
      expect ((eggs[k] - eggs[k - 1]).length() - spacing).abs() < 0.1
    }
  }
}

test "a mother stops short of another's tunnel" {
  var world = plain_world()
  world.draw_tunnel(:elm, [vec2(600, 370), vec2(600, 430)])
  world.draw_tunnel(:elm, [vec2(540, 400), vec2(700, 400)])
  world.run(8)
  expect world.mothers.all(mother => mother.has_stopped())
  expect world.sheet.at(575, 400) == :eaten(1) and world.sheet.at(600, 400) == :eaten(0)
  expect world.sheet.galleries[1].bites.all(bite => bite.center().x < 600)
}

test "a mother can be led round a sharp corner" {
  var world = plain_world()
  world.draw_tunnel(:elm, [vec2(600, 400), vec2(650, 400), vec2(650, 470)])
  world.run(5)
  expect world.sheet.at(649, 460) == :eaten(0)
}

test "a mother bores right to the corner of a quick stroke that turns back" {
  var world = plain_world()
  world.draw_tunnel(:elm, [vec2(600, 400), vec2(700, 400), vec2(650, 460)])
  world.run(5)
  for x in 600..699 { expect world.sheet.at(x, 400) == :eaten(0) }
}

// After the corner her own eggs may be in her way, so this only follows her that far.
test "a mother keeps to a stroke as far as its corner, however quick the hand" (
  corner: (i8, i8),
  end: (i8, i8),
  moves: u8,
) {
  start = vec2(600, 400)
  (out, back) = (vec2(F32(corner.0), F32(corner.1)), vec2(F32(end.0), F32(end.1)))
  count = Int(moves % 16) + 1
  leg = List.filled_by(count + 1, k => start + out * F32(k) / F32(count))
  var world = plain_world()
  world.draw_tunnel(:elm, leg + [start + back])
  world.run(7)

  been = world.mothers[0].trail + [world.mothers[0].at]
  for point in leg { expect been.any(at => (at - point).length() < 5) }
}

// The fewest and the most arms that each species' own shape has.
table arm_counts(species: Species) -> (Int, Int) {
  :elm    => (1, 1)
  :ash    => (2, 2)
  :spruce => (3, 5)
}

test "after a tap, even a shaky one, each species bores its own shape" {
  species = each(Species.elm, Species.ash, Species.spruce)
  (fewest, most) = arm_counts(species)
  var world = plain_world()
  world.draw_tunnel(species, [vec2(680, 400), vec2(681, 401)])
  expect fewest <= world.mothers.size <= most
}

test "whichever way a finger slips, her own eggs don't bar a mother who goes on by herself" {
  set_time_limit(120s)
  (species, blank) = (each(Species.elm, Species.ash, Species.spruce), plain_world())
  for length in [7, 13, 17] {
    for turn in 0..12 {
      (start, slip) = (vec2(500, 450), direction(F32(turn) * 0.53) * F32(length))
      var world = copy blank
      world.draw_tunnel(species, [start, start + slip])
      world.run(9)
      expect world.larvae.size >= 30 and not world.mothers.any(mother => mother.is_blocked)
    }
  }
}

type Slip = Int where -30 <= it <= 30

// A stroke that's never let go shows what the stroke alone gives. It begins near the top of the
// bark, so that some mothers are blocked.
test "a mother goes on by herself, once, just if her stroke ends with no egg and she isn't blocked" (
  species: Species,
  depth: Slip,
  slips: [(Slip, Slip); 2],
  seconds_held: u8,
) {
  set_time_limit(120s)
  start = vec2(600, 41 + F32(depth))
  var held = plain_world()
  expect held.start_tunnel(species, start)
  for (x, y) in slips { held.extend_tunnel(start + vec2(F32(x), F32(y))) }
  held.run(Int(seconds_held % 3))

  var world = copy held
  world.finish_tunnel()
  world.run(20)
  held.run(20)
  expect held.mothers.size == 1 and not held.mothers[0].follows_habit

  if held.mothers[0].is_blocked or not held.larvae.is_empty() {
    expect world.mothers == held.mothers and world.sheet.galleries == held.sheet.galleries
  } else {
    (fewest, most) = arm_counts(species)
    expect fewest <= world.mothers.size <= most
    expect world.larvae.size >= 10 or held.mothers[0].at.y < 30  // The edge may cut her short.
    expect world.mothers.all(arm => arm.follows_habit and arm.has_stopped())
    expect_visible_walls(world)
  }
}

// Each larva has a chamber just if it ate its fill, and that takes in the end of its tunnel.
fn expect_fair_endings(world: World) {
  for larva in world.larvae {
    gallery = world.sheet.galleries[larva.gallery]
    expect larva.stage
      == if gallery.eaten >= larva.species.full_meal { :flown } else { :crowded_out }
    expect (gallery.chamber is not none) == (larva.stage == :flown)
    if gallery.chamber is some(chamber) { expect_to_enclose(chamber, gallery.bites[larva.age]) }
  }
}

// A disc's center is rounded to a sixteenth of a bit, and so is its radius.
fn expect_to_enclose(outer: Disc, inner: Disc) {
  expect (outer.center() - inner.center()).length() + inner.radius() < outer.radius() + 0.08
}

test "in a whole nursery, the well fed get chambers and the crowded end early" {
  var world = plain_world()
  world.draw_tunnel(each(Species.elm, Species.ash, Species.spruce), [vec2(680, 400)])
  world.run(60)

  expect_fair_endings(world)
  expect world.larvae.count(larva => larva.stage == :flown) >= 20
  expect world.larvae.count(larva => larva.stage == :crowded_out) >= 3
}

test "galleries go round a knot, and a knot can't be put on a gallery" {
  var world = plain_world()
  knot = Disc(vec2(650, 340), 20)
  expect world.add_knot(knot)
  world.draw_tunnel(:elm, [vec2(600, 400), vec2(700, 400)])
  world.run(40)

  bites = world.sheet.galleries.flat_map(gallery => gallery.bites)
  expect bites.all(bite => (bite.center() - knot.center()).length() > 19 + bite.radius())
  expect bites.any(bite => bite.center().y < 300 and (bite.center().x - 650).abs() < 40)
  expect not world.add_knot(Disc(vec2(650, 400), 20))
  expect world.knots == [knot]
}

test "the bark ends where the outline does, and has four knots" {
  world = World(each(1, 2, 77))
  expect world.knots.size == 4
  for y in 0..sheet.height by 7 {
    for x in 0..sheet.width by 7 {
      is_inside = world.outline.inset(vec2(F32(x), F32(y)) + 0.5) > 0
      is_knot = world.knots.any(knot => knot.covers(x, y))
      expect (world.sheet.at(x, y) == :bark) == (is_inside and not is_knot)
    }
  }
}

// Mothers land in quick succession until there's no room, which makes for the worst crowding.
fn overrun_world(seed: Int) -> World {
  var world = World(seed)
  while world.invite(Species.all[world.ticks / 180 % 3]) { world.run(3) }
  world.run(70)
  world
}

test "on an overrun sheet, every larva ends, and has a chamber just if it ate its fill" {
  set_time_limit(120s)
  world = overrun_world(each(1..7))
  expect world.is_still() and world.larvae.size > 500
  expect_visible_walls(world)
  expect_fair_endings(world)
}

// The picture is drawn from discs, so this looks for a wall between those, and not in the grid. Two
// galleries' bits are at least 3 apart, and a rim reaches at most 1.12 past the middle of its last.
fn expect_visible_walls(world: World) {
  var discs = List<(Int, Disc)>()
  for id, gallery in world.sheet.galleries {
    for bite in gallery.bites { discs.push((id, bite)) }
    if gallery.chamber is some(chamber) { discs.push((id, chamber)) }
  }

  discs.sort_by(((_, disc)) => disc.left())
  for at, (id, disc) in discs {
    for (other_id, other) in discs[at + 1..] {
      if other.left() > disc.right() + 1 { break }
      gap = (disc.center() - other.center()).length() - disc.radius() - other.radius()
      if other_id != id { expect gap > 0.75 }
    }
  }
}

data Scribble { species: Species, points: [(u8, u8); 5], knot: (u8, u8) }

// These land in one corner, so that they run into each other and off the edge.
fn near_corner(point: (u8, u8)) -> Vec2 { vec2(F32(point.0), F32(point.1)) + 40 }

test "whatever is scribbled, walls show and every beetle comes to a fair end" (
  scribbles: [Scribble; 3],
) {
  set_time_limit(120s)
  var world = World(1)
  for scribble in scribbles {
    _ = world.start_tunnel(scribble.species, near_corner(scribble.points[0]))
    for point in scribble.points { world.extend_tunnel(near_corner(point)) }
    world.run(4)
    _ = world.add_knot(Disc(near_corner(scribble.knot), 10))
  }

  world.finish_tunnel()
  world.run(200)
  expect world.is_still()
  expect_fair_endings(world)
  expect_visible_walls(world)
}
