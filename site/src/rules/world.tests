import shading { vec2 }

fn World.draw_tunnel(edit self, species: Species, points: [Vec2]) {
  expect @start_tunnel(species, points[0])
  for point in points[1..] { @extend_tunnel(point) }
  @finish_tunnel()
}

fn World.run(edit self, seconds: Int) {
  for _ in 0..seconds * 60 { @step() }
}

test "eggs are spaced evenly along both sides of a drawn tunnel" {
  var world = World()
  world.draw_tunnel(:elm, [vec2(600, 400), vec2(676.5, 400)])
  world.run(3)

  eggs = world.larvae.map(larva => world.sheet.galleries[larva.gallery].bites[0].center())
  expect eggs.filter(egg => 390 < egg.y < 394).map(egg => egg.x)
    == List.filled_by(10, k => F32(606 + 6 * k))
  expect eggs.filter(egg => 406 < egg.y < 410).map(egg => egg.x)
    == List.filled_by(10, k => F32(603 + 6 * k))
}

test "a mother stops short of another's tunnel" {
  var world = World()
  world.draw_tunnel(:elm, [vec2(600, 370), vec2(600, 430)])
  world.draw_tunnel(:elm, [vec2(540, 400), vec2(700, 400)])
  world.run(8)
  expect world.mothers.is_empty()
  expect world.sheet.at(575, 400) == :eaten(1) and world.sheet.at(600, 400) == :eaten(0)
  expect world.sheet.galleries[1].bites.all(bite => bite.center().x < 600)
}

test "a mother can be led round a sharp corner" {
  var world = World()
  world.draw_tunnel(:elm, [vec2(600, 400), vec2(650, 400), vec2(650, 470)])
  world.run(5)
  expect world.sheet.at(649, 460) == :eaten(0)
}

test "with no route drawn, each species bores its own shape" {
  (species, fewest, most) = each((Species.elm, 1, 1), (Species.ash, 2, 2), (Species.spruce, 3, 5))
  var world = World()
  world.draw_tunnel(species, [vec2(680, 400)])
  expect fewest <= world.mothers.size <= most
}

test "in a whole nursery, the well fed get chambers and the crowded end early" {
  var world = World()
  world.draw_tunnel(each(Species.elm, Species.ash, Species.spruce), [vec2(680, 400)])
  world.run(60)

  for larva in world.larvae {
    gallery = world.sheet.galleries[larva.gallery]
    expect larva.stage
      == if gallery.eaten >= larva.species.full_meal { :flown } else { :crowded_out }
    expect (gallery.chamber is not none) == (larva.stage == :flown)
  }

  expect world.larvae.count(larva => larva.stage == :flown) >= 20
  expect world.larvae.count(larva => larva.stage == :crowded_out) >= 3
}
