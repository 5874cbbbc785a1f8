test "a gallery is found from nearby, and tells its own story" {
  var world = World(1)
  for x in [F32(600), F32(1100)] {
    expect world.start_tunnel(:elm, vec2(x, 400))
    world.extend_tunnel(vec2(x + 76.5, 400))
  }

  for _ in 0..170 { world.step() }
  expect gallery_near(world.sheet, vec2(592, 400)) == 0
  expect gallery_near(world.sheet, vec2(580, 400)) is none
  expect examine(world, 0) == Finding.nursery(:elm, 20, 0)
  expect gallery_near(world.sheet, vec2(603, 411)) == 2
  expect examine(world, 2) == Finding.larva(:elm, :egg, 0)

  for _ in 0..3000 { world.step() }
  expect examine(world, 2) == Finding.larva(:elm, :flown, 100)
  chambers = world.sheet.galleries.count(it => it.chamber is some(disc) and disc.center().x < 880)
  expect chambers > 0 and examine(world, 0) == Finding.nursery(:elm, 20, chambers)
}
