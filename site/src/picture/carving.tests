import shading { vec2 }
import ../rules/world { World }

fn nursery() -> World {
  var world = World(1)
  expect world.start_tunnel(:spruce, vec2(1130, 450))
  world.finish_tunnel()
  world
}

fn in_order(stamps: [Stamp]) -> List<(F32, F32, F32, Int)> {
  stamps.map(it => (it.center.x, it.center.y, it.radius, Int(it.kind))).sorted()
}

test "each bite and each chamber is stamped just once, however seldom frames come" {
  ticks_per_frame = each(1, 7, 60, 2400)
  var world = nursery(), stamped = List<Size>(), stamps = List<Stamp>()
  while world.ticks < 2400 {
    for _ in 0..ticks_per_frame { world.step() }
    stamps.append(new_stamps(edit stamped, world.sheet.galleries))
  }

  var expected = List<Stamp>()
  for id, gallery in world.sheet.galleries {
    kind = if id == world.mothers[0].gallery { Kind.mothers_tunnel } else { Kind.tunnel }
    for bite in gallery.bites {
      expected.push(Stamp { center: bite.center(), radius: bite.radius(), kind })
    }

    if gallery.chamber is some(disc) {
      expected.push(Stamp { center: disc.center(), radius: disc.radius(), kind: :chamber })
    }
  }

  expect world.count_at(:flown) > 0 and in_order(stamps) == in_order(expected)
}

test "the stamps cut out the eaten bits, and no others" {
  var world = nursery(), stamped = List<Size>()
  for _ in 0..2400 { world.step() }

  var is_cut = List.filled(sheet.width * sheet.height, false)
  for stamp in new_stamps(edit stamped, world.sheet.galleries) {
    around = Disc(stamp.center, stamp.radius + halo)
    for y in around.top()..around.bottom() {
      for x in around.left()..around.right() {
        if stamp.texel(vec2(F32(x), F32(y)) + 0.5).r >= halo { is_cut[y * sheet.width + x] = true }
      }
    }
  }

  for at, was_cut in is_cut {
    expect was_cut == (world.sheet.at(at % sheet.width, at / sheet.width) is :eaten(_))
  }
}
