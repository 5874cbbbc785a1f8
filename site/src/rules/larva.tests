import shading { vec2 }

fn egg_at(edit sheet: Sheet, x: F32, y: F32, species: Species = :elm) -> Larva {
  lay_egg(edit sheet, species, 0, vec2(x, y), 0) else panic("there's no room for the egg")
}

fn raise(edit larva: Larva, edit sheet: Sheet) {
  while larva.stage is :egg | :feeding { larva.step(edit sheet) }
}

test "a larva with room widens its tunnel, eats its fill, pupates and flies" {
  species = each(Species.elm, Species.ash, Species.spruce)
  var sheet = Sheet((_, _) => true)
  var larva = egg_at(edit sheet, 400, 400, species: species)
  raise(edit larva, edit sheet)

  gallery = copy sheet.galleries[larva.gallery]
  radii = gallery.bites.map(bite => bite.radius())
  expect larva.stage == :pupa
  expect species.full_meal <= gallery.eaten < species.full_meal + 15
  for k in 1..radii.size { expect radii[k - 1] <= radii[k] }
  expect radii[radii.size - 1] > radii[0] * 2
  expect gallery.chamber is some(chamber) and chamber.radius() > radii[radii.size - 1] * 1.6

  for _ in 0..=copy larva.rest { larva.step(edit sheet) }
  expect larva.stage == :flown
}

// Where a hatchling starts within a bit settles whether its tiny bites find any fresh bark.
test "a lone larva on open bark is never crowded out, wherever it starts and whichever way it faces" {
  set_time_limit(120s)
  species = each(Species.elm, Species.ash, Species.spruce)
  blank = Sheet((_, _) => true)
  for k in 0..256 {
    var sheet = copy blank
    at = vec2(600 + F32(k % 16) / 16, 400 + F32(k / 16) / 16)
    var larva = lay_egg(edit sheet, species, 0, at, F32(k) * 0.7) else panic("there's no room")
    raise(edit larva, edit sheet)
    expect larva.stage == :pupa
  }
}

test "a larva turns away from a knot on either side" {
  side = each(-1, 1)
  var sheet = Sheet((_, y) => (y - 400) * side < 5)
  larva = egg_at(edit sheet, 400, 400)
  expect larva.choose_way(sheet) is some(way) and senses.feeler_angle(way.feeler) * F32(side) < 0
}

test "a larva with room all round goes straight on" {
  var sheet = Sheet((_, _) => true)
  larva = egg_at(edit sheet, 400, 400)
  expect larva.choose_way(sheet) == Way.ahead
}

test "where ways tie for room, the straighter wins, and then left before right" {
  preferred = [Way.ahead, :bear_left, :bear_right, :left, :right, :hard_left, :hard_right]
  for first, way in preferred {
    rooms = Way.all.map(it => if preferred[first..].has(it) { some(100) } else { none })
    expect senses.roomiest(rooms) is some(best) and Way.all[best] == way
  }
}

test "each bite is a stride ahead, and turned a little toward its own way" {
  (heading, age) = (each(0.0, 2.0, -1.3), each(0, 60, 200))
  head = Disc(vec2(400, 400), Species.elm.radius_at(age))
  larva = Larva { species: :elm, nursery: 0, gallery: 0, head, heading: F32(heading), age, rest: 0 }
  for k, way in [Way.hard_left, :left, :bear_left, :ahead, :bear_right, :right, :hard_right] {
    angle = heading + F64(k - 3) * 0.09
    expected = vec2(400, 400) + vec2(F32(angle.cos()), F32(angle.sin())) * 1.2

    // A disc's center is rounded to a sixteenth of a bit.
    miss = (larva.bite_toward(way).center() - expected).abs()
    expect max(miss.x, miss.y) < 0.0315
    expect head.radius() <= larva.bite_toward(way).radius() <= head.radius() + 0.0625
  }
}

test "the more squarely a larva faces an edge, the harder it turns away" {
  var sheet = Sheet((x, _) => x < 406)
  var larva = egg_at(edit sheet, 400, 400)
  var ways = List<Way?>()
  for tenths in -31..31 {
    larva.heading = F32(tenths) / 10 + 0.05
    if ways.last() != some(larva.choose_way(sheet)) { ways.push(larva.choose_way(sheet)) }
  }

  expect ways == [:ahead, :bear_left, :left, :hard_left, :hard_right, :right, :bear_right, :ahead]
}

test "the fibers nudge a larva both ways, but by less than its gentlest turn" {
  var sheet = Sheet((x, _) => x < 440)
  var larva = egg_at(edit sheet, 400, 400), nudges = List<F32>()
  while larva.stage is :egg | :feeding {
    (before, way) = (copy larva, larva.choose_way(sheet))
    larva.step(edit sheet)
    if larva.age > before.age and way is some(taken) {
      nudges.push(larva.heading - before.heading - F32(taken.feeler - 9) * 0.09)
    }
  }

  expect nudges.all(nudge => nudge.abs() < 0.09)
  expect nudges.any(nudge => nudge < -0.02) and nudges.any(nudge => nudge > 0.02)
}

test "a larva feels from its own rim, along its own heading" {
  var sheet = Sheet((_, y) => y < 412)
  var larva = egg_at(edit sheet, 400, 400)
  (larva.head, larva.heading) = (Disc(vec2(400, 400.5), 3), 1.57)
  expect larva.feel(sheet)
    == [16, 16, 16, 16, 16, 16, 15, 10, 9, 8, 9, 10, 15, 16, 16, 16, 16, 16, 16]
}

test "two siblings bend away from each other" {
  var sheet = Sheet((_, _) => true)
  var upper = egg_at(edit sheet, 400, 400), lower = egg_at(edit sheet, 400, 406)
  while upper.age < 30 and upper.stage is :egg | :feeding {
    upper.step(edit sheet)
    lower.step(edit sheet)
  }

  expect lower.head.center().y - upper.head.center().y > 15
}

test "a larva in a dead end stops early, with no chamber" {
  var sheet = Sheet((x, y) => x < 430 and 397 <= y < 403)
  var larva = egg_at(edit sheet, 400, 400)
  raise(edit larva, edit sheet)
  expect larva.stage == :crowded_out and larva.head.center().x > 425
  expect sheet.galleries[larva.gallery].chamber is none
}

test "a well-fed larva that's cornered still gets a chamber" {
  var sheet = Sheet((x, y) => x < 520 and 396 <= y < 404)
  var larva = egg_at(edit sheet, 400, 400, species: :ash)
  raise(edit larva, edit sheet)
  expect larva.stage == :pupa and sheet.galleries[larva.gallery].chamber is not none
}

test "a well-fed larva with no room to spare pupates where its head is" {
  var sheet = Sheet((_, _) => true)
  var larva = egg_at(edit sheet, 400, 400)
  while not sheet.galleries[larva.gallery].is_full() { larva.step(edit sheet) }
  head = copy larva.head
  for y in head.top() - 8..head.bottom() + 8 {
    for x in head.left() - 8..head.right() + 8 {
      _ = sheet.harden(Disc(vec2(F32(x), F32(y)) + 0.5, 0))
    }
  }

  raise(edit larva, edit sheet)
  expect larva.stage == :pupa and larva.head == head
}

test "an egg isn't laid against another gallery" {
  var sheet = Sheet((_, _) => true)
  _ = egg_at(edit sheet, 400, 400)
  expect lay_egg(edit sheet, :elm, 0, vec2(400, 403), 0) is none
  expect sheet.galleries.size == 1
}

test "a larva in a round pocket doesn't circle in its own tunnel forever" {
  radius = each(6..16)
  var sheet = Sheet((x, y) => (x - 400).pow(2) + (y - 400).pow(2) < radius * radius)
  var larva = egg_at(edit sheet, 400, 400)
  for _ in 0..6000 { larva.step(edit sheet) }
  expect larva.stage is not :feeding
}
