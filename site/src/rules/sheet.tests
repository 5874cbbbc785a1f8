import shading { vec2 }

fn disc_at(x: F32, y: F32, radius: F32) -> Disc { Disc(vec2(x + 0.5, y + 0.5), radius) }

test "a bit that's bitten twice only feeds once" {
  var sheet = Sheet((_, _) => true)
  id = sheet.open_gallery(100)
  expect sheet.bite(id, disc_at(10, 10, 1))
  expect sheet.galleries[id].eaten == 5
  expect sheet.bite(id, disc_at(11, 10, 1))
  expect sheet.galleries[id].eaten == 8
  expect sheet.galleries[id].bites == [disc_at(10, 10, 1), disc_at(11, 10, 1)]
  expect sheet.at(12, 10) == :eaten(id) and sheet.at(12, 11) == :bark
}

test "two bits of wall stand between galleries" {
  var sheet = Sheet((_, _) => true)
  first = sheet.open_gallery(100)
  second = sheet.open_gallery(100)
  expect sheet.bite(first, disc_at(10, 10, 1))
  expect not sheet.bite(second, disc_at(14, 10, 1))
  expect sheet.galleries[second].eaten == 0
  expect sheet.bite(second, disc_at(15, 10, 1))
}

test "nothing hard is eaten, and nothing beyond the edge" {
  var sheet = Sheet((x, _) => x != 20)
  id = sheet.open_gallery(100)
  expect not sheet.bite(id, disc_at(19, 10, 1))
  expect not sheet.bite(id, disc_at(0, 10, 1))
  expect not sheet.bite(id, disc_at(10, height - 1, 1))
  expect sheet.bite(id, disc_at(18, 10, 1))
}

test "a chamber waits for the last bit of the meal, and ends the gallery" {
  var sheet = Sheet((_, _) => true)
  id = sheet.open_gallery(6)
  expect sheet.bite(id, disc_at(10, 10, 1))
  expect not sheet.hollow_chamber(id, disc_at(12, 10, 4))
  expect sheet.bite(id, disc_at(12, 10, 0))
  expect sheet.hollow_chamber(id, disc_at(12, 10, 4))
  expect (sheet.galleries[id].eaten, sheet.galleries[id].hollowed) == (6, 43)
  expect not sheet.bite(id, disc_at(17, 10, 1))
}

test "every disc of a long gallery is kept for the picture" {
  var sheet = Sheet((_, _) => true)
  id = sheet.open_gallery(none)
  discs = List.filled_by(1300, k => disc_at(F32(k) + 10, 10, 2))
  for disc in discs { expect sheet.bite(id, disc) }
  expect sheet.galleries[id].bites == discs
}
