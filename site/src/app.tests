import shading { vec2 }
import test_tabs { becomes_true, open_tab }
import ./picture/beetles
import ./visit { Visit, is_bark, is_dark, is_ink, is_pale, is_rusty, thin_walls }

with test_tabs

test "the sheet has its knots and its crust, and lies on the forest floor" {
  set_time_limit(1200s)
  visit = Visit()
  for knot in visit.twin.world().knots {
    expect visit.color_at(knot.center()).g < 100
    expect is_bark(visit.color_at(knot.center() + vec2(knot.radius() + 30, 0)))
  }

  var edge = vec2(680, 0)
  while visit.twin.world().outline.inset(edge) < 0 { edge.y += 1 }
  expect visit.color_at(edge + vec2(0, 4)).r > 135
  crust = visit.color_at(edge - vec2(0, 4))
  expect crust.g < crust.r < 135
  floor = List.filled_by(10, k => visit.color_at(vec2(F32(k) * 140, -20)))
  expect floor.count(color => color.g > color.r and color.g > 35) >= 3
}

test "a drawn nursery shows every stage of a beetle's life" {
  set_time_limit(1200s)
  var visit = Visit()
  expect is_bark(visit.color_at(vec2(1040, 540)))
  visit.draw_tunnel(vec2(1000, 540), vec2(1200, 540))
  visit.pass(3s)
  expect is_dark(visit.color_at(vec2(1040, 540)))
  expect is_rusty(visit.color_at(vec2(1083, 541)))  // The mother has bored 90 bits.
  expect is_pale(visit.color_at(vec2(1200, 540)))   // This is the last dot of her route.
  expect is_bark(visit.color_at(vec2(1210, 540)))
  for egg in visit.some_larvae(:egg) { expect is_pale(visit.color_at(egg.head.center())) }

  visit.pass(12s)
  for grub in visit.some_larvae(:feeding) {
    bites = visit.twin.world().sheet.galleries[grub.gallery].bites
    expect is_pale(visit.color_at(bites[bites.size - 4].center()))
    expect is_dark(visit.color_at(bites[bites.size - 20].center()))
  }

  visit.pass(9s)
  for pupa in visit.some_larvae(:pupa) { expect is_pale(visit.color_at(pupa.head.center())) }
  for husk in visit.some_larvae(:crowded_out) {
    color = visit.color_at(husk.head.center())
    expect color.b > 100 and (color.r - color.b).abs() < 30
  }

  visit.pass(13s)
  fliers = beetles.all_in(visit.twin.world())
    .filter(beetle => 15 < beetle.altitude < 35 and not beetle.is_shadow)
  expect is_rusty(visit.color_at(fliers[0].center - fliers[0].facing * fliers[0].size))
  gone = visit.twin.world().larvae.filter(larva => larva.stage is :flown and larva.rest == 0)
  expect visit.color_at(gone[0].head.center()).r < 20
  expect is_rusty(visit.color_at(gone[0].head.center() + vec2(2.4, 3.2)))
}

test "a wild mother is seen flying in" {
  set_time_limit(1200s)
  var visit = Visit()
  visit.pass(4s)
  mother = beetles.all_in(visit.twin.world()).last() else panic("there are no beetles")
  expect visit.twin.world().arrival is not none and mother.altitude > 10
  expect is_rusty(visit.color_at(mother.center - mother.facing * mother.size))
}

test "the roller turns the sheet into a woodcut, which can be saved and washed off" {
  set_time_limit(1200s)
  var visit = Visit()
  (tunnel, left, right) = (visit.twin.world().mothers[0].trail[30], vec2(150, 300), vec2(1200, 400))

  visit.click("Ink")
  visit.pass(1250ms)
  expect is_ink(visit.color_at(left)) and is_bark(visit.color_at(right))
  expect is_ink(visit.color_at(vec2(700, 150)))  // This is the front of the roller.

  visit.pass(1500ms)
  expect is_ink(visit.color_at(right))
  expect is_pale(visit.color_at(tunnel)) and is_pale(visit.color_at(vec2(680, -20)))
  pupae = visit.twin.world().larvae.filter(larva => larva.stage is :pupa)
  expect is_rusty(visit.color_at(pupae[0].head.center()))
  for wall in thin_walls(visit.twin.world().sheet) { expect visit.color_at(wall).r < 170 }

  visit.click("Wash")
  visit.pass(3s)
  expect is_bark(visit.color_at(left)) and is_dark(visit.color_at(tunnel))

  visit.click("Save a print")
  expect becomes_true(5s, () => visit.tab.downloads().size == 1)
  print = visit.tab.downloads()[0]
  expect print.name == "under-the-bark-1.png" and print.body.be32(16) == 3000
  expect print.body.size > 1_000_000  // A blank picture would be far smaller.
}

test "the galleries come back after the GPU has been lost" {
  set_time_limit(1200s)
  var visit = Visit()
  visit.draw_tunnel(vec2(1000, 540), vec2(1100, 540))
  visit.pass(2s)
  visit.tab.lose_gpu(missing_for: 1s)
  visit.pass(4s)
  expect is_dark(visit.color_at(vec2(1020, 540))) and is_bark(visit.color_at(vec2(1120, 540)))
}

test "a browser with no GPU is told so" {
  tab = open_tab("/")
  expect tab.is_visible("This page needs a browser with WebGPU.")
}
