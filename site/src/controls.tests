import shading { direction, vec2 }
import test_tabs { css, open_tab, wait }
import ./rules/senses { feeler_angle }
import ./visit { Visit, is_bark, is_dark, is_pale }
import ./rules/larva { Stage }

with test_tabs

fn Visit.census(self) -> List<Text> { @tab.texts(css(".census div")) }

fn Visit.expect_true_census(self) {
  counts = Stage.all.map(counted => @twin.world().larvae.count(larva => larva.stage == counted))
  expect @census() == [
    "Eggs {counts[0]}",
    "Feeding {counts[1]}",
    "Crowded out {counts[2]}",
    "In chambers {counts[3]}",
    "Flown {counts[4]}",
  ]
}

test "the census follows the chosen species, hurried or paused" {
  set_time_limit(1200s)
  var visit = Visit()
  visit.click("Ash")
  expect visit.tab.has_text(css(".hint"), "ash beetle")
  visit.draw_tunnel(vec2(1000, 540), vec2(1220, 540), species: :ash)

  visit.click("Pause")
  visit.pass(2s, speed: 0)
  visit.expect_true_census()
  visit.click("Hurry")
  visit.pass(7s, speed: 4)
  visit.expect_true_census()
  visit.click("Wild beetles")
  visit.twin.carry_out(:welcome_wild(false))
  visit.pass(7s, speed: 4)
  expect visit.census()[0] == "Eggs 0" and not visit.tab.is_checked("Wild beetles")
  visit.expect_true_census()
}

test "a knot goes where it's put and keeps mothers out, until a fresh sheet is peeled" {
  set_time_limit(1200s)
  var visit = Visit()
  (tab, knot, tunnel) = (copy visit.tab, vec2(1200, 320), vec2(1005, 540))
  visit.draw_tunnel(vec2(1000, 540), vec2(1050, 540))
  visit.click("Knot")
  visit.drag(knot, knot)
  visit.pass(1s)
  expect visit.color_at(knot).g < 100 and is_dark(visit.color_at(tunnel))

  visit.drag(tunnel, tunnel)
  expect tab.is_visible("A knot needs a clear patch of bark.")
  visit.click("Elm")
  visit.drag(knot, knot)
  expect tab.is_visible("A mother needs uneaten bark to bore into.")

  visit.click("Fresh sheet")
  visit.click("Peel another")
  visit.look()
  expect is_bark(visit.color_at(knot)) and is_bark(visit.color_at(tunnel))
}

test "the browser asks before it leaves a sheet that's been added to, and no other" {
  set_time_limit(1200s)
  tool = each("Elm", "Knot")
  var visit = Visit()
  tab = copy visit.tab
  for is_put_aside in [true, false] {
    visit.click(tool)
    visit.drag(vec2(1100, 450), vec2(1100, 450))
    wait(250ms)
    if is_put_aside {
      visit.click("Fresh sheet")
      visit.click("Peel another")
      wait(250ms)
    }

    tab.reload()
    wait(500ms)
    expect tab.browser_messages().size == if is_put_aside { 0 } else { 1 }
  }
}

test "zooming and pinching magnify the galleries, and start no nursery" {
  set_time_limit(1200s)
  var visit = Visit()
  (tab, middle, canvas) = (copy visit.tab, vec2(680, 400), css("canvas"))
  tunnel = visit.twin.world().mothers[0].trail[130]
  visit.click("Zoom in")
  visit.look()
  expect is_dark(visit.color_at(middle + (tunnel - middle) * 2))
  expect is_bark(visit.color_at(middle))

  visit.click("Zoom out")
  tab.finger_down(canvas, 688.0, 406.0)
  tab.finger_down(canvas, 688.0, 506.0, finger: 2)
  tab.finger_move(canvas, 688.0, 306.0)
  tab.finger_move(canvas, 688.0, 606.0, finger: 2)
  tab.finger_up(finger: 2)
  tab.finger_up()
  visit.look()
  expect is_dark(visit.color_at(middle + (tunnel - middle) * 3))
  expect is_bark(visit.color_at(middle - vec2(0, 150)))
}

test "pointing at a gallery marks it, shows its larva's senses and tells its story" {
  set_time_limit(1200s)
  var visit = Visit()
  grub = copy visit.twin.world().larvae[0]
  spot = visit.twin.world().sheet.galleries[grub.gallery].bites[80].center()
  visit.click("Look")
  visit.point_at(spot)
  visit.look()

  world = copy visit.twin.world()
  percent = world.sheet.galleries[grub.gallery].eaten / 7
  expect visit.tab.texts(css(".field-note h2, .figures"))
    == ["Elm beetle gallery", "{percent}% of a full meal"]
  expect visit.tab.has_text(css(".field-note"), "The rays show")
  expect visit.color_at(spot).r < 100 and visit.color_at(spot).b > 180
  way = world.larvae[0].choose_way(world.sheet) else panic("the larva is stuck")
  toward = direction(world.larvae[0].heading + feeler_angle(way.feeler))
  expect is_pale(visit.color_at(world.larvae[0].head.center() + toward * 15))

  visit.point_at(world.mothers[0].trail[50])
  visit.look()
  eggs = world.larvae.count(larva => larva.species is :elm)
  expect visit.tab.texts(css(".figures")) == ["{eggs} eggs laid, 0 reached a chamber"]
  expect is_dark(visit.color_at(spot))
}

test "a tap starts a spruce engraver's star, and the wheel zooms in on it" {
  set_time_limit(1200s)
  var visit = Visit()
  hall = vec2(1130, 450)
  visit.click("Spruce")
  visit.draw_tunnel(hall, hall, species: :spruce)
  visit.pass(2s)
  arms = visit.twin.world().mothers.filter(mother => mother.species is :spruce)
  expect arms.size >= 3 and arms.all(arm => is_dark(visit.color_at(arm.trail[35])))

  // A test's wheel turns over the middle of the window, and this much magnifies by 1.35.
  visit.tab.scroll_by(css("canvas"), 0.0, -600.0)
  visit.look()
  middle = vec2(680, 420)
  expect arms.all(arm => is_dark(visit.color_at(middle + (arm.trail[35] - middle) * 1.35)))
}

test "on a phone, the toolbar fits in two rows" {
  tab = open_tab("/")
  tab.resize(360, 740)
  bar = tab.bounding_box(css(".toolbar"))
  expect bar.x >= 0.0 and bar.x + bar.width <= 360.0 and bar.height < 95.0
}
