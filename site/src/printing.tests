import shading { Vec2, vec2 }
import test_tabs { TestColor, becomes_true, open_blank_tab, wait }
import ./exhibit { Exhibit }
import ./png { Image }
import ./rules/disc { Disc }
import ./rules/world { World }
import ./story/link
import ./story/scene { Act, Outset }
import ./story/story { Deed, Place, Story }
import ./visit { Visit, elm_visit, is_ink, is_pale, is_rusty, thin_walls }

with test_tabs

// A print has two pixels to a bit, and the sheet is in the middle of it.
fn pixel_of(point: Vec2) -> (Int, Int) {
  pixel = point * 2 + vec2(140, 120)
  (pixel.x.floor().to_int_clamped(0, 2999), pixel.y.floor().to_int_clamped(0, 1839))
}

fn Image.at_bit(self, point: Vec2) -> TestColor {
  (x, y) = pixel_of(point)
  @color_at(x, y)
}

// Specks of paper show wherever the ink is thin, so this goes by most of the 49 bits round a point.
fn Image.is_mostly(self, point: Vec2, is_right: fn(TestColor) -> Bool) -> Bool {
  patch = List.filled_by(49, k => @at_bit(point + vec2(F32(k % 7 - 3), F32(k / 7 - 3))))
  patch.count(color => is_right(color)) > patch.size / 2
}

// Points all over the sheet that are well away from its edge, its knots and its galleries.
fn clear_bark(world: World) -> List<Vec2> {
  var points = List<Vec2>()
  for y in 0..800 by 20 {
    for x in 0..1360 by 20 {
      point = vec2(F32(x), F32(y))
      if not world.sheet.has_under(Disc(point, 6), bit => bit is not :bark) { points.push(point) }
    }
  }

  points
}

fn expect_woodcut_of(world: World, print: Image) {
  expect (print.width, print.height) == (3000, 1840)
  for mother in world.mothers {
    for point in mother.trail { expect is_pale(print.at_bit(point)) }
  }

  pupae = world.larvae.filter(larva => larva.stage is :pupa)
  expect world.mothers.size >= 3 and not pupae.is_empty()
  for pupa in pupae { expect print.is_mostly(pupa.head.center(), is_rusty) }

  // A larva's tunnel is bare too, once it's too wide for the paper's tooth to close it.
  bites = world.sheet.galleries
    .filter(gallery => gallery.chamber is none)
    .flat_map(gallery => gallery.bites.filter(bite => 2 < bite.radius() < 4))
  expect bites.size > 1000
  for bite in bites { expect is_pale(print.at_bit(bite.center())) }

  for wall in thin_walls(world.sheet) { expect is_ink(print.at_bit(wall)) }
  clear = clear_bark(world)
  expect clear.size > 1500
  for point in clear { expect print.is_mostly(point, is_ink) }
  expect is_pale(print.at_bit(vec2(680, -20)))
}

test "a saved print has nothing that's later than the moment on show" {
  set_time_limit(1200s)
  var visit = elm_visit()
  for saved, (seconds, is_eaten) in [(50, true), (35, false)] {
    // The print is asked for before the sheet has caught up with the slider.
    visit.tab.resize(1376, 952, pixel_ratio: 0.25)
    visit.tab.type("Timeline", "{seconds}")
    visit.click("Save a print")
    expect becomes_true(5s, () => visit.tab.downloads().size > saved)
    color = Image(visit.tab.downloads()[saved].body).at_bit(vec2(1040.5, 510.5))
    expect if is_eaten { not is_ink(color) } else { is_ink(color) }
  }
}

test "a saved print is the woodcut of the sheet on show, however that's turned or magnified" {
  set_time_limit(1200s)
  var visit = Visit()
  tab = copy visit.tab
  visit.pass(3s)
  visit.click("Pause")
  for saved, is_tall_and_magnified in [false, true] {
    if is_tall_and_magnified {
      tab.resize(800, 1100, pixel_ratio: 0.25)
      wait(250ms)
      tab.click("Zoom in")
      wait(250ms)
      expect tab.is_enabled("Zoom out")
    }

    tab.click("Save a print")
    expect becomes_true(5s, () => tab.downloads().size > saved)
    expect_woodcut_of(visit.twin.world(), Image(tab.downloads()[saved].body))
  }
}

fn print_of(place: Place) -> Image {
  tab = open_blank_tab()
  tab.add_gpu()
  tab.resize(1376, 952, pixel_ratio: 0.25)
  tab.set_frame_rate(4)
  tab.visit("/#{link.write(place)}")
  tab.click("Save a print")
  expect becomes_true(5s, () => tab.downloads().size == 1)
  Image(tab.downloads()[0].body)
}

// Floods the bare paper from each gallery in turn, and returns those that run into an earlier one.
fn joined_galleries(world: World, print: Image) -> List<Int> {
  var owners = List.filled(print.width * print.height, -1), joined = List<Int>()
  for id, gallery in world.sheet.galleries {
    var reached = gallery.bites.map(bite => pixel_of(bite.center()))
    expect reached.any(((x, y)) => is_pale(print.color_at(x, y)))
    while reached.pop() is some((x, y)) {
      if not (0 <= x < print.width and 0 <= y < print.height) { continue }
      edit owner = owners[y * print.width + x]
      if owner == id or not is_pale(print.color_at(x, y)) { continue }
      if owner >= 0 {
        joined.push(id)
        break
      }

      owner = id
      for k in 0..9 { reached.push((x + k % 3 - 1, y + k / 3 - 1)) }
    }
  }

  joined
}

fn world_at(place: Place) -> World {
  var twin = Exhibit.telling(place.story)
  twin.carry_out(:wind_to(place.tick))
  copy twin.world()
}

test "in a print of the first sheet when it's full, no two galleries share a patch of bare paper" {
  set_time_limit(1200s)
  place = link.read("story=AQECAOBd4F02V4i7") else panic("the link is damaged")
  world = world_at(place)
  expect world.sheet.galleries.size == 863
  expect joined_galleries(world, print_of(place)) == []
}

test "nor do they share bare paper where nurseries are pressed against knots and the edge" {
  set_time_limit(1200s)
  var story = Story(Outset { seed: each(2, 3), welcomes_wild: false })
  for k in 0..15 * 9 {
    at = vec2(F32(k % 15), F32(k / 15)) * 84 + vec2(92, 64)
    act = if k % 2 == 0 { Act.start_tunnel(:spruce, at) } else { Act.add_knot(at) }
    story.end_with(Deed { tick: 0, act })
    story.end_with(Deed { tick: 0, act: :finish_tunnel })
  }

  story.reach(30 * 60)
  place = Place { story, tick: story.end }
  world = world_at(place)
  expect world.knots.size > 40 and world.sheet.galleries.size > 1000
  expect joined_galleries(world, print_of(place)) == []
}
