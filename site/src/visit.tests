// Helpers for the tests that look at the picture. A Visit keeps a twin of the page's world, and
// moves it in step, so a test knows where each creature ought to be drawn.
import shading { Vec2, vec2 }
import test_tabs { BrowserTab, TestColor, css, open_blank_tab, wait }
import ./exhibit { Exhibit }
import ./rules/larva { Larva, Stage }
import ./rules/sheet { Sheet }
import ./rules/species { Species }

// In a window of this size a bit of bark is one pixel, and the sheet's corner is at `sheet_corner`.
const window_width = 1376
const window_height = 952
pub const sheet_corner = vec2(8, 56)

// A GPU that's drawn in software is slow, so these tests have only four frames a second.
const frame = 250ms

pub data Visit { tab: BrowserTab, twin: Exhibit }

pub fn Visit.new() -> Visit {
  tab = open_blank_tab()
  tab.add_gpu()
  tab.resize(96, 64)
  tab.set_frame_rate(4)
  tab.visit("/?sheet=1")

  var visit = Visit { tab, twin: Exhibit.opening(1) }
  visit.look()
  visit
}

// The elm story, as far as 0:50.
pub fn elm_visit() -> Visit {
  var visit = Visit()
  visit.click("Wild beetles")
  visit.twin.carry_out(:welcome_wild(false))
  visit.pass(750ms)
  visit.click("Hurry")
  visit.pass(1500ms, speed: 4)
  visit.draw_tunnel(vec2(1100, 450), vec2(1100, 450))
  visit.pass(5s, speed: 4)
  visit
}

// Bites are stamped as they're taken, so drawing has to stay on. A tiny window makes that cheap.
pub fn Visit.pass(edit self, time: Duration, speed: Int = 1) {
  @tab.resize(96, 64)
  @wait_together(time - frame, speed)
  @look(speed: speed)
}

// Draws one more frame, at full size.
pub fn Visit.look(edit self, speed: Int = 1) {
  @tab.resize(window_width, window_height)
  @wait_together(frame, speed)
}

fn Visit.wait_together(edit self, time: Duration, speed: Int) {
  wait(time)
  for _ in 0..time.ms() * 60 * speed / 1000 { @twin.step() }
}

// Clicks are much quicker on a coarse screen. It's sharp again once time has passed.
fn Visit.coarsen(self) { @tab.resize(window_width, window_height, pixel_ratio: 0.25) }

pub fn Visit.click(self, target: Str) {
  @coarsen()
  @tab.click(target)
}

pub fn Visit.point_at(self, point: Vec2) {
  @coarsen()
  pixel = point + sheet_corner
  @tab.point_at(css("canvas"), F64(pixel.x), F64(pixel.y))
}

pub fn Visit.drag(self, from: Vec2, to: Vec2) {
  @point_at(from)
  @tab.pointer_down()
  @point_at(to)
  @tab.pointer_up()
}

pub fn Visit.press(self, key: Str, times: Int = 1) {
  @coarsen()
  for _ in 0..times { @tab.press(key) }
}

// Moves the slider, which pauses, and draws what it shows.
pub fn Visit.go_to(edit self, seconds: Size) {
  @coarsen()
  @tab.type("Timeline", "{seconds}")
  @twin.carry_out(:wind_to(seconds * 60))
  @look(speed: 0)
}

pub fn Visit.draw_tunnel(edit self, from: Vec2, to: Vec2, species: Species = :elm) {
  @drag(from, to)
  @twin.carry_out(:start_tunnel(species, from))
  @twin.carry_out(:extend_tunnel(to))
  @twin.carry_out(:finish_tunnel)
}

pub fn Visit.color_at(self, point: Vec2) -> TestColor { @pixel(point + sheet_corner) }

pub fn Visit.pixel(self, pixel: Vec2) -> TestColor {
  @tab.color_at(css("canvas"), F64(pixel.x), F64(pixel.y))
}

// The newest nursery's first few larvae that are at a stage. There has to be at least one.
pub fn Visit.some_larvae(self, stage: Stage) -> List<Larva> {
  mother = @twin.world().mothers.last() else panic("there's no nursery")
  var found =
    @twin.world().larvae.filter(larva => larva.stage == stage and larva.gallery > mother.gallery)
  expect not found.is_empty()
  found.truncate(4)
  found
}

// The middles of forty walls that are three bits thick, which is the least that fills a pixel.
pub fn thin_walls(bark: Sheet) -> List<Vec2> {
  var walls = List<Vec2>()
  for y in 0..sheet.height {
    for x in 0..sheet.width {
      if bark.at(x - 2, y) is :eaten(left)
          and bark.at(x + 2, y) is :eaten(right)
          and left != right
          and [-1, 0, 1].all(across => bark.at(x + across, y) is :bark) {
        walls.push(vec2(F32(x), F32(y)) + 0.5)
      }
    }
  }

  expect walls.size >= 40
  List.filled_by(40, k => walls[k * walls.size / 40])
}

pub fn is_bark(color: TestColor) -> Bool {
  color.r > color.g > color.b + 25 and color.g > 105 and color.b < 160
}

pub fn is_dark(color: TestColor) -> Bool { color.r < 130 and color.g < 75 and color.b < 50 }
pub fn is_ink(color: TestColor) -> Bool { color.r < 90 and color.b >= color.r - 5 }
pub fn is_pale(color: TestColor) -> Bool { color.r > 190 and color.b > 160 }

pub fn is_rusty(color: TestColor) -> Bool {
  color.r > 125 and color.r * 10 > color.g * 14 and color.g < 135
}
