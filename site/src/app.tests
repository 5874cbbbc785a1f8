import test_tabs { BrowserTab, TestColor, css, open_blank_tab, open_tab, wait }
import ./picture/lens { Lens }
import ./rules/outline { Outline, natural_knots }

with test_tabs

const window_width = 960
const window_height = 640
const whole_sheet = Lens(vec2(window_width, window_height))

// A GPU that's drawn in software is slow, so these tests have only four frames a second.
const frame = 250ms

fn open_with_gpu() -> BrowserTab {
  tab = open_blank_tab()
  tab.add_gpu()
  tab.resize(window_width, window_height)
  tab.set_frame_rate(4)
  tab.visit("/")
  wait(frame * 2)
  tab
}

// Bites are stamped as they're taken, so drawing has to stay on. A tiny window makes that cheap.
fn pass_time(tab: BrowserTab, time: Duration) {
  tab.resize(96, 64)
  wait(time - frame)
  tab.resize(window_width, window_height)
  wait(frame)
}

fn point_at(tab: BrowserTab, point: Vec2) {
  pixel = whole_sheet.to_window(point)
  tab.point_at(css("canvas"), F64(pixel.x), F64(pixel.y))
}

fn drag(tab: BrowserTab, from: Vec2, to: Vec2) {
  point_at(tab, from)
  tab.pointer_down()
  point_at(tab, to)
  tab.pointer_up()
}

fn color_at(tab: BrowserTab, point: Vec2, lens: Lens = whole_sheet) -> TestColor {
  pixel = lens.to_window(point)
  tab.color_at(css("canvas"), F64(pixel.x), F64(pixel.y))
}

fn is_bark(color: TestColor) -> Bool { color.r > 150 and color.r > color.g > color.b + 25 }
fn is_dark(color: TestColor) -> Bool { color.r < 130 and color.g < 75 and color.b < 50 }

test "a drag bores a tunnel where it was drawn" {
  set_time_limit(120s)
  tab = open_with_gpu()
  expect is_bark(color_at(tab, vec2(1000, 600)))
  drag(tab, vec2(960, 600), vec2(1060, 600))
  pass_time(tab, 4s)
  expect is_dark(color_at(tab, vec2(1000, 600)))
  expect is_bark(color_at(tab, vec2(1080, 600)))
}

test "a browser with no GPU is told so" {
  tab = open_tab("/")
  expect tab.is_visible("This page needs a browser with WebGPU.")
}

test "the sheet has its knots and its crust, and lies on the forest floor" {
  set_time_limit(120s)
  tab = open_with_gpu()
  for knot in natural_knots(1) {
    expect color_at(tab, knot.center()).g < 100
    expect is_bark(color_at(tab, knot.center() + vec2(knot.radius() + 25, 0)))
  }

  var edge = vec2(680, 0)
  while Outline(1).inset(edge) < 0 { edge.y += 1 }
  expect color_at(tab, edge + vec2(0, 4)).r > 140
  crust = color_at(tab, edge - vec2(0, 4))
  expect crust.g < crust.r < 135
  floor = List.filled_by(10, k => color_at(tab, vec2(F32(k) * 140, -20)))
  expect floor.count(color => color.g > color.r and color.g > 35) >= 3
}
