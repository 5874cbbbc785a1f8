// Where the controls and the sheet lie, in windows of many sizes.
import shading { Vec2, vec2 }
import test_tabs { BoundingBox, BrowserTab, TestColor, css, open_blank_tab, role, wait }
import ./picture/lens { Bars, Lens }
import ./rules/outline { sheet_size }
import ./story/link
import ./story/scene { Outset }
import ./story/story { Place, Story }
import ./talk { Talk, first_sheet }
import ./visit { Visit, is_ink, is_pale }

with test_tabs

const timeline_height = 48.0
const tool_names: List<Text> = ["Elm", "Ash", "Spruce", "Knot", "Look"]

// This leaves out whatever isn't shown, as the zoom buttons aren't on a phone.
fn control_boxes(tab: BrowserTab) -> List<BoundingBox> {
  tab.bounding_boxes(css(".heading h1, .hint, .census, .timeline, .toolbar, .zoom button"))
}

fn expect_no_lone_button(tab: BrowserTab) {
  parts = tab.bounding_boxes(css(".toolbar > *"))
  for part in parts {
    middle = part.y + part.height / 2.0
    expect parts.count(other => other.y < middle < other.y + other.height) >= 2
  }
}

// The colors along a diagonal of the window, which change if the sheet moves.
fn cross_section(tab: BrowserTab, width: Int, height: Int) -> List<TestColor> {
  List.filled_by(11, k => {
    tab.color_at(css("canvas"), F64(width * (k + 1) / 12), F64(height * (k + 1) / 12))
  })
}

// An inked sheet is the easiest to find, since there's only paper around it.
test "in a small window no control hides any bark, and no tool moves the sheet" {
  set_time_limit(1200s)
  var visit = Visit()
  tab = copy visit.tab
  visit.click("Pause")
  visit.click("Ink")
  tab.resize(96, 64)
  wait(3s)

  for (width, height) in [(360, 640), (390, 800), (640, 360), (800, 500), (844, 390)] {
    tab.resize(width, height, pixel_ratio: 0.5)
    wait(250ms)
    sheet = cross_section(tab, width, height)
    expect sheet.count(is_ink) >= 3
    expect_no_lone_button(tab)
    for tool in tool_names {
      tab.click(tool)
      wait(250ms)
      expect cross_section(tab, width, height) == sheet
      for box in control_boxes(tab) {
        inner_edge = if box.y < F64(height / 2) { box.y + box.height } else { box.y }
        for share in [0.1, 0.5, 0.9] {
          expect is_pale(tab.color_at(css("canvas"), box.x + box.width * share, inner_edge))
        }
      }
    }
  }
}

test "choosing a tool doesn't undo a zoom, and nor does the hint about keys" {
  set_time_limit(1200s)
  var visit = Visit()
  tab = copy visit.tab
  visit.click("Pause")
  tab.resize(800, 500, pixel_ratio: 0.25)
  wait(250ms)
  tab.click("Zoom in")
  wait(250ms)
  magnified = cross_section(tab, 800, 500)

  for tool in tool_names {
    tab.click(tool)
    wait(250ms)
    expect cross_section(tab, 800, 500) == magnified
  }

  tab.press("tab")
  tab.focus(css("canvas"))
  wait(250ms)
  expect tab.is_visible(css(".keys")) and cross_section(tab, 800, 500) == magnified
  expect tab.is_enabled("Zoom out")
}

// Where the page would put the whole grid, of which the bark is the middle part.
fn sheet_box(tab: BrowserTab, width: Int, height: Int) -> BoundingBox {
  boxes = tab.bounding_boxes(css(".heading, .dock"))
  bars = Bars { top: F32(boxes[0].height), bottom: F32(boxes[1].height) }
  lens = Lens(vec2(F32(width), F32(height)), bars: bars)
  (a, b) = (lens.to_window(Vec2.zero()), lens.to_window(sheet_size))
  (corner, size) = (a.min(b) + 0.01, (a - b).abs() - 0.02)
  BoundingBox { x: F64(corner.x), y: F64(corner.y), width: F64(size.x), height: F64(size.y) }
}

// Each width is tried in the lowest window that's allowed, where the sheet is most hemmed in. The
// styles change at multiples of 40 pixels, so the widths are on each side of those.
fn windows() -> List<(Int, Int)> {
  var sizes: List<(Int, Int)> = [(1376, 912), (1376, 952), (1376, 960), (768, 1024), (2560, 1440)]
  for step in 360..=1280 by 40 {
    for width in [step, step + 1, step + 39] {
      sizes.push((width, if width < 640 { 640 } else { 360 }))
    }
  }

  sizes
}

test "in every window, the controls are in view, apart, and clear of a sheet that keeps still" {
  set_time_limit(1200s)
  tab = open_blank_tab()
  has_touch = each(false, true)
  if has_touch { tab.add_touch_screen() }
  tab.visit("/")

  var places = Map<(Int, Int), BoundingBox>()
  for tool in ["Elm", "Look"] {
    tab.click(tool)
    if tool == "Look" {
      tab.press("tab")
      tab.focus(css("canvas"))
      expect tab.is_visible(css(".keys"))
    }

    for (width, height) in windows() {
      tab.resize(width, height)
      sheet = sheet_box(tab, width, height)
      expect places.get_or_insert((width, height), sheet) == sheet
      expect sheet.height > F64(height) * 0.6 - timeline_height
      for box in control_boxes(tab) {
        expect not box.overlaps(sheet) and box.x >= 0.0 and box.x + box.width <= F64(width)
      }

      parts = tab.bounding_boxes(css(".dock button, .wild, .track, .clock, hgroup, .census"))
      for k, part in parts { expect not parts[..k].any(other => other.overlaps(part)) }
      expect_no_lone_button(tab)
    }
  }

  full_size = (1376, if has_touch { 960 } else { 952 })
  expect places.get(full_size) is some(box) and (box.x.round(), box.y.round()) == (8.0, 56.0)
}

test "a finger and the keyboard reach each of the story's controls, and the clock moves nothing" {
  set_time_limit(1200s)
  talk = first_sheet(has_touch: true)
  tab = copy talk.tab
  talk.click("Wild beetles")
  talk.click("Wild beetles")
  talk.click("Undo")

  // A button's name alone would match its tooltip too.
  (undo, redo, copy_link) =
    (role(:button, "Undo"), role(:button, "Redo"), role(:button, "Copy link"))

  for (width, height) in [(360, 640), (640, 360), (800, 500), (1376, 912)] {
    tab.resize(width, height, pixel_ratio: 0.25)
    wait(250ms)
    (sheet, track) = (sheet_box(tab, width, height), tab.bounding_box("Timeline"))
    expect track.width > 180.0
    tab.focus(css("canvas"))
    for control in [undo, redo, "Timeline", copy_link] {
      tab.press("tab")
      expect tab.is_focused(control)
    }

    for control in ["Timeline", "Redo", "Undo", "Copy link"] {
      tab.tap(if control == "Timeline" { control } else { role(:button, control) })
      wait(250ms)
      match control {
        "Timeline" => expect talk.clock() == "0:12 of 0:24"
        "Redo" => expect tab.is_disabled(redo)
        "Undo" => expect tab.is_enabled(redo)
        else => expect tab.is_visible("The link is copied.")
      }

      expect sheet_box(tab, width, height) == sheet and tab.bounding_box("Timeline") == track
    }
  }
}

test "a clock with more digits moves neither the sheet nor the slider" {
  set_time_limit(1200s)
  var story = Story(Outset { seed: 1, welcomes_wild: false })
  story.reach(59 * 3600)
  talk = Talk("/#{link.write(Place { story, tick: 0 })}")
  tab = copy talk.tab
  for (width, height) in [(360, 640), (640, 360), (800, 500), (1376, 912)] {
    tab.resize(width, height, pixel_ratio: 0.25)
    talk.go_to(1)
    (sheet, track) = (sheet_box(tab, width, height), tab.bounding_box("Timeline"))
    talk.go_to(608)
    expect talk.clock() == "10:08 of 59:00"
    expect sheet_box(tab, width, height) == sheet and tab.bounding_box("Timeline") == track
  }
}
