// The keyboard's sight starts in the middle of the sheet, and here an arrow moves it 8 bits.
import shading { vec2 }
import test_tabs { css }
import ./visit { Visit, is_bark, is_dark }

with test_tabs

test "the keyboard alone can draw a mother's tunnel" {
  set_time_limit(1200s)
  var visit = Visit()
  expect not visit.tab.is_visible(css(".sight"))
  visit.press("tab")
  expect visit.tab.is_focused(css("canvas")) and visit.tab.is_visible(css(".sight"))

  // Letting go of Shift ends the tunnel, so the next move draws nothing.
  visit.press("up", times: 8)
  visit.tab.key_down("shift")
  visit.press("right", times: 6)
  visit.tab.key_up("shift")
  visit.press("right", times: 4)
  sight = visit.tab.bounding_box(css(".sight"))
  expect (sight.x + sight.width / 2.0, sight.y + sight.height / 2.0) == (768.0, 392.0)

  visit.pass(3s)
  expect is_dark(visit.color_at(vec2(682, 336))) and is_dark(visit.color_at(vec2(705, 336)))
  expect is_bark(visit.color_at(vec2(680, 380))) and is_bark(visit.color_at(vec2(745, 336)))
}
