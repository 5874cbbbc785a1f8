// The keyboard's sight starts in the middle of the sheet, and here an arrow moves it 8 bits.
import shading { vec2 }
import test_tabs { css }
import ./visit { Visit, is_bark, is_dark }
import ./words

with test_tabs

test "the keyboard alone can draw a mother's tunnel" {
  set_time_limit(1200s)
  var visit = Visit()
  expect not visit.tab.is_visible(css(".sight"))
  visit.press("tab")
  expect visit.tab.is_focused(css("canvas")) and visit.tab.is_visible(css(".sight"))

  // Letting go of Shift ends the tunnel, so the next move draws nothing.
  visit.press("up", times: 8)
  visit.tab.key_down("shift")
  visit.press("right", times: 6)
  visit.tab.key_up("shift")
  visit.press("right", times: 4)
  ring = visit.tab.bounding_box(css(".sight"))
  expect (ring.x + ring.width / 2.0, ring.y + ring.height / 2.0) == (768.0, 392.0)

  visit.pass(3s)
  expect is_dark(visit.color_at(vec2(682, 336))) and is_dark(visit.color_at(vec2(705, 336)))
  expect is_bark(visit.color_at(vec2(680, 380))) and is_bark(visit.color_at(vec2(745, 336)))
}

fn Visit.choose_by_keys(self, tool: Tool) {
  @press("tab")
  @tab.press_in(words.tool_name(tool), "enter")
  @tab.focus(css("canvas"))
}

test "each tool does by the keyboard what it does by a tap" {
  set_time_limit(1200s)
  var visit = Visit()
  for tool in [Tool.knot, Tool.beetle(:spruce), Tool.look] {
    visit.choose_by_keys(tool)
    match tool {
      :knot => {
        visit.press("enter")
        visit.look()
        expect visit.color_at(vec2(680, 400)).g < 100
        visit.press("up", times: 12)
      }
      :beetle(species) => {
        visit.press("space")
        visit.twin.carry_out(:start_tunnel(species, vec2(680, 304)))
        visit.twin.carry_out(:finish_tunnel)
        visit.pass(2s)
        arms = visit.twin.world().mothers.filter(mother => mother.species == species)
        expect arms.size >= 3 and arms.all(arm => is_dark(visit.color_at(arm.trail[35])))
      }
      :look => {
        visit.press("left")
        visit.look()
        expect visit.tab.texts(css(".field-note h2")) == ["Spruce engraver nursery"]
      }
    }
  }
}

test "the keyboard zooms in on its sight, and pushes the sheet along at the window's edge" {
  set_time_limit(1200s)
  var visit = Visit()
  (aimed, tunnel) = (vec2(680, 480), visit.twin.world().mothers[0].trail[130])
  visit.press("tab")
  visit.press("down", times: 10)
  visit.press("+")
  visit.look()
  zoomed = aimed + (tunnel - aimed) * 2
  expect is_dark(visit.color_at(zoomed))

  // The sight stops at the sheet's lowest row, after 40 of these.
  visit.press("down", times: 45)
  visit.look()
  expect is_dark(visit.color_at(zoomed - vec2(0, 40)))

  visit.press("0")
  visit.look()
  expect is_dark(visit.color_at(tunnel))
}
