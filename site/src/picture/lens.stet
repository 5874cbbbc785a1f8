// Where the sheet appears in the window. Window positions are in CSS pixels.
import shading { Vec2, vec2 }
import ../rules/outline { sheet_size }

// The window's top and bottom are kept clear of the sheet, for the title and the tools.
const margin = vec2(8, 56)

// `focus` is the point of the sheet that's in the middle of the window, and `scale` is how many
// pixels a bit covers. In a tall window the sheet stands on end.
pub data Lens { window: Vec2, focus: Vec2, scale: F32, is_upright: Bool }

// Shows the whole sheet.
pub fn Lens.new(window: Vec2) -> Lens {
  is_upright = window.y > window.x
  room = flip_if(is_upright, (window - margin * 2).max(vec2(1, 1))) / sheet_size
  Lens { window, focus: sheet_size / 2, scale: min(room.x, room.y), is_upright }
}

fn flip_if(is_upright: Bool, point: Vec2) -> Vec2 {
  if is_upright { vec2(point.y, point.x) } else { point }
}

pub fn Lens.to_sheet(self, pixel: Vec2) -> Vec2 {
  @focus + flip_if(@is_upright, pixel - @window / 2) / @scale
}

pub fn Lens.to_window(self, point: Vec2) -> Vec2 {
  @window / 2 + flip_if(@is_upright, point - @focus) * @scale
}
