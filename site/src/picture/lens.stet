// Where the sheet appears in the window. Window positions are in CSS pixels.
import shading { Vec2, clamp, vec2 }
import ../rules/outline { sheet_size }

// The window's top and bottom are kept clear of the sheet, for the title and the tools.
const margin = vec2(8, 56)
const most_zoom = 8

// `focus` is the point of the sheet that's in the middle of the window, and `scale` is how many
// pixels a bit covers. In a tall window the sheet is turned a quarter clockwise, to stand on end.
pub data Lens { window: Vec2, focus: Vec2, scale: F32, is_upright: Bool }

// Shows the whole sheet.
pub fn Lens.new(window: Vec2) -> Lens {
  is_upright = window.y > window.x
  shown_size = if is_upright { vec2(sheet_size.y, sheet_size.x) } else { sheet_size }
  room = (window - margin * 2).max(vec2(1, 1)) / shown_size
  Lens { window, focus: sheet_size / 2, scale: min(room.x, room.y), is_upright }
}

// Magnifies the sheet, and carries what was at one pixel to another. The further out it's zoomed,
// the less it may stray from the middle.
pub fn Lens.follow(edit self, from: Vec2, to: Vec2, growth: F32) {
  (held, least) = (@to_sheet(from), Lens(@window).scale)
  @scale = clamp(@scale * growth, least, least * most_zoom)
  slack = sheet_size / 2 * (1 - least / @scale)
  @focus = (@focus + held - @to_sheet(to)).max(sheet_size / 2 - slack).min(sheet_size / 2 + slack)
}

// The nearest pixel that's clear of the margins.
pub fn Lens.within_margins(self, pixel: Vec2) -> Vec2 { pixel.max(margin).min(@window - margin) }

pub fn Lens.can_zoom_in(self) -> Bool { @scale < Lens(@window).scale * most_zoom }
pub fn Lens.can_zoom_out(self) -> Bool { @scale > Lens(@window).scale }

// Scrolling in and then out by as much can leave a rounding error, which nobody could see.
pub fn Lens.is_magnified(self) -> Bool { @scale > Lens(@window).scale * 1.0001 }

pub fn Lens.to_sheet(self, pixel: Vec2) -> Vec2 {
  offset = (pixel - @window / 2) / @scale
  @focus + if @is_upright { vec2(offset.y, -offset.x) } else { offset }
}

pub fn Lens.to_window(self, point: Vec2) -> Vec2 {
  offset = (point - @focus) * @scale
  @window / 2 + if @is_upright { vec2(-offset.y, offset.x) } else { offset }
}
