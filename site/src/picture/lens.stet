// Where the sheet appears in the window. Window positions are in CSS pixels.
import shading { Vec2, clamp, vec2 }
import ../rules/outline { sheet_size }

// The whole sheet keeps at least this far from the window's edges.
const margin = vec2(8, 56)
const most_zoom = 8

// How much of the window's height the heading and the tools take up.
pub data Bars { top: F32 = 0, bottom: F32 = 0 }

// The corners of the part of a window that's left for the sheet.
fn clearing(window: Vec2, bars: Bars) -> (Vec2, Vec2) {
  (margin.max(vec2(0, bars.top)), window - margin.max(vec2(0, bars.bottom)))
}

// `focus` is the point of the sheet that's in the middle of the clearing, and `scale` is how many
// pixels a bit covers. In a tall window the sheet is turned a quarter clockwise, to stand on end.
pub data Lens { window: Vec2, bars: Bars, focus: Vec2, scale: F32, is_upright: Bool }

// Shows the whole sheet.
pub fn Lens.new(window: Vec2, bars: Bars = Bars {}) -> Lens {
  is_upright = window.y > window.x
  shown_size = if is_upright { vec2(sheet_size.y, sheet_size.x) } else { sheet_size }
  (top_left, bottom_right) = clearing(window, bars)
  room = (bottom_right - top_left).max(vec2(1, 1)) / shown_size
  Lens { window, bars, focus: sheet_size / 2, scale: min(room.x, room.y), is_upright }
}

fn Lens.least_scale(self) -> F32 { Lens(@window, bars: @bars).scale }

pub fn Lens.middle(self) -> Vec2 {
  (top_left, bottom_right) = clearing(@window, @bars)
  (top_left + bottom_right) / 2
}

// Magnifies the sheet, and carries what was at one pixel to another. The further out it's zoomed,
// the less it may stray from the middle.
pub fn Lens.follow(edit self, from: Vec2, to: Vec2, growth: F32) {
  (held, least) = (@to_sheet(from), @least_scale())
  @scale = clamp(@scale * growth, least, least * most_zoom)
  slack = sheet_size / 2 * (1 - least / @scale)
  @focus = (@focus + held - @to_sheet(to)).max(sheet_size / 2 - slack).min(sheet_size / 2 + slack)
}

// The nearest pixel that's clear of the margins and the bars.
pub fn Lens.within_margins(self, pixel: Vec2) -> Vec2 {
  (top_left, bottom_right) = clearing(@window, @bars)
  pixel.max(top_left).min(bottom_right)
}

pub fn Lens.can_zoom_in(self) -> Bool { @scale < @least_scale() * most_zoom }
pub fn Lens.can_zoom_out(self) -> Bool { @scale > @least_scale() }

// Scrolling in and then out by as much can leave a rounding error, which nobody could see.
pub fn Lens.is_magnified(self) -> Bool { @scale > @least_scale() * 1.0001 }

pub fn Lens.to_sheet(self, pixel: Vec2) -> Vec2 {
  offset = (pixel - @middle()) / @scale
  @focus + if @is_upright { vec2(offset.y, -offset.x) } else { offset }
}

pub fn Lens.to_window(self, point: Vec2) -> Vec2 {
  offset = (point - @focus) * @scale
  @middle() + if @is_upright { vec2(-offset.y, offset.x) } else { offset }
}
