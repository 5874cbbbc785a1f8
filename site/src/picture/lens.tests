fn is_near(a: Vec2, b: Vec2) -> Bool { (a - b).length() < 0.01 }

test "the whole sheet fits a wide window and a tall one" {
  lens = Lens(each(vec2(1280, 800), vec2(390, 800)))
  for corner in [Vec2.zero(), sheet_size] {
    pixel = lens.to_window(corner)
    expect 0 < pixel.x < lens.window.x and 0 < pixel.y < lens.window.y
    expect is_near(lens.to_sheet(pixel), corner)
  }

  expect lens.scale > 0.4
}

test "the whole sheet lies between the bars, and goes back there after any zoom" (
  extra: (u8, u8),
  heights: (u8, u8),
  pinch: (u8, u8, u8),
) {
  window = vec2(F32(extra.0), F32(extra.1)) * 8 + 360
  bars = Bars { top: F32(heights.0) / 2, bottom: F32(heights.1) / 2 }
  var lens = Lens(window, bars: bars)
  lens.follow(window / 2, vec2(F32(pinch.0), F32(pinch.1)), 1 + F32(pinch.2) / 32)
  lens.follow(window / 2, window / 2, 0)
  expect lens == Lens(window, bars: bars)

  for corner in [Vec2.zero(), sheet_size] {
    pixel = lens.to_window(corner)
    expect 0 < pixel.x < window.x and bars.top - 0.01 < pixel.y < window.y - bars.bottom + 0.01
    expect is_near(lens.to_sheet(pixel), corner) and is_near(lens.within_margins(pixel), pixel)
  }
}

test "what's under a pinch stays under it" {
  var lens = Lens(each(vec2(1280, 800), vec2(390, 800)))
  held = lens.to_sheet(vec2(250, 300))
  lens.follow(vec2(250, 300), vec2(260, 320), 3)
  expect is_near(lens.to_sheet(vec2(260, 320)), held)
}

test "the sheet can't be lost, and zooming out shows all of it again" {
  whole = Lens(vec2(1280, 800))
  var lens = copy whole
  lens.follow(vec2(0, 0), vec2(1e6, -1e6), 1000)
  expect not lens.can_zoom_in() and 0 < lens.focus.x and lens.focus.y < sheet_size.y
  lens.follow(vec2(5, 5), vec2(5, 5), 0)
  expect lens == whole and not lens.can_zoom_out()
}

test "the sheet is magnified by the least scroll, and isn't after one as far back" {
  growth = F32(each(1..200)) * 0.0005 + 1
  var lens = Lens(vec2(1280, 800))
  lens.follow(vec2(250, 300), vec2(250, 300), growth)
  expect lens.is_magnified()
  lens.follow(vec2(250, 300), vec2(250, 300), 1 / growth)
  expect not lens.is_magnified()
}

test "in a tall window the sheet is turned a quarter clockwise, and not turned over" {
  lens = Lens(vec2(390, 800))
  (top_left, top_right) = (lens.to_window(Vec2.zero()), lens.to_window(vec2(sheet_size.x, 0)))
  expect top_left.x > 195 and top_left.y < 400
  expect top_right.x > 195 and top_right.y > 400
}

// A saved print shows the sheet as it is, so what's drawn on the screen has to be the same shape.
test "no window or zoom mirrors or stretches the sheet" (
  across: u8,
  down: u8,
  pinch: (u8, u8, u8),
) {
  var lens = Lens(vec2(F32(across), F32(down)) * 10 + 200)
  lens.follow(lens.window / 2, vec2(F32(pinch.0), F32(pinch.1)), 1 + F32(pinch.2) / 32)

  middle = lens.to_window(lens.focus)
  (right, below) = (lens.focus + vec2(100, 0), lens.focus + vec2(0, 100))
  (x_axis, y_axis) = (lens.to_window(right) - middle, lens.to_window(below) - middle)
  expect is_near(y_axis, vec2(-x_axis.y, x_axis.x))
  expect is_near(lens.to_sheet(middle + x_axis), right)
  expect is_near(lens.to_sheet(middle + y_axis), below)
}
