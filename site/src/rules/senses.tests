import shading { vec2 }
import ./disc { Disc }

test "the ways fan out evenly, and left is anticlockwise" {
  ways = [Way.hard_left, :left, :bear_left, :ahead, :bear_right, :right, :hard_right]
  expect ways.map(way => (feeler_angle(way.feeler) * 100).round()) == [-90, -60, -30, 0, 30, 60, 90]
}

test "room counts the nearest feelers most, and both sides alike" {
  rooms = List.filled_by(feeler_count, only => {
    room_toward(:ahead, List.filled_by(feeler_count, feeler => if feeler == only { 1 } else { 0 }))
  })

  expect rooms == [0, 0, 0, 1, 2, 3, 4, 5, 6, 7, 6, 5, 4, 3, 2, 1, 0, 0, 0]
}

// The feelers start a bit beyond the head's rim, so trigonometry says where each meets the edge.
test "each feeler measures the bark as far as a straight edge, whichever way the head faces" {
  sheet = Sheet((x, _) => x < 410)
  for (heading, radius) in [(0.0, 1.15), (1.0, 3.7), (-2.0, 2.0), (3.1, 3.0), (7.0, 1.5)] {
    expected = List.filled_by(19, feeler => {
      across = (heading + F64(feeler - 9) * 0.3).cos()
      if across <= 0.0 { 16 } else { (9.5 / across - radius - 1.0).ceil().to_int_clamped(0, 16) }
    })

    expect feel(sheet, vec2(400.5, 400.5), F32(heading), F32(radius)) == expected
  }
}

test "a feeler stops at a gallery, and doesn't count the bark beyond it" {
  var sheet = Sheet((_, _) => true)
  expect sheet.begin_gallery(Disc(vec2(410.5, 400.5), 1), 100) is not none
  expect feel(sheet, vec2(400.5, 400.5), 0, 1)
    == [16, 16, 16, 16, 16, 16, 16, 16, 16, 7, 16, 16, 16, 16, 16, 16, 16, 16, 16]
}
