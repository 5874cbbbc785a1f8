import ../exhibit { Exhibit, drawn_story, elm_story }

// A pointer is never far from the sheet, so these are sevenths of a bit, up to some 4,700 bits.
type Sketch =
  | tunnel(Species, i16, i16)
  | extend(i16, i16)
  | finish
  | knot(i16, i16)
  | wild(Bool)
  | close(Bool)

fn point(x: i16, y: i16) -> Vec2 { vec2(F32(x), F32(y)) / 7 }

table act_of(sketch: Sketch) -> Act {
  :tunnel(species, x, y) => :start_tunnel(species, point(x, y))
  :extend(x, y)          => :extend_tunnel(point(x, y))
  :finish                => :finish_tunnel
  :knot(x, y)            => :add_knot(point(x, y))
  :wild(is_on)           => :welcome_wild(is_on)
  :close(is_on)          => :close(is_on)
}

test "any story reads back as it was written" (
  outset: Outset,
  sketches: List<(u16, Sketch)>,
  tick: u32,
) {
  var story = Story(outset)
  for (gap, sketch) in sketches {
    story.end_with(Deed { tick: story.end + gap, act: act_of(sketch) })
  }

  story.reach(tick)
  place = Place { story, tick }
  expect read(write(place)) == place
}

test "a link opens on the same moment, with nothing to undo, and goes on to the same end" {
  var mine = if each(true, false) { elm_story() } else { drawn_story() }
  at_end = copy mine.scene()
  mine.carry_out(:wind_to(each(2117, 3000)))
  place = read(write(mine.reel.place())) else panic("the link is damaged")

  var theirs = Exhibit.telling(place.story)
  theirs.carry_out(:wind_to(place.tick))
  expect theirs.scene() == mine.scene() and not theirs.can_undo() and not theirs.is_touched
  theirs.carry_out(:wind_to(4800))
  expect theirs.scene() == at_end
}

test "a link that was made when links began still opens" {
  expect read("story=AQECAMAlwCXkClcApANUAICJRAAA4UMAAEbdEgj_") == elm_story().reel.place()
}

test "a link is refused wherever it's cut, and whichever character is changed or lost" {
  link = write(elm_story().reel.place())
  for at in 0..link.size {
    (before, after) = (link.first_bytes(at), link.bytes[at + 1..].utf8_lossy())
    expect read(before) is none and read(before + after) is none
    for other in ["A", "z", "_", "%", "é"] {
      expect before + other + after == link or read(before + other + after) is none
    }
  }
}

fn forged(body: [u8]) -> Text {
  var bytes: List<u8> = body
  bytes.put_le32(crc.crc32(0, body))
  prefix + codec.base64_url(bytes)
}

test "a forged link is refused if it's no story, though its checksum is right" {
  expect read(forged([1, 1, 2, 0, 5, 9, 9, 'F'])) is not none
  expect read(forged([2, 1, 2, 0, 5, 9])) is none
  expect read(forged([1, 1, 2, 0, 10, 9])) is none
  expect read(forged([1, 1, 2, 0, 5, 9, 10, 'F'])) is none
  expect read(forged([1, 1, 2, 0, 5, 9, 9, 'X'])) is none
  for x in [F32.nan(), F32.infinity(), 1e9] {
    var story = Story(Outset { seed: 1 })
    story.end_with(Deed { tick: 0, act: :extend_tunnel(vec2(x, 0)) })
    expect read(write(Place { story, tick: 0 })) is none
  }
}
