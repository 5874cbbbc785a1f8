import ../exhibit { Exhibit, drawn_story, elm_story }

// A pointer is never far from the sheet, so these are sevenths of a bit, up to some 4,700 bits.
// A `move` is in half bits.
type Sketch =
  | tunnel(Species, i16, i16)
  | extend(i16, i16)
  | move(i16, i16)
  | finish
  | knot(i16, i16)
  | wild(Bool)
  | close(Bool)

fn point(x: i16, y: i16) -> Vec2 { vec2(F32(x), F32(y)) / 7 }

table act_of(sketch: Sketch) -> Act {
  :tunnel(species, x, y) => :start_tunnel(species, point(x, y))
  :extend(x, y)          => :extend_tunnel(point(x, y))
  :move(x, y)            => :extend_tunnel(vec2(F32(x), F32(y)) / 2)
  :finish                => :finish_tunnel
  :knot(x, y)            => :add_knot(point(x, y))
  :wild(is_on)           => :welcome_wild(is_on)
  :close(is_on)          => :close(is_on)
}

test "any story reads back as it was written" (
  outset: Outset,
  sketches: List<(u16, Sketch)>,
  tick: u32,
) {
  var story = Story(outset)
  for (gap, sketch) in sketches {
    story.end_with(Deed { tick: story.end + gap, act: act_of(sketch) })
  }

  story.reach(tick)
  place = Place { story, tick }
  expect read(write(place)) == place
}

test "a link opens on the same moment, with nothing to undo, and goes on to the same end" {
  var mine = if each(true, false) { elm_story() } else { drawn_story() }
  at_end = copy mine.scene()
  mine.carry_out(:wind_to(each(2117, 3000)))
  place = read(write(mine.reel.place())) else panic("the link is damaged")

  var theirs = Exhibit.telling(place.story)
  theirs.carry_out(:wind_to(place.tick))
  expect theirs.scene() == mine.scene() and not theirs.can_undo() and not theirs.is_touched
  theirs.carry_out(:wind_to(4800))
  expect theirs.scene() == at_end
}

test "a link that was made when links began still opens" {
  expect read("story=AQECAMAlwCXkClcApANUAICJRAAA4UMAAEbdEgj_") == elm_story().reel.place()
}

// This was copied when a story kept every move of the pointer. Its stroke begins with 24 small
// ones.
const unsimplified =
  "story=AQECAJAckBwAVwAAVAAAJUQAAMhDAANF3v0kRPT_yEMDRXj3JESf_8lDA0XR7CREuP7KQwNF690kRPj8y0"
    + "MDRcrKJEQV-sxDA0V1syREyPXNQwNF8ZckRMnvzkMDRUZ4JETQ589DA0V-VCREmN3QQwNFoiwkRNvQ0UMDRb8AJE"
    + "RTwdJDA0Xg0CNEvK7TQwNFE50jRNKY1EMDRWZlI0RTf9VDA0XrKSNE_WHWQwNFseoiRJBA10MDRcqnIkTMGthDA0"
    + "VKYSJEdPDYQwNFRBciREvB2UMDRc_JIUQUjdpDA0X-eCFEmFPbQwNF6yQhRJsU3EMDRazNIETpz9xDA0VbcyBETI"
    + "XdQwBFAAAWRAAA-kMARkbURMs"

test "a link whose stroke wasn't simplified grows as it did, and so does a new link to it" {
  place = read(unsimplified) else panic("the link is damaged")
  var exhibit = Exhibit.telling(place.story)
  exhibit.carry_out(:wind_to(place.tick))
  world = exhibit.world()
  expect place.story.deeds.size == 28 and world.mothers[0].at == vec2(602.6562, 496.41434)
  expect world.sheet.galleries.sum(gallery => gallery.eaten) == 20_577
  expect read(write(exhibit.reel.place())) == place
}

// Its moves are packed, and it's still being drawn.
fn packed_place() -> Place {
  var story = Story(Outset { seed: 1 })
  story.end_with(Deed { tick: 0, act: :start_tunnel(:ash, vec2(600.3, 400.7)) })
  for (tick, x, y) in [(0, 15, 0), (9, 21, -3), (20, 24, -8), (4000, -1300, 90)] {
    to = vec2(600, 400) + vec2(F32(x), F32(y)) / 2
    story.end_with(Deed { tick, act: :extend_tunnel(to) })
  }

  Place { story, tick: 20 }
}

test "a link that was made when moves were first packed still opens" {
  expect read("story=AQECABSgHwBUMxMWRJpZyEMBAFMQFAExwGUG8q-2QB8gApnGoKQaDRw") == packed_place()
}

test "a point at minus zero isn't packed as if it were zero" {
  var story = Story(Outset { seed: 1 })
  story.end_with(Deed { tick: 0, act: :extend_tunnel(vec2(-0.0, 3)) })
  place = read(write(Place { story, tick: 0 })) else panic("the link is damaged")
  expect place.story.shared_with(story) == 1
}

test "a link is refused wherever it's cut, and whichever character is changed or lost" {
  link = write(if each(true, false) { elm_story().reel.place() } else { packed_place() })
  for at in 0..link.size {
    (before, after) = (link.first_bytes(at), link.bytes[at + 1..].utf8_lossy())
    expect read(before) is none and read(before + after) is none
    for other in ["A", "z", "_", "%", "é"] {
      expect before + other + after == link or read(before + other + after) is none
    }
  }
}

fn forged(body: [u8]) -> Text {
  var bytes: List<u8> = body
  bytes.put_le32(crc.crc32(0, body))
  prefix + codec.base64_url(bytes)
}

test "a forged link is refused if it's no story, though its checksum is right" {
  expect read(forged([1, 1, 2, 0, 5, 9, 9, 'F'])) is not none
  expect read(forged([2, 1, 2, 0, 5, 9])) is none
  expect read(forged([1, 1, 2, 0, 10, 9])) is none
  expect read(forged([1, 1, 2, 0, 5, 9, 10, 'F'])) is none
  expect read(forged([1, 1, 2, 0, 5, 9, 9, 'X'])) is none
  expect read(forged([1, 1, 2, 0, 5, 9, 0, 'S', 2, 0b0000_0110, 0b0001_0000])) is not none
  expect read(forged([1, 1, 2, 0, 5, 9, 1, 'S', 2, 0b0000_0110, 0b0001_0000])) is none
  expect read(forged([1, 1, 2, 0, 5, 9, 0, 'S', 3, 0b0000_0110, 0b0001_0000])) is none
  expect read(forged([1, 1, 2, 0, 5, 9, 0, 'S', 3, 0b0000_0110, 0b0001_0000, 0])) is none
  late = pack([Move { gap: 10, to: Spot { x: 0, y: 0 } }])
  expect read(forged(concat([[1, 1, 2, 0, 5, 9, 0, 'S', u8(late.size)], late]))) is none
  for x in [F32.nan(), F32.infinity(), 1e9, 200_000] {
    var story = Story(Outset { seed: 1 })
    story.end_with(Deed { tick: 0, act: :extend_tunnel(vec2(x, 0)) })
    expect read(write(Place { story, tick: 0 })) is none
  }
}
