// A story and a moment of it, written as the part of an address that follows the #. A server never
// sees that part, so it can be as long as the strokes need. People keep their links, so a layout
// that would read one of them differently needs a new `version`.
import codec
import crc
import cursor { Cursor }
import leb128
import shading { Vec2, vec2 }
import ../rules/species { Species }
import ./moves { Move, pack, unpack }
import ./scene { Act, Outset, Wait }
import ./spot { Spot }
import ./story { Deed, Place, Story }

const prefix = "story="
const version: u8 = 1

// No pointer gets this many bits from the sheet, and drawing a route to there would hang the page.
const farthest: F32 = 100_000

type Damaged {}

pub fn write(place: Place) -> Text {
  story = place.story
  var bytes: List<u8> = [version, flag(story.outset.welcomes_wild)], tick = 0
  leb128.put_zigzag(edit bytes, story.outset.seed)
  for count in [story.outset.wait, place.tick, story.end] { leb128.put(edit bytes, u64(count)) }
  var run = List<Move>()
  for deed in story.deeds {
    if deed.act is :extend_tunnel(point) and Spot.at(point) is some(to) {
      run.push(Move { gap: deed.tick - tick, to })
    } else {
      put_run(edit bytes, replace(edit run, []))
      leb128.put(edit bytes, u64(deed.tick - tick))
      put_act(edit bytes, deed.act)
    }

    tick = deed.tick
  }

  put_run(edit bytes, run)
  bytes.put_le32(crc.crc32(0, bytes))
  prefix + codec.base64_url(bytes)
}

// Returns none if the text is damaged or cut short.
pub fn read(text: Str) -> Place? {
  claim never panics  // An address may hold anything.

  bytes = try codec.from_base64_exact(try text.strip_prefix(prefix), codec.base64_url_safe)
  if bytes.size < 4 { return none }
  body = bytes[..bytes.size - 4]
  if bytes.le32(body.size) != crc.crc32(0, body) { return none }
  var input = cursor.new(body)
  get_place(edit input) catch _ { return none }
}

fn get_place(edit input: Cursor) -> Place {
  if input.u8() != version { fail Damaged {} }
  (welcomes_wild, seed) = (get_flag(edit input), input.zigzag_varint())
  wait = Wait.of(input.varint_size()) else fail Damaged {}
  (tick, end) = (input.varint_size(), input.varint_size())

  var story = Story(Outset { seed, welcomes_wild, wait })
  while not input.is_at_end() {
    for (gap, act) in get_entry(edit input) {
      if gap > end - story.end { fail Damaged {} }
      story.end_with(Deed { tick: story.end + gap, act })
    }
  }

  story.reach(end)
  if tick > story.end { fail Damaged {} }
  Place { story, tick }
}

// A run of a stroke's moves is one entry. It has no gap of its own, since each move has one.
fn put_run(edit bytes: List<u8>, run: [Move]) {
  if run.is_empty() { return }
  bytes.extend([0, 'S'])
  cursor.put_length_prefixed(edit bytes, pack(run))
}

// One act or a run of them, each with the ticks since the one before.
fn get_entry(edit input: Cursor) -> List<(Size, Act)> {
  (gap, letter) = (input.varint_size(), input.u8())
  if (gap, letter) != (0, 'S') { return [(gap, get_act(edit input, letter))] }
  run = unpack(input.length_prefixed())
  run.map(move => (move.gap, Act.extend_tunnel(within_reach(move.to.point()))))
}

fn put_act(edit bytes: List<u8>, act: Act) {
  match act {
    :start_tunnel(species, at) => {
      put_point(edit bytes, 'T', at)
      bytes.push(u8(Int(species)))
    }
    :extend_tunnel(to) => put_point(edit bytes, 'E', to)
    :finish_tunnel => bytes.push('F')
    :add_knot(at) => put_point(edit bytes, 'K', at)
    :welcome_wild(are_welcome) => bytes.extend(['W', flag(are_welcome)])
    :close(is_closed) => bytes.extend(['C', flag(is_closed)])
  }
}

fn get_act(edit input: Cursor, letter: u8) -> Act {
  match letter {
    'T' => {
      at = get_point(edit input)
      :start_tunnel(Species.all.get(input.u8()) else fail Damaged {}, at)
    }
    'E' => :extend_tunnel(get_point(edit input))
    'F' => :finish_tunnel
    'K' => :add_knot(get_point(edit input))
    'W' => :welcome_wild(get_flag(edit input))
    'C' => :close(get_flag(edit input))
    else => fail Damaged {}
  }
}

// A point isn't rounded, since the least difference can send a larva another way.
fn put_point(edit bytes: List<u8>, letter: u8, point: Vec2) {
  bytes.push(letter)
  bytes.put_le32(point.x.bits())
  bytes.put_le32(point.y.bits())
}

fn get_point(edit input: Cursor) -> Vec2 {
  within_reach(vec2(F32.from_bits(input.le32()), F32.from_bits(input.le32())))
}

fn within_reach(point: Vec2) -> Vec2 {
  if not (point.x.abs() < farthest and point.y.abs() < farthest) { fail Damaged {} }
  point
}

fn flag(is_on: Bool) -> u8 {
  if is_on { 1 } else { 0 }
}

fn get_flag(edit input: Cursor) -> Bool { input.u8() != 0 }
