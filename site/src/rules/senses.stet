// How a larva feels for uneaten bark, and which way that makes it turn.
import shading { Vec2, direction }
import ./sheet { Sheet }

// The feelers fan out evenly on both sides of straight ahead, and reach this many bits.
pub const feeler_count = 19
pub const feeler_reach = 16
const feeler_gap: F32 = 0.3

// The ways that a larva can turn, straightest first. Each faces along one feeler.
pub table Way | feeler: Int {
  ahead       | 9
  bear_left   | 8
  bear_right  | 10
  left        | 7
  right       | 11
  hard_left   | 6
  hard_right  | 12
}

// The same turn, to the other side.
pub spec fn Way.mirrored(self) -> Way {
  claim result.feeler == twin_of(@feeler)

  match self {
    :ahead => :ahead
    :bear_left => :bear_right
    :bear_right => :bear_left
    :left => :right
    :right => :left
    :hard_left => :hard_right
    :hard_right => :hard_left
  }
}

// The feeler that points as far to the other side.
spec fn twin_of(feeler: Int) -> Int { feeler_count - 1 - feeler }

// How far a feeler points from straight ahead, in radians clockwise.
pub fn feeler_angle(feeler: Int) -> F32 { F32(feeler - feeler_count / 2) * feeler_gap }

// For each feeler, how many bits of uneaten bark lie beyond a head of this radius.
pub fn feel(sheet: Sheet, head: Vec2, heading: F32, radius: F32) -> List<Int> {
  claim result.size == feeler_count

  List.filled_by(feeler_count, feeler => {
    toward = direction(heading + feeler_angle(feeler))
    bark_along(sheet, head + toward * (radius + 1), toward, feeler_reach)
  })
}

// How many bits of uneaten bark lie in an unbroken line, up to `reach`.
pub fn bark_along(sheet: Sheet, from: Vec2, toward: Vec2, reach: Int) -> Int {
  claim if reach >= 0 { 0 <= result <= reach }
  claim every distance in 0..result { sheet.under(from + toward * F32(distance)) is :bark }
  claim result == reach or sheet.under(from + toward * F32(result)) is not :bark

  for distance in 0..reach {
    if sheet.under(from + toward * F32(distance)) is not :bark { return distance }
  }

  reach
}

// The room in one direction is what the feelers around it find, and the nearest count most. They
// reach a little behind the shoulders, or a larva wouldn't notice a sibling that's level with it.
pub fn room_toward(way: Way, felt: [Int]) -> Int {
  require felt.size == feeler_count
  claim result == sensed_room(way, felt)

  var room = 0
  for offset in -6..=6 { room += felt[way.feeler + offset] * (7 - offset.abs()) }
  room
}

// The feeler that a way faces along counts seven times, and each further pair counts once less.
pub spec fn sensed_room(way: Way, felt: [Int]) -> Int {
  opaque

  require felt.size == feeler_count

  feeler = way.feeler
  7 * felt[feeler]
    + 6 * (felt[feeler - 1] + felt[feeler + 1])
    + 5 * (felt[feeler - 2] + felt[feeler + 2])
    + 4 * (felt[feeler - 3] + felt[feeler + 3])
    + 3 * (felt[feeler - 4] + felt[feeler + 4])
    + 2 * (felt[feeler - 5] + felt[feeler + 5])
    + 1 * (felt[feeler - 6] + felt[feeler + 6])
}

// A larva senses no more on one side than on the other.
pub proof fn neither_side_is_favored(way: Way, felt: [Int]) {
  require felt.size == feeler_count
  claim feeler_angle(way.mirrored().feeler) == -feeler_angle(way.feeler)
  claim sensed_room(way.mirrored(), felt.reversed()) == sensed_room(way, felt)
}

// If each feeler on one side finds more bark than its twin, a turn to that side has more room than
// the same turn to the other.
pub proof fn more_bark_is_more_sensed_room(way: Way, felt: [Int]) {
  require felt.size == feeler_count and way != :ahead
  require every feeler in 0..feeler_count {
    if (feeler - Way.ahead.feeler) * (way.feeler - Way.ahead.feeler) > 0 {
      felt[feeler] > felt[twin_of(feeler)]
    }
  }

  claim sensed_room(way, felt) > sensed_room(way.mirrored(), felt)
}

// Which of several ways has the most room, where a way that's blocked has none. The earliest wins a
// tie, so a larva with room all round goes straight on.
pub fn roomiest(rooms: [Int?]) -> Size? {
  claim (result is none) == every room in rooms { room is none }
  claim if result is some(best) {
    best < rooms.size and rooms[best] is some(most) and every way, room in rooms {
      if room is some(amount) { amount < most or (amount == most and best <= way) }
    }
  }

  var best: Size? = none, most = 0
  for way, room in rooms {
    if room is some(amount) and (best is none or amount > most) { (best, most) = (way, amount) }
  }

  best
}
