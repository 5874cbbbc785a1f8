// The points of a stroke, packed for a link. Each is written as its distance from the one before,
// in a code that gives small numbers few binary digits.
import leb128
import cursor/bits { Reader, Writer }
import ./spot { Coordinate, Spot }

// `gap` is the ticks since the deed before.
pub data Move { gap: Size, to: Spot }

pub type Garbled {}

// In Exp-Golomb's code, a number below 2 to the power of the order takes `order + 1` digits, and
// each doubling takes two more.
const order_digits = 5
type Order = Int where 0 <= it < 1 << order_digits

// Most moves go less than 8 spots each way. The gaps' order depends on how slow the hand was.
const distance_order = 4

pub fn pack(moves: [Move]) -> List<u8> {
  gap_order = cheapest_order(moves.map(move => move.gap))
  var output = Writer(), from = Spot { x: 0, y: 0 }
  output.put(gap_order, order_digits)
  for move in moves {
    put_number(edit output, move.gap, gap_order)
    for distance in [move.to.x - from.x, move.to.y - from.y] {
      put_number(edit output, Int(leb128.zigzag(distance)), distance_order)
    }

    from = move.to
  }

  output.finish()
}

pub fn unpack(bytes: [u8]) -> List<Move> {
  claim never panics

  var input = bits.reader(bytes), moves = List<Move>(), at = Spot { x: 0, y: 0 }
  gap_order = input.unsigned(order_digits)

  // A move takes more than a byte, and less than that is left over at the end.
  while input.remaining() >= 8 {
    gap = get_number(edit input, gap_order)
    at.x = get_coordinate(edit input, at.x)
    at.y = get_coordinate(edit input, at.y)
    moves.push(Move { gap, to: at })
  }

  moves
}

fn cheapest_order(numbers: [Size]) -> Order {
  var best: Order = 0
  for order in 1..1 << order_digits {
    if digits_for(numbers, order) < digits_for(numbers, best) { best = order }
  }

  best
}

fn digits_for(numbers: [Size], order: Order) -> Int {
  numbers.sum(number => 2 * (number + (1 << order)).bit_width() - order - 1)
}

// The zeros at the start say how many digits follow.
fn put_number(edit output: Writer, number: Size, order: Order) {
  raised = number + (1 << order)
  width = raised.bit_width() - 1
  output.unary(u32(width - order))
  for place in reverse 0..width { output.put(raised >> place, 1) }
}

fn get_number(edit input: Reader, order: Order) -> Size {
  zeros = input.unary()
  if zeros > 56 - order { fail Garbled {} }
  raised = (1 << (zeros + order)) + input.unsigned(zeros + order)
  Size.of(raised - (1 << order)) else fail Garbled {}
}

fn get_coordinate(edit input: Reader, from: Coordinate) -> Coordinate {
  distance = leb128.from_zigzag(u64(get_number(edit input, distance_order)))
  Coordinate.of(from + distance) else fail Garbled {}
}
