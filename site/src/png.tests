// Reads a PNG, so that a test can look at the very file that was saved. This copy of Stet has no
// library for that. It takes only what a canvas writes: four bytes to a pixel, not interlaced.
import test_tabs { TestColor }
import cursor/low_bits { Reader }

const pixel_size = 4

pub type Image { pub readonly width: Int, pub readonly height: Int, pixels: List<u8> }

pub fn Image.new(file: [u8]) -> Image {
  expect file[1..4] == "PNG".bytes and file[24..29] == [8, 6, 0, 0, 0]
  (width, height) = (number_at(file, 16), number_at(file, 20))

  var compressed = List<u8>(), at = 8
  while at < file.size {
    size = number_at(file, at)
    if file[at + 4..at + 8] == "IDAT".bytes { compressed.extend(file[at + 8..at + 8 + size]) }
    at += size + 12
  }

  Image { width, height, pixels: unfilter(inflate(compressed[2..]), width * pixel_size) }
}

pub fn Image.color_at(self, x: Int, y: Int) -> TestColor {
  pixel = @pixels.chunk(y * @width + x, pixel_size)
  TestColor { r: pixel[0], g: pixel[1], b: pixel[2], a: pixel[3] }
}

fn number_at(file: [u8], at: Int) -> Int { file.be32(at) else panic("the file is cut short") }

// Each row names a way to guess a byte from its neighbors, and holds the errors of those guesses.
fn unfilter(rows: [u8], row_size: Int) -> List<u8> {
  var bytes = List<u8>()
  for y in 0..rows.size / (row_size + 1) {
    row = rows.chunk(y, row_size + 1)
    for x, error in row[1..] {
      (has_left, at) = (x >= pixel_size, bytes.size)
      left: Int = if has_left { bytes[at - pixel_size] } else { 0 }
      above: Int = if y > 0 { bytes[at - row_size] } else { 0 }
      corner: Int = if has_left and y > 0 { bytes[at - row_size - pixel_size] } else { 0 }
      bytes.push(u8.wrap(guess(row[0], left, above, corner) + error))
    }
  }

  bytes
}

fn guess(filter: u8, left: Int, above: Int, corner: Int) -> Int {
  match filter {
    0 => 0
    1 => left
    2 => above
    3 => (left + above) / 2
    else => [left, above, corner].min_by(near => (left + above - corner - near).abs()) else 0
  }
}

// Undoes DEFLATE, as RFC 1951 describes it.
fn inflate(compressed: [u8]) -> List<u8> {
  var bits = low_bits.reader(compressed), bytes = List<u8>()
  loop {
    is_last = bits.unsigned(1) == 1
    match bits.unsigned(2) {
      0 => {
        _ = bits.align()
        for _ in 0..bits.unsigned(32) % 65536 { bytes.push(u8(bits.unsigned(8))) }
      }
      1 => inflate_block(edit bits, edit bytes, fixed_codes())
      else => inflate_block(edit bits, edit bytes, read_codes(edit bits))
    }

    if is_last { return bytes }
  }
}

fn inflate_block(edit bits: Reader, edit bytes: List<u8>, codes: (Code, Code)) {
  loop {
    match codes.0.read(edit bits) {
      256 => return
      symbol if symbol < 256 => bytes.push(u8(symbol))
      symbol => {
        length = if symbol == 285 { 258 } else { 3 + read_span(edit bits, symbol - 257, 4) }
        distance = 1 + read_span(edit bits, codes.1.read(edit bits), 2)
        for _ in 0..length { bytes.push(copy bytes[bytes.size - distance]) }
      }
    }
  }
}

// Lengths and distances come in groups of symbols, each with one more extra bit than the last.
fn read_span(edit bits: Reader, symbol: Int, group: Int) -> Int {
  if symbol < group { return symbol }
  extra = symbol / group - 1
  ((group + symbol % group) << extra) + bits.unsigned(extra)
}

// A Huffman code, as the symbols that have each length of word.
type Code { symbols: List<List<Int>> }

fn Code.new(lengths: [Int]) -> Code {
  var symbols = List.filled(16, List<Int>())
  for symbol, length in lengths { symbols[length].push(symbol) }
  Code { symbols }
}

fn Code.read(self, edit bits: Reader) -> Int {
  var rank = 0
  for symbols in @symbols[1..] {
    rank = rank * 2 + bits.unsigned(1)
    if rank < symbols.size { return symbols[rank] }
    rank -= symbols.size
  }

  panic("no symbol has that word")
}

fn fixed_codes() -> (Code, Code) {
  lengths = List.filled(144, 8) + List.filled(112, 9) + List.filled(24, 7) + List.filled(8, 8)
  (Code(lengths), Code(List.filled(30, 5)))
}

fn read_codes(edit bits: Reader) -> (Code, Code) {
  (literals, distances) = (bits.unsigned(5) + 257, bits.unsigned(5) + 1)
  order = [16, 17, 18, 0, 8, 7, 9, 6, 10, 5, 11, 4, 12, 3, 13, 2, 14, 1, 15]
  var first_lengths = List.filled(order.size, 0)
  for symbol in order[..bits.unsigned(4) + 4] { first_lengths[symbol] = bits.unsigned(3) }

  code = Code(first_lengths)
  var lengths = List<Int>()
  while lengths.size < literals + distances {
    match code.read(edit bits) {
      16 => lengths.grow_by(bits.unsigned(2) + 3, copy lengths[lengths.size - 1])
      17 => lengths.grow_by(bits.unsigned(3) + 3, 0)
      18 => lengths.grow_by(bits.unsigned(7) + 11, 0)
      length => lengths.push(length)
    }
  }

  (Code(lengths[..literals]), Code(lengths[literals..]))
}
