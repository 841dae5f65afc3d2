// Reads the pixels of a PNG that a canvas has made, so that a test can look at a download.
import test_tabs { TestColor }
import cursor/low_bits { Reader }

// Each row of `bytes` begins with the number of its filter.
pub type Picture { width: Int, channels: Int, bytes: List<u8> }

pub fn Picture.color_at(self, x: Int, y: Int) -> TestColor {
  at = y * (@width * @channels + 1) + 1 + x * @channels
  alpha = if @channels == 4 { Int(@bytes[at + 3]) } else { 255 }
  TestColor { r: @bytes[at], g: @bytes[at + 1], b: @bytes[at + 2], a: alpha }
}

pub fn decode(file: [u8]) -> Picture {
  (bit_depth, color_type, interlacing) = (file[24], file[25], file[28])
  expect bit_depth == 8 and color_type is 2 | 6 and interlacing == 0
  (width, channels) = (number_at(file, 16), if color_type == 6 { 4 } else { 3 })

  var compressed = List<u8>(), chunk = 8
  while chunk < file.size {
    end = chunk + 8 + number_at(file, chunk)
    if file[chunk + 4..chunk + 8] == "IDAT".bytes { compressed.extend(file[chunk + 8..end]) }
    chunk = end + 4
  }

  var bytes = inflate(compressed[2..])
  unfilter(edit bytes, width * channels + 1, channels)
  Picture { width, channels, bytes }
}

fn number_at(file: [u8], at: Int) -> Int { file.be32(at) else panic("the file is cut short") }

// Each byte is stored as its difference from a guess, which is made from the pixels before it.
fn unfilter(edit bytes: List<u8>, row_size: Int, channels: Int) {
  for row in 0..bytes.size by row_size {
    for at in row + 1..row + row_size {
      has_left = at > row + channels
      left = if has_left { Int(bytes[at - channels]) } else { 0 }
      above = if row > 0 { Int(bytes[at - row_size]) } else { 0 }
      corner = if has_left and row > 0 { Int(bytes[at - row_size - channels]) } else { 0 }
      bytes[at] = u8.wrap(bytes[at] + guess(bytes[row], left, above, corner))
    }
  }
}

fn guess(filter: u8, left: Int, above: Int, corner: Int) -> Int {
  match filter {
    0 => 0
    1 => left
    2 => above
    3 => (left + above) / 2
    4 => [left, above, corner].sorted_by(it => (left + above - corner - it).abs())[0]
    else => panic("there's no such filter")
  }
}

// Undoes DEFLATE (RFC 1951).
fn inflate(compressed: [u8]) -> List<u8> {
  var bits = low_bits.reader(compressed), bytes = List<u8>()
  loop {
    is_last = bits.unsigned(1) == 1
    match bits.unsigned(2) {
      0 => copy_block(edit bits, edit bytes)
      1 => inflate_block(fixed_codes(), edit bits, edit bytes)
      2 => inflate_block(read_codes(edit bits), edit bits, edit bytes)
      else => panic("there's no such kind of block")
    }

    if is_last { return bytes }
  }
}

fn copy_block(edit bits: Reader, edit bytes: List<u8>) {
  _ = bits.align()
  size = bits.unsigned(16)
  expect size + bits.unsigned(16) == 0xffff
  for _ in 0..size { bytes.push(u8(bits.unsigned(8))) }
}

fn inflate_block(codes: (Code, Code), edit bits: Reader, edit bytes: List<u8>) {
  (symbols, distances) = codes
  loop {
    symbol = symbols.next(edit bits)
    if symbol == 256 { return }
    if symbol < 256 {
      bytes.push(u8(symbol))
      continue
    }

    length = if symbol == 285 { 258 } else { 3 + read_span(edit bits, symbol - 257, 4) }
    distance = 1 + read_span(edit bits, distances.next(edit bits), 2)
    for _ in 0..length { bytes.push(bytes[bytes.size - distance]) }
  }
}

// Lengths and distances come in groups, each of which takes one more bit than the one before.
fn read_span(edit bits: Reader, symbol: Int, group_size: Int) -> Int {
  if symbol < 2 * group_size { return symbol }
  extra = symbol / group_size - 1
  ((group_size + symbol % group_size) << extra) + bits.unsigned(extra)
}

// A Huffman code, as its symbols of one bit, its symbols of two, and so on.
type Code { by_length: List<List<Int>> }

fn Code.new(lengths: [Int]) -> Code {
  var by_length = List.filled(15, List<Int>())
  for symbol, length in lengths {
    if length > 0 { by_length[length - 1].push(symbol) }
  }

  Code { by_length }
}

fn Code.next(self, edit bits: Reader) -> Int {
  var rank = 0
  for symbols in @by_length {
    rank = rank * 2 + bits.unsigned(1)
    if rank < symbols.size { return symbols[rank] }
    rank -= symbols.size
  }

  panic("there's no such symbol")
}

fn fixed_codes() -> (Code, Code) {
  lengths = List.filled(144, 8) + List.filled(112, 9) + List.filled(24, 7) + List.filled(8, 8)
  (Code(lengths), Code(List.filled(30, 5)))
}

const header_order = [16, 17, 18, 0, 8, 7, 9, 6, 10, 5, 11, 4, 12, 3, 13, 2, 14, 1, 15]

fn read_codes(edit bits: Reader) -> (Code, Code) {
  symbol_count = 257 + bits.unsigned(5)
  distance_count = 1 + bits.unsigned(5)
  var header_lengths = List.filled(header_order.size, 0)
  for i in 0..4 + bits.unsigned(4) { header_lengths[header_order[i]] = bits.unsigned(3) }

  header = Code(header_lengths)
  var lengths = List<Int>()
  while lengths.size < symbol_count + distance_count {
    match header.next(edit bits) {
      16 => lengths.grow_by(3 + bits.unsigned(2), lengths[lengths.size - 1])
      17 => lengths.grow_by(3 + bits.unsigned(3), 0)
      18 => lengths.grow_by(11 + bits.unsigned(7), 0)
      length => lengths.push(length)
    }
  }

  (Code(lengths[..symbol_count]), Code(lengths[symbol_count..]))
}
