// Just enough of PNG and DEFLATE to look inside the pictures that a browser saves.
import codec
import cursor
import test_tabs { TestColor }
import cursor/low_bits { Reader }

pub type Image { pub readonly width: Int, pub readonly height: Int, bytes: List<u8> }

pub fn Image.color_at(self, x: Int, y: Int) -> TestColor {
  at = (y * @width + x) * 4
  TestColor { r: @bytes[at], g: @bytes[at + 1], b: @bytes[at + 2], a: @bytes[at + 3] }
}

pub fn read_png(file: [u8]) -> Image {
  var input = cursor.new(file), width = 0, height = 0, packed = List<u8>()
  expect codec.hex(input.bytes(8)) == "89504e470d0a1a0a"
  loop {
    size = input.be32()
    kind = input.bytes(4)
    if kind == "IEND".bytes { break }
    var chunk = cursor.new(input.bytes(size))
    _ = input.be32()
    if kind == "IDAT".bytes { packed.extend(chunk.rest) }
    if kind == "IHDR".bytes {
      (width, height) = (chunk.be32(), chunk.be32())
      expect chunk.rest == [8, 6, 0, 0, 0]  // This is 8-bit RGBA, and not interlaced.
    }
  }

  Image { width, height, bytes: unfilter(inflate(packed[2..]), width * 4) }
}

// Each row starts by saying how its bytes were guessed from those to their left and above them.
fn unfilter(rows: [u8], row_size: Int) -> List<u8> {
  var bytes = List<u8>()
  for row in rows.chunks(row_size + 1) {
    for k, error in row[1..] {
      (at, has_left, has_above) = (bytes.size, k >= 4, bytes.size >= row_size)
      left: Int = if has_left { bytes[at - 4] } else { 0 }
      above: Int = if has_above { bytes[at - row_size] } else { 0 }
      corner: Int = if has_left and has_above { bytes[at - row_size - 4] } else { 0 }
      nearest = [left, above, corner].min_by(byte => (left + above - corner - byte).abs())
        else panic("there are three")
      guesses = [0, left, above, (left + above) / 2, nearest]
      bytes.push(u8.wrap(guesses[row[0]] + error))
    }
  }

  bytes
}

// ## DEFLATE, from RFC 1951

// The symbol for each string of bits. A 1 is put in front of the string, to keep its length.
type Code = Map<Int, Int>

fn code_for(lengths: [Int]) -> Code {
  var code = Map<Int, Int>(), next = 1
  for wanted in 1..=15 {
    next *= 2
    for symbol, length in lengths {
      if length != wanted { continue }
      code[next] = symbol
      next += 1
    }
  }

  code
}

fn read_symbol(edit bits: Reader, code: Code) -> Int {
  var string = 1
  loop {
    string = string * 2 + bits.unsigned(1)
    if code.get(string) is some(symbol) { return symbol }
  }
}

fn inflate(packed: [u8]) -> List<u8> {
  var bits = low_bits.reader(packed), bytes = List<u8>()
  loop {
    is_last = bits.unsigned(1) == 1
    kind = bits.unsigned(2)
    if kind == 0 {
      _ = bits.align()
      for _ in 0..bits.unsigned(32) % 65_536 { bytes.push(u8(bits.unsigned(8))) }
    } else {
      (symbols, distances) = if kind == 1 { fixed_codes() } else { read_codes(edit bits) }
      read_block(edit bits, symbols, distances, edit bytes)
    }

    if is_last { return bytes }
  }
}

fn fixed_codes() -> (Code, Code) {
  lengths = List.filled(144, 8) + List.filled(112, 9) + List.filled(24, 7) + List.filled(8, 8)
  (code_for(lengths), code_for(List.filled(30, 5)))
}

fn read_codes(edit bits: Reader) -> (Code, Code) {
  (symbol_count, distance_count) = (bits.unsigned(5) + 257, bits.unsigned(5) + 1)
  order = [16, 17, 18, 0, 8, 7, 9, 6, 10, 5, 11, 4, 12, 3, 13, 2, 14, 1, 15]
  var header = [0; 19], lengths = List<Int>()
  for symbol in order[..bits.unsigned(4) + 4] { header[symbol] = bits.unsigned(3) }

  code = code_for(header)
  while lengths.size < symbol_count + distance_count {
    (length, count) = match read_symbol(edit bits, code) {
      16 => (lengths[lengths.size - 1], bits.unsigned(2) + 3)
      17 => (0, bits.unsigned(3) + 3)
      18 => (0, bits.unsigned(7) + 11)
      symbol => (symbol, 1)
    }

    lengths.grow_by(count, length)
  }

  (code_for(lengths[..symbol_count]), code_for(lengths[symbol_count..]))
}

fn read_block(edit bits: Reader, symbols: Code, distances: Code, edit bytes: List<u8>) {
  loop {
    symbol = read_symbol(edit bits, symbols)
    if symbol == 256 { return }
    if symbol < 256 {
      bytes.push(u8(symbol))
    } else {
      length = if symbol == 285 { 258 } else { read_number(edit bits, symbol - 257, 4) + 3 }
      distance_symbol = read_symbol(edit bits, distances)
      distance = read_number(edit bits, distance_symbol, 2) + 1
      for _ in 0..length { bytes.push(bytes[bytes.size - distance]) }
    }
  }
}

// After the first two groups of symbols, each group is followed by one more bit than the last.
fn read_number(edit bits: Reader, symbol: Int, group_size: Int) -> Int {
  extra = symbol / group_size - 1
  if extra <= 0 { return symbol }
  ((group_size + symbol % group_size) << extra) + bits.unsigned(extra)
}

// zlib packed these, as a stored block, one with the fixed codes and one with its own.
test "each kind of block is unpacked" {
  (packed, text) = each(
    ("010300fcff776178", "wax"),
    ("cbc8cf4badd451c840a200", "honey, honey, honey"),
    (
      "2588490100000883b282fd3b38e78b0364040d092f625dfcb2997001",
      "aabacbaabbbacaaabcbaaacabaabbaacaaabbcabaaaacb",
    ),
  )
  expect inflate(codec.from_hex(packed) else panic("it's hex")) == text.bytes
}
