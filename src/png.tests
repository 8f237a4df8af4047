import cursor/low_bits
import ./plain_png

fn encode(width: Size, pixels: [u8], palette: [u32]) -> List<u8> {
  var encoder = Encoder.new(width)
  encoder.add_rows(pixels)
  encoder.finish(palette)
}

fn compress(bytes: [u8]) -> List<u8> {
  var stream = Stream.with_header(), padded = concat([[0], bytes, [0; 64]])
  stream.make_room(bytes.size)
  stream.add(edit padded, bytes.size)
  stream.finish()
}

// A plain reader of what `compress` writes, with the tables from RFC 1951.
const match_sizes = [
  3, 4, 5, 6, 7, 8, 9, 10, 11, 13, 15, 17, 19, 23, 27, 31, 35, 43, 51, 59, 67, 83, 99, 115, 131,
  163, 195, 227, 258,
]

const match_extra_bits = [
  0, 0, 0, 0, 0, 0, 0, 0, 1, 1, 1, 1, 2, 2, 2, 2, 3, 3, 3, 3, 4, 4, 4, 4, 5, 5, 5, 5, 0,
]

fn read_symbol(edit bits: low_bits.Reader) -> Int {
  var code = 0
  for _ in 0..7 { code = 2 * code + bits.unsigned(1) }
  if code <= 0b001_0111 { return 256 + code }
  code = 2 * code + bits.unsigned(1)
  if code <= 0b1011_1111 { return code - 0b0011_0000 }
  if code <= 0b1100_0111 { return 280 + code - 0b1100_0000 }
  144 + 2 * code + bits.unsigned(1) - 0b1_1001_0000
}

fn expect_round_trip(bytes: [u8]) { expect_reads_back(compress(bytes), bytes) }

fn expect_reads_back(stream: [u8], bytes: [u8]) {
  var bits = low_bits.reader(stream[2..stream.size - 4]), found = List<u8>()
  expect bits.unsigned(3) == 0b011
  loop {
    symbol = read_symbol(edit bits)
    if symbol == 256 { break }
    if symbol < 256 {
      found.push(u8(symbol))
      continue
    }

    size = match_sizes[symbol - 257] + bits.unsigned(match_extra_bits[symbol - 257])
    expect bits.unsigned(5) == 0
    found.grow_by(size, found[found.size - 1])
  }

  expect found == bytes and bits.remaining() < 8
  var a = 1, b = 0
  for byte in bytes {
    a = (a + byte) % 65_521
    b = (b + a) % 65_521
  }

  expect stream.be32(stream.size - 4) == u32(b * 65_536 + a)
}

test "a run of each size reads back" {
  for size in 0..600 { expect_round_trip(List.filled(size, u8.wrap(size))) }
}

test "any runs read back" (runs: List<(u8, u8)>) {
  expect_round_trip(runs.flat_map(((size, byte)) => List.filled(size, byte)))
}

expect encode(2, [1, 2, 1, 1], [0]).contains(compress([2, 1, 2, 2, 0, 255]))

test "a file has the signature, the size and the ending that every reader looks for" {
  file = encode(3, [0, 1, 1, 0, 1, 1], [0x102030, 0xffffff])
  expect file[1..4] == "PNG".bytes and file.be32(16) == 3 and file.be32(20) == 2
  expect file.contains(concat(["PLTE", [0x10, 0x20, 0x30, 0xff, 0xff, 0xff]]))
  expect file.be32(file.size - 4) == 0xae42_6082
}

type Color = u8 where it <= 3

test "rows that are changed in places give the plain encoder's file" (
  rows: [List<(u8, u8, Color)>; 4],
) {
  var row = List.filled(700, u8(0)), pixels = List<u8>()
  var encoder = Encoder.new(700)
  for changes in rows {
    encoder.begin_row()
    var x = 0
    for (gap, size, color) in changes {
      from = min(x + gap, row.size)
      x = min(from + size, row.size)
      row[from..x].fill(color)
      encoder.change(from, row[from..x])
    }

    pixels.extend(row)
  }

  expect encoder.finish([0]) == plain_png.encode(700, pixels, [0])
}

test "noise, which grows when it's encoded, gives the plain encoder's file" {
  pixels = List.filled_by(60_000, at => u8.wrap((at / 3000 + 1) * (200 + at % 2)))
  expect encode(3000, pixels, [0]) == plain_png.encode(3000, pixels, [0])
}

test "rows that were encoded apart read back as one picture" (rows: [[Color; 5]; 4], cut: Color) {
  var upper = Encoder.new(5), lower = Encoder.below(rows[cut]), filtered = List<u8>()
  for y, row in rows {
    if y <= cut { upper.add_rows(row) } else { lower.add_rows(row) }
    filtered.push(2)
    for x, color in row {
      filtered.push(u8(color) -% if y == 0 { 0 } else { rows[y - 1][x] })
    }
  }

  upper.append(lower)
  file = upper.finish([0])
  start = (file.find_bytes("IDAT") else panic("a picture has data")) + 4
  expect_reads_back(file[start..file.size - 16], filtered)
}
