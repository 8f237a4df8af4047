// A plain reader of what `compress` writes, with the tables from RFC 1951.
const match_sizes = [
  3, 4, 5, 6, 7, 8, 9, 10, 11, 13, 15, 17, 19, 23, 27, 31, 35, 43, 51, 59, 67, 83, 99, 115, 131,
  163, 195, 227, 258,
]

const match_extra_bits = [
  0, 0, 0, 0, 0, 0, 0, 0, 1, 1, 1, 1, 2, 2, 2, 2, 3, 3, 3, 3, 4, 4, 4, 4, 5, 5, 5, 5, 0,
]

fn read_symbol(edit bits: low_bits.Reader) -> Int {
  var code = 0
  for _ in 0..7 { code = 2 * code + bits.unsigned(1) }
  if code <= 0b001_0111 { return 256 + code }
  code = 2 * code + bits.unsigned(1)
  if code <= 0b1011_1111 { return code - 0b0011_0000 }
  if code <= 0b1100_0111 { return 280 + code - 0b1100_0000 }
  144 + 2 * code + bits.unsigned(1) - 0b1_1001_0000
}

fn expect_round_trip(bytes: [u8]) {
  stream = compress(bytes)
  var bits = low_bits.reader(stream[2..stream.size - 4]), found = List<u8>()
  expect bits.unsigned(3) == 0b011
  loop {
    symbol = read_symbol(edit bits)
    if symbol == 256 { break }
    if symbol < 256 {
      found.push(u8(symbol))
      continue
    }

    size = match_sizes[symbol - 257] + bits.unsigned(match_extra_bits[symbol - 257])
    expect bits.unsigned(5) == 0
    found.grow_by(size, found[found.size - 1])
  }

  expect found == bytes and bits.remaining() < 8
  var a = 1, b = 0
  for byte in bytes {
    a = (a + byte) % 65_521
    b = (b + a) % 65_521
  }

  expect stream.be32(stream.size - 4) == u32(b * 65_536 + a)
}

test "a run of each size reads back" {
  for size in 0..600 { expect_round_trip(List.filled(size, u8.wrap(size))) }
}

test "any runs read back" (runs: List<(u8, u8)>) {
  expect_round_trip(runs.flat_map(((size, byte)) => List.filled(size, byte)))
}

expect row_differences(2, [1, 2, 1, 1]) == [2, 1, 2, 2, 0, 255]

test "a file has the signature, the size and the ending that every reader looks for" {
  file = encode(3, [0, 1, 1, 0, 1, 1], [0x102030, 0xffffff])
  expect file[1..4] == "PNG".bytes and file.be32(16) == 3 and file.be32(20) == 2
  expect file.contains(concat(["PLTE", [0x10, 0x20, 0x30, 0xff, 0xff, 0xff]]))
  expect file.be32(file.size - 4) == 0xae42_6082
}
