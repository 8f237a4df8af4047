// Encodes a picture that has a palette as a PNG file, a row at a time.
//
// A map is mostly flat color, so each row is stored as its difference from the row above, and the
// only compression is of runs of one byte, in DEFLATE's fixed codes (RFC 1951, 3.2.6). The caller
// gives only the parts of a row that may differ from the one above, so no whole picture is needed.
import crc
import masks
import cpu/simd512

// Some rows of a picture. The bytes that are compressed are each row's filter and its differences.
pub type Encoder {
  row: List<u8>,          // The current row, as far as it has been given, and then the one above.
  rows: Size,             // How many have been begun.
  differences: List<u8>,  // This is scratch space.
  stream: Stream,
}

// Begins a picture, whose first row has zeros above it.
pub fn Encoder.new(width: Size) -> Encoder {
  Encoder { ..Encoder.below(List.filled(width, 0)), stream: Stream.with_header() }
}

// Begins some rows that will be appended to a picture.
pub fn Encoder.below(above: [u8]) -> Encoder {
  Encoder { row: above, rows: 0, differences: List.filled(above.size + 65, 0), stream: Stream {} }
}

const up_filter = 2

// Begins a row, which is the same as the one above until it's changed.
pub fn Encoder.begin_row(edit self) {
  @stream.make_room(2 * @row.size + 2)
  @stream.add_zeros_until(@rows * (@row.size + 1))
  @stream.add_byte(up_filter)
  @rows += 1
}

// `change` is fastest for a multiple of this many pixels.
pub const block = 32

// Sets the current row's pixels from `x`, which has to be past any that it has set before.
pub simd fn Encoder.change(edit self, x: Size, pixels: [u8]) {
  require @rows > 0, x + pixels.size <= @row.size

  simd512.enable()
  @stream.add_zeros_until((@rows - 1) * (@row.size + 1) + 1 + x)
  subtract(pixels, edit @row[x..][..pixels.size], edit @differences[1..][..pixels.size])
  @stream.add(edit @differences, pixels.size)
}

pub fn Encoder.add_rows(edit self, pixels: [u8]) {
  for row in pixels.chunks(@row.size) {
    @begin_row()
    if row != @row { @change(0, row) }
  }
}

// Adds rows that were encoded below one that's the same as the current row.
pub fn Encoder.append(edit self, later: Encoder) {
  require later.row.size == @row.size

  @stream.make_room(@row.size)
  @stream.add_zeros_until(@rows * (@row.size + 1))
  @stream.append(later.stream)
  @row.copy_from(later.row)
  @rows += later.rows
}

// Each of the palette's colors is 0xRRGGBB, and each pixel is an index into it.
pub fn Encoder.finish(take self, palette: [u32]) -> List<u8> {
  require @row.size > 0, @rows > 0, 1 <= palette.size <= 256

  var header = List<u8>()
  header.put_be32(u32(@row.size))
  header.put_be32(u32(@rows))
  header.extend([8, 3, 0, 0, 0])  // 8 bits a pixel, a palette, and no interlacing

  var colors = List<u8>()
  for color in palette { colors.extend(color.be_bytes()[1..]) }

  @stream.make_room(@row.size)
  @stream.add_zeros_until(@rows * (@row.size + 1))
  var file = @stream.finish()

  // The file is built around the compressed bytes, in their own list.
  var start: List<u8> = [0x89, 'P', 'N', 'G', '\r', '\n', 0x1a, '\n']
  add_chunk(edit start, "IHDR", header)
  add_chunk(edit start, "PLTE", colors)
  start.put_be32(u32(file.size))
  start.extend("IDAT")
  file.put_be32(checksum("IDAT", file))
  file.replace_range(0, 0, start)
  add_chunk(edit file, "IEND", [])
  file
}

fn checksum(name: [u8], body: [u8]) -> u32 { crc.crc32(crc.crc32(0, name), body) }

fn add_chunk(edit file: List<u8>, name: [u8], body: [u8]) {
  file.put_be32(u32(body.size))
  file.extend(name)
  file.extend(body)
  file.put_be32(checksum(name, body))
}

// Finds the pixels' differences from those above, which they then replace.
inline fn subtract(pixels: [u8], edit above: [u8], edit differences: [u8]) {
  require above.size == pixels.size, differences.size == pixels.size

  var at: Size = 0
  while at + block <= pixels.size {
    var fresh = [u8(0); block]
    for k in 0..block { fresh[k] = pixels[at + k] }
    for k in 0..block { differences[at + k] = fresh[k] -% above[at + k] }
    for k in 0..block { above[at + k] = fresh[k] }
    at += block
  }

  for k in at..pixels.size {
    (differences[k], above[k]) = (pixels[k] -% above[k], pixels[k])
  }
}

// Compressed bytes. The last run isn't written until it's known where it ends.
data Stream {
  size: Size = 0,  // How many bytes it has been given.
  run_start: Size = 0,
  run_byte: u8 = 0,
  codes: List<u8> = [],  // This has spare room after the codes.
  pen: Pen = Pen {},

  // Adler-32 is worked out from the sum of the bytes, and that of each times its position.
  sum: Int = 0,
  weighted_sum: Int = 0,
}

// Most maps fit in this, and so never have to be moved.
const usual_file_size = 1 << 17

// Begins a zlib stream.
fn Stream.with_header() -> Stream {
  var stream = Stream {}
  stream.codes.reserve_exact(usual_file_size)
  stream.make_room(0)
  stream.pen.put(edit stream.codes, 0x0178, 16)
  stream.pen.put(edit stream.codes, 0b011, 3)  // This is the last block, and has the fixed codes.
  stream
}

// Where the next code goes: after `used` bits of the byte at `at`, which are also in `bits`.
data Pen { at: Int = 0, bits: u64 = 0, used: BitsUsed = 0 }
type BitsUsed = Int where 0 <= it < 8
type CodeSize = Int where 0 <= it <= 56

inline fn Pen.put(edit self, edit codes: [u8], code: u64, size: CodeSize) {
  (bits, used) = (@bits | (code <<% @used), @used + size)
  codes.store_le64(@at, bits)
  self = Pen { at: @at + (used >> 3), bits: bits >> (used & 56), used: used & 7 }
}

// Makes room for the last run and `count` more bytes, none of which takes over nine bits.
inline fn Stream.make_room(edit self, count: Size) {
  needed = @pen.at + (@size - @run_start + count) * 9 / 8 + 16
  if needed > @codes.size { @codes.grow_to(needed + 8192, 0) }
}

inline fn Stream.add_zeros_until(edit self, size: Size) {
  require size >= @size

  if size > @size and @run_byte != 0 { @begin_run(0) }
  @size = size
}

inline fn Stream.add_byte(edit self, byte: u8) {
  if byte != @run_byte { @begin_run(byte) }
  @count_in(1, byte, 0)
}

// Accounts for more bytes, whose weighted sum is by their own positions.
inline fn Stream.count_in(edit self, size: Size, sum: Int, weighted_sum: Int) {
  @weighted_sum += weighted_sum + sum * @size
  @sum += sum
  @size += size
}

inline fn Stream.begin_run(edit self, byte: u8) {
  @pen.put_run(edit @codes, @run_byte, @size - @run_start)
  (@run_start, @run_byte) = (@size, byte)
}

// Adds `count` bytes. `padded` has a spare byte before them, and 64 after.
inline fn Stream.add(edit self, edit padded: [u8], count: Size) {
  padded[0] = @run_byte
  last_run = put_runs(edit @pen, edit @codes, padded, count, @run_start - @size)
  (@run_start, @run_byte) = (@size + last_run, padded[count])
  for part in padded[1..][..count].chunks(most_summed) {
    (sum, weighted_sum) = sums_of(part)
    @count_in(part.size, sum, weighted_sum)
  }
}

// Writes each run that ends among the bytes. Given where the first began, it returns where the last
// does.
simd fn put_runs(
  edit from: Pen,
  edit codes: [u8],
  padded: [u8],
  count: Size,
  first_run: Int,
) -> Int {
  simd512.enable()
  var pen = from, start = first_run, at: Size = 0
  while at < count {
    bytes = padded[at..][..65]
    var ends = masks.bitmask_x64(k => bytes[k] != bytes[k + 1])
      & (u64.max_value() >> max(at + 64 - count, 0))
    while ends != 0 {
      end = masks.first_set_bit(ends)
      ends = masks.clear_first_set_bit(ends)
      pen.put_run(edit codes, bytes[end], end - start)
      start = end
    }

    (at, start) = (at + 64, start - 64)
  }

  from = pen
  at + start
}

// The weighted sum of this many bytes is under 2 ^ 31, so nothing in `sums_of` wraps.
const most_summed = 4096

inline fn sums_of(bytes: [u8]) -> (u32, u32) {
  require bytes.size <= most_summed

  // A byte is counted in `earlier` once for each later block.
  var sums = [u32(0); 16], earlier = [u32(0); 16], at: Size = 0
  while at + 16 <= bytes.size {
    for k in 0..16 { earlier[k] = earlier[k] +% sums[k] }
    for k in 0..16 { sums[k] = sums[k] +% u32(bytes[at + k]) }
    at += 16
  }

  last_block = u32.wrap(at - 16)
  var sum: u32 = 0, weighted: u32 = 0
  for k in 0..16 { sum = sum +% sums[k] }
  for k in 0..16 {
    weighted = weighted +% (sums[k] *% (last_block +% u32(k)) -% (earlier[k] <<% 4))
  }

  for k in at..bytes.size {
    (sum, weighted) = (sum + bytes[k], weighted + u32(k) * bytes[k])
  }

  (sum, weighted)
}

// No run goes on from one stream into the other.
fn Stream.append(edit self, later: Stream) {
  @make_room(later.pen.at)
  @begin_run(0)
  var pen = @pen, at = 0
  while at + 8 <= later.pen.at {
    pen.put(edit @codes, later.codes.load_le64(at) & ((1 << 56) - 1), 56)
    at += 7
  }

  for byte in later.codes[at..later.pen.at] { pen.put(edit @codes, byte, 8) }
  pen.put(edit @codes, later.pen.bits, later.pen.used)
  (@pen, @run_start, @run_byte) = (pen, @size + later.run_start, later.run_byte)
  @count_in(later.size, later.sum, later.weighted_sum)
}

const end_of_block = 256
const adler_modulus = 65_521

fn Stream.finish(edit self) -> List<u8> {
  @make_room(0)
  @begin_run(0)
  last = code_of(end_of_block)
  @pen.put(edit @codes, last.bits, last.size)
  @codes.truncate(@pen.at + Int(@pen.used > 0))
  @codes.put_be16(u16((@size * (@sum + 1) - @weighted_sum) % adler_modulus))
  @codes.put_be16(u16((@sum + 1) % adler_modulus))
  @codes.take()
}

// The most bytes that a literal and one match can stand for.
const longest_run = 259

inline fn Pen.put_run(edit self, edit codes: [u8], byte: u8, size: Int) {
  var left = size
  while left > longest_run {
    @put_packed(edit codes, runs[byte][longest_run])
    left -= longest_run
  }

  @put_packed(edit codes, runs[byte][left])
}

inline fn Pen.put_packed(edit self, edit codes: [u8], packed: u32) {
  @put(edit codes, packed >> 5, packed & 31)
}

// The codes for each byte and size of run, with how many bits they have in the low five.
const runs = tabulate_runs()

fn tabulate_runs() -> [[u32; longest_run + 1]; 256] {
  var packed = [[u32(0); longest_run + 1]; 256]
  for byte in 0..256 {
    for count in 0..=longest_run {
      code = run_code(byte, count)
      packed[byte][count] = (code.bits << 5) | u32(code.size)
    }
  }

  packed
}

data Code { bits: u32, size: Int }

fn Code.then(self, next: Code) -> Code {
  Code { bits: @bits | (next.bits << @size), size: @size + next.size }
}

fn run_code(byte: Int, count: Int) -> Code {
  if count > 3 { return code_of(byte).then(repeat_code(count - 1)) }
  var code = Code { bits: 0, size: 0 }
  for _ in 0..count { code = code.then(code_of(byte)) }
  code
}

// Repeats the last byte. Symbols come in groups of four, and each group has one more extra bit.
fn repeat_code(count: Int) -> Code {
  require 3 <= count < longest_run

  distance_of_one = Code { bits: 0, size: 5 }
  if count == 258 { return code_of(285).then(distance_of_one) }
  over = count - 3
  extra_bits = max(u8(over).bit_width() - 3, 0)
  extra = Code { bits: u32(over % (1 << extra_bits)), size: extra_bits }
  code_of(257 + 4 * extra_bits + (over >> extra_bits)).then(extra).then(distance_of_one)
}

fn code_of(symbol: Int) -> Code {
  (code, size) = match symbol {
    ..144 => (0x30 + symbol, 8)
    144..256 => (0x190 + symbol - 144, 9)
    256..280 => (symbol - 256, 7)
    else => (0xc0 + symbol - 280, 8)
  }

  // Unlike other numbers in the stream, a code begins with its highest bit.
  Code { bits: u16(code).reverse_bits() >> (16 - size), size }
}
