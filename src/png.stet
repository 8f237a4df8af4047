// Encodes a picture that has a palette as a PNG file, a row at a time.
//
// A map is mostly flat color, so each row is stored as its difference from the row above, and the
// only compression is of runs of one byte, in DEFLATE's fixed codes (RFC 1951, 3.2.6). The caller
// gives only the parts of a row that may differ from the one above, so no whole picture is needed.
import arrays
import crc
import masks
import cpu/simd512

// Some rows of a picture. The bytes that are compressed are each row's filter and its differences.
pub type Encoder {
  row: List<u8>,          // The current row, as far as it has been given, and then the one above.
  rows: Size,             // How many have been begun.
  differences: List<u8>,  // This is scratch space.
  stream: Stream,
}

// The first row of a picture has zeros above it.
pub fn Encoder.below(above: [u8]) -> Encoder {
  Encoder { row: above, rows: 0, differences: List.filled(above.size + 65, 0), stream: Stream {} }
}

const up_filter = 2

// Begins a row, which is the same as the one above until it's changed.
pub simd fn Encoder.begin_row(edit self) {
  @stream.make_room(2 * @row.size + 2)
  start = @rows * (@row.size + 1)
  @stream.repeat_until(start, 0)
  @stream.repeat_until(start + 1, up_filter)
  @rows += 1
}

// `change` is fastest for a multiple of this many pixels.
pub const block = 32

// Sets the current row's pixels from `x`, which has to be past any that it has set before.
pub simd fn Encoder.change(edit self, x: Size, pixels: [u8]) {
  require @rows > 0, x + pixels.size <= @row.size

  simd512.enable()
  @stream.repeat_until((@rows - 1) * (@row.size + 1) + 1 + x, 0)
  subtract(pixels, edit @row[x..][..pixels.size], edit @differences[1..][..pixels.size])
  @stream.add(edit @differences, pixels.size)
}

pub fn Encoder.add_rows(edit self, pixels: [u8]) {
  for row in pixels.chunks(@row.size) {
    @begin_row()
    if row != @row { @change(0, row) }
  }
}

// Adds rows that were encoded below one that's the same as the current row.
pub fn Encoder.append(edit self, later: Encoder) {
  require later.row.size == @row.size

  @stream.make_room(@row.size)
  @stream.repeat_until(@rows * (@row.size + 1), 0)
  @stream.append(later.stream)
  @row.copy_from(later.row)
  @rows += later.rows
}

// Each of the palette's colors is 0xRRGGBB, and each pixel is an index into it.
pub fn Encoder.finish(take self, palette: [u32]) -> List<u8> {
  require @row.size > 0, @rows > 0, 1 <= palette.size <= 256

  var header = List<u8>()
  header.put_be32(u32(@row.size))
  header.put_be32(u32(@rows))
  header.extend([8, 3, 0, 0, 0])  // 8 bits a pixel, a palette, and no interlacing

  var colors = List<u8>()
  for color in palette { colors.extend(color.be_bytes()[1..]) }

  @stream.make_room(@row.size)
  @stream.repeat_until(@rows * (@row.size + 1), 0)
  compressed = @stream.zlib()

  var file: List<u8> = [0x89, 'P', 'N', 'G', '\r', '\n', 0x1a, '\n']
  file.reserve(header.size + colors.size + compressed.size + 4 * 12)
  add_chunk(edit file, "IHDR", header)
  add_chunk(edit file, "PLTE", colors)
  add_chunk(edit file, "IDAT", compressed)
  add_chunk(edit file, "IEND", [])
  file
}

fn add_chunk(edit file: List<u8>, name: [u8], body: [u8]) {
  file.put_be32(u32(body.size))
  file.extend(name)
  file.extend(body)
  file.put_be32(crc.crc32(crc.crc32(0, name), body))
}

// Finds the pixels' differences from those above, which they then replace.
inline fn subtract(pixels: [u8], edit above: [u8], edit differences: [u8]) {
  require above.size == pixels.size, differences.size == pixels.size

  var at: Size = 0
  while at + block <= pixels.size {
    var fresh = [u8(0); block]
    for k in 0..block { fresh[k] = pixels[at + k] }
    for k in 0..block { differences[at + k] = fresh[k] -% above[at + k] }
    for k in 0..block { above[at + k] = fresh[k] }
    at += block
  }

  for k in at..pixels.size {
    (differences[k], above[k]) = (pixels[k] -% above[k], pixels[k])
  }
}

// Compressed bytes. The last run isn't written until it's known where it ends.
data Stream {
  size: Size = 0,  // How many bytes it has been given.
  run_start: Size = 0,
  run_byte: u8 = 0,
  codes: List<u8> = [],  // This has spare room after the codes.
  pen: Pen = Pen {},

  // Adler-32 is worked out from these. Wherever a run ends, at position p, and the next byte is
  // smaller by d, they gain d * p and d * p².
  moment: Int = 0,
  second_moment: Int = 0,
}

// Where the next code goes: after `used` bits of the byte at `at`, which are also in `bits`.
data Pen { at: Size = 0, bits: u64 = 0, used: BitsUsed = 0 }
type BitsUsed = Int where 0 <= it < 8
type CodeSize = Int where 0 <= it <= 56

inline fn Pen.put(edit self, edit codes: [u8], code: u64, size: CodeSize) {
  (bits, used) = (@bits | (code <<% @used), @used + size)
  codes.store_le64(@at, bits)
  self = Pen { at: @at + (used >> 3), bits: bits >> (used & 56), used: used & 7 }
}

// Makes room for the last run and `count` more bytes, none of which takes over nine bits.
inline fn Stream.make_room(edit self, count: Size) {
  needed = @pen.at + (@size - @run_start + count) * 9 / 8 + 16
  if needed > @codes.size { @codes.grow_to(needed + 8192, 0) }
}

inline fn Stream.repeat_until(edit self, size: Size, byte: u8) {
  require size >= @size

  if size > @size and byte != @run_byte { @begin_run(byte) }
  @size = size
}

inline fn Stream.begin_run(edit self, byte: u8) {
  var pen = @pen
  pen.put_run(edit @codes, @run_byte, @size - @run_start)
  fall = (Int(@run_byte) - byte) * @size
  @moment += fall
  @second_moment += fall * @size
  (@pen, @run_start, @run_byte) = (pen, @size, byte)
}

// Adds `count` bytes. `padded` has a spare byte before them, and 64 after.
inline fn Stream.add(edit self, edit padded: [u8], count: Size) {
  padded[0] = @run_byte
  edit codes = @codes[..]
  var pen = @pen, start = @run_start, moment = @moment, second_moment = @second_moment
  for at in 0..count by 64 {
    (bytes, first) = (padded[at..][..65], @size + at)
    var ends = masks.bitmask_x64(k => bytes[k] != bytes[k + 1])
      & (u64.max_value() >> max(at + 64 - count, 0))
    while ends != 0 {
      k = masks.first_set_bit(ends)
      ends = masks.clear_first_set_bit(ends)
      (byte, end) = (bytes[k], first + k)
      fall = (Int(byte) - bytes[k + 1]) * end
      pen.put_run(edit codes, byte, end - start)
      (moment, second_moment, start) = (moment + fall, second_moment + fall * end, end)
    }
  }

  (@pen, @run_start, @moment, @second_moment) = (pen, start, moment, second_moment)
  @run_byte = padded[count]
  @size += count
}

// No run goes on from one stream into the other.
simd fn Stream.append(edit self, later: Stream) {
  @make_room(later.pen.at)
  @begin_run(0)
  var pen = @pen, at = 0
  while at + 8 <= later.pen.at {
    pen.put(edit @codes, later.codes.load_le64(at) & ((1 << 56) - 1), 56)
    at += 7
  }

  for byte in later.codes[at..later.pen.at] { pen.put(edit @codes, byte, 8) }
  pen.put(edit @codes, later.pen.bits, later.pen.used)

  // The later stream's falls add up to minus its last byte, and each is now @size further on.
  shift = -Int(later.run_byte) * @size
  @second_moment += later.second_moment + (2 * later.moment + shift) * @size
  @moment += later.moment + shift
  (@pen, @run_start, @run_byte) = (pen, @size + later.run_start, later.run_byte)
  @size += later.size
}

const end_of_block = 256
const adler_modulus = 65_521

fn Stream.zlib(self) -> List<u8> {
  var whole = Stream {}
  whole.make_room(@pen.at + @size - @run_start)
  whole.pen.put(edit whole.codes, 0x0178, 16)
  whole.pen.put(edit whole.codes, 0b011, 3)  // This is the last block, and it uses the fixed codes.
  whole.append(self)
  whole.begin_run(0)
  last = code_of(end_of_block)
  whole.pen.put(edit whole.codes, last.bits, last.size)

  // The moments now give the sum of the bytes, and the sum of each times its position.
  (sum, weighted) = (whole.moment, (whole.second_moment - whole.moment) / 2)
  whole.codes.truncate(whole.pen.at + Int(whole.pen.used > 0))
  whole.codes.put_be16(u16((@size * (sum + 1) - weighted) % adler_modulus))
  whole.codes.put_be16(u16((sum + 1) % adler_modulus))
  whole.codes
}

// The most bytes that a literal and one match can stand for.
const longest_run = 259

inline fn Pen.put_run(edit self, edit codes: [u8], byte: u8, size: Size) {
  literal = literals[byte]
  var left = size
  while left > longest_run {
    longest = runs[longest_run][literal.extra_bit]
    @put(edit codes, u64(literal.bits) * longest.copies + longest.rest, longest.size)
    left -= longest_run
  }

  run = runs[left][literal.extra_bit]
  @put(edit codes, u64(literal.bits) * run.copies + run.rest, run.size)
}

// A byte's code has eight bits or nine.
data Literal { bits: u16, extra_bit: Bit }
type Bit = u8 where it <= 1

// A run's codes are its byte's times `copies`, plus `rest`, so that writing one takes no branch.
data Run { copies: u32, rest: u32, size: CodeSize }

const literals: [Literal; 256] = arrays.filled_by(byte => {
  code = code_of(byte)
  Literal { bits: u16(code.bits), extra_bit: u8(code.size - 8) }
})

const runs: [[Run; 2]; longest_run + 1] =
  arrays.filled_by(count => [Run.new(count, 8), Run.new(count, 9)])

fn Run.new(count: Int, literal_size: Int) -> Run {
  if count > 3 {
    repeat = repeat_code(count - 1)
    return Run { copies: 1, rest: repeat.bits << literal_size, size: literal_size + repeat.size }
  }

  var copies: u32 = 0
  for k in 0..count { copies |= u32(1) << (k * literal_size) }
  Run { copies, rest: 0, size: count * literal_size }
}

data Code { bits: u32, size: Int }

// Repeats the last byte. Symbols come in groups of four, and each group has one more extra bit.
fn repeat_code(count: Int) -> Code {
  require 3 <= count < longest_run

  over = count - 3
  extra_bits = if count == 258 { 0 } else { max(u8(over).bit_width() - 3, 0) }
  code = code_of(if count == 258 { 285 } else { 257 + 4 * extra_bits + (over >> extra_bits) })

  // Five zeros follow, which are the code for a distance of 1.
  Code {
    bits: code.bits | (u32(over % (1 << extra_bits)) << code.size),
    size: code.size + extra_bits + 5,
  }
}

fn code_of(symbol: Int) -> Code {
  (code, size) = match symbol {
    ..144 => (0x30 + symbol, 8)
    144..256 => (0x190 + symbol - 144, 9)
    256..280 => (symbol - 256, 7)
    else => (0xc0 + symbol - 280, 8)
  }

  // Unlike other numbers in the stream, a code begins with its highest bit.
  Code { bits: u16(code).reverse_bits() >> (16 - size), size }
}
