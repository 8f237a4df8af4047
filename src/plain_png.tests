// The plain version of the PNG encoder, which takes a whole picture at once. The program has to
// write exactly these bytes.
import crc
import cursor/low_bits

// Each of the palette's colors is 0xRRGGBB, and each pixel is an index into it.
pub fn encode(width: Size, pixels: [u8], palette: [u32]) -> List<u8> {
  require width > 0, pixels.size > 0, pixels.size % width == 0, 1 <= palette.size <= 256

  var header = List<u8>()
  header.put_be32(u32(width))
  header.put_be32(u32(pixels.size / width))
  header.extend([8, 3, 0, 0, 0])  // 8 bits a pixel, a palette, and no interlacing

  var colors = List<u8>()
  for color in palette { colors.extend(color.be_bytes()[1..]) }

  var file: List<u8> = [0x89, 'P', 'N', 'G', '\r', '\n', 0x1a, '\n']
  add_chunk(edit file, "IHDR", header)
  add_chunk(edit file, "PLTE", colors)
  add_chunk(edit file, "IDAT", compress(row_differences(width, pixels)))
  add_chunk(edit file, "IEND", [])
  file
}

fn add_chunk(edit file: List<u8>, name: [u8], body: [u8]) {
  file.put_be32(u32(body.size))
  file.extend(name)
  file.extend(body)
  file.put_be32(crc.crc32(crc.crc32(0, name), body))
}

// This is PNG's filter 2, "Up", whose number begins each row.
simd fn row_differences(width: Size, pixels: [u8]) -> List<u8> {
  require width > 0, pixels.size >= width

  var filtered: List<u8> = [2]
  filtered.extend(pixels[..width])
  for y in 1..pixels.size / width {
    (above, row) = (pixels[(y - 1) * width..][..width], pixels[y * width..][..width])
    filtered.push(2)
    for x in 0..width { filtered.push(row[x] -% above[x]) }
  }

  filtered
}

const longest_match = 258
const end_of_block = 256
const adler_modulus = 65_521

// Returns a zlib stream.
fn compress(bytes: [u8]) -> List<u8> {
  var bits = low_bits.Writer.append_to([0x78, 0x01])
  bits.put(0b011, 3)  // This is the last block, and it uses the fixed codes.
  var at: Size = 0, sum = 1, sum_of_sums = 0
  while at < bytes.size {
    byte = bytes[at]
    size = run_size(bytes[at..].first_items(1 + longest_match))
    if size > 3 {
      put_symbol(edit bits, byte)
      put_repeat(edit bits, size - 1)
    } else {
      for _ in 0..size { put_symbol(edit bits, byte) }
    }

    // Adler-32 takes in a whole run at once.
    sum_of_sums = (sum_of_sums + size * sum + size * (size + 1) / 2 * byte) % adler_modulus
    sum = (sum + size * byte) % adler_modulus
    at += size
  }

  put_symbol(edit bits, end_of_block)
  var stream = bits.finish()
  stream.put_be16(u16(sum_of_sums))
  stream.put_be16(u16(sum))
  stream
}

simd fn run_size(bytes: [u8]) -> Int {
  require bytes.size > 0

  first = bytes[0]
  bytes.find_where(byte => byte != first) else bytes.size
}

// Repeats the last byte. Symbols come in groups of four, and each group has one more extra bit.
fn put_repeat(edit bits: low_bits.Writer, count: Int) {
  require 3 <= count <= longest_match

  if count == longest_match {
    put_symbol(edit bits, 285)
  } else {
    over = count - 3
    extra_bits = max(u8(over).bit_width() - 3, 0)
    put_symbol(edit bits, 257 + 4 * extra_bits + (over >> extra_bits))
    bits.put(over % (1 << extra_bits), extra_bits)
  }

  bits.put(0, 5)  // This is the code for a distance of 1.
}

fn put_symbol(edit bits: low_bits.Writer, symbol: Int) {
  (code, size) = match symbol {
    ..144 => (0x30 + symbol, 8)
    144..256 => (0x190 + symbol - 144, 9)
    256..280 => (symbol - 256, 7)
    else => (0xc0 + symbol - 280, 8)
  }

  // Unlike other numbers in the stream, a code begins with its highest bit.
  bits.put(u16(code).reverse_bits() >> (16 - size), size)
}
