// A fast reader for the lines of a grid's file, as programs and spreadsheets usually write them.
//
// It never reports a mistake. At anything that it isn't sure of, it fails with Unusual, and the
// whole file goes to grid.parse, which decides what's valid and words the message.
import csv
import masks
import cpu/simd512
import ./grid { Cells, Position }
import ./softness { Softness }

pub data Unusual {}

// Which field of a line has what, and how many there are.
pub type Layout { row: Size, column: Size, softness: Size, region: Size, fields: Size }

pub fn Layout.new(header: [u8]) -> Layout {
  text = header.utf8() else fail Unusual {}
  reader = csv.named_reader(text, ',') catch _ { fail Unusual {} }
  [row, column, ground, region] = ["row", "column", "softness", "region"].filter_map(
    wanted => only_field_named(wanted, reader.names)
  ) else fail Unusual {}
  Layout { row, column, softness: ground, region, fields: reader.names.size }
}

// The plain reader ignores these around a column's name.
const padding = ascii_set(" \t")

fn only_field_named(wanted: Str, header: [Text]) -> Size? {
  names = header.map(name => name.trim_chars(padding))
  if names.count(name => name == wanted) > 1 { return none }
  names.find_where(name => name == wanted)
}

// Where a field's value is in its line, without any quotes or spaces around it.
data Field { start: Size, end: Size }

fn Field.of(self, line: [u8]) -> [u8] { line[@start..@end] }

// Adds the cells of some whole lines.
pub fn Layout.scan(self, text: [u8], edit cells: Cells) {
  var fields = List<Field>(), hundredths = [u16(0); 1000], at = 0
  while at < text.size {
    line = text[at..][..split_line(text[at..], edit fields)]
    if line == "\n".bytes or line == "\r\n".bytes {
      at += line.size
      continue
    }

    if fields.size != @fields { fail Unusual {} }
    checked = line.utf8() else fail Unusual {}
    row = read_position(fields[@row].of(line)) else fail Unusual {}
    column = read_position(fields[@column].of(line)) else fail Unusual {}
    ground = read_softness(fields[@softness].of(line)) else fail Unusual {}
    name =
      checked.slice(fields[@region].start, fields[@region].end) else panic("fields end at ASCII")
    region = cells.region_named(name) catch _ { fail Unusual {} }
    cells.add(row, column, region, F32(ground))

    (count, size) =
      follow(text[at..], line.size, fields[@column], fields[@softness], column, edit hundredths)
    if count > 0 { cells.continue_east(hundredths[..count]) }
    at += size
  }
}

const field_endings = ascii_set(",\"\r\n")

// Finds the fields of the first line, and returns its size, with its ending.
fn split_line(text: [u8], edit fields: List<Field>) -> Int {
  fields.clear()
  var at = 0
  loop {
    is_quoted = text.get(at) == '"'
    var start = at + Int(is_quoted), end = start
    if is_quoted {
      end += text[start..].find('"') else fail Unusual {}

      // A line break in quotes would pass for the start of a line, where a file is cut into parts.
      if text[start..end].has('\n') { fail Unusual {} }
    } else {
      end += text[start..].find_in_or_end(field_endings)
    }

    at = end + Int(is_quoted)
    while start < end and text[start] == ' ' { start += 1 }
    while start < end and text[end - 1] == ' ' { end -= 1 }
    fields.push(Field { start, end })
    match text[at..] {
      [',', ..] => at += 1
      ['\n', ..] => return at + 1
      ['\r', '\n', ..] => return at + 2
      [] => return at
      else => fail Unusual {}
    }
  }
}

fn read_position(digits: [u8]) -> Position? { Position.of(try digits.parse_digits(10)) }

fn read_softness(number: [u8]) -> Softness? {
  if not (try number.first()).is_digit() or not (try number.last()).is_digit() { return none }
  Softness.of(try number.to_float())
}

// The three digits of each number, with the first in the lowest byte.
const spelled: List<u32> = List.filled_by(1000, n => u32(n.zero_pad(3).bytes.load_le64_padded()))

// The most bytes that `follow` compares before a line's softness, and after it.
const head_room = 32
const tail_room = 64

// Reads the lines after the first for as long as each is a copy of it, but for having the next
// column and a softness of its own, in hundredths. Comparing them checks all the rest, since the
// first was checked. Returns how many it read, and the size of those lines and the first.
simd fn follow(
  text: [u8],
  first_size: Size,
  column_field: Field,
  softness_field: Field,
  column: Position,
  edit hundredths: [u16; 1000],
) -> (Int, Int) {
  simd512.enable()
  (head_size, tail_size) = (softness_field.start, first_size - softness_field.end)
  last_start = text.size - head_room - 8 - tail_room
  if not (column_field.end < head_size < head_room and 0 < tail_size < tail_room)
      or first_size > last_start {
    return (0, first_size)
  }

  // Only the column's last three digits may differ, so this stops before they carry.
  digits = min(column_field.end - column_field.start, 3)
  digits_at = column_field.end - digits
  digits_mask = (u32(1) << (8 * digits)) - 1
  carry_at = Int(10).pow(digits)
  columns = spelled[column % carry_at + 1..carry_at]

  head_mask = ((u32(1) << head_size) - 1) & ~(((u32(1) << digits) - 1) << digits_at)
  tail_mask = (u64(1) << tail_size) - 1
  var head = [u8(0); head_room], tail = [u8(0); tail_room]
  (first_head, first_tail) = (text[..head_room], text[softness_field.end..][..tail_room])
  for k in 0..head_room { head[k] = first_head[k] }
  for k in 0..tail_room { tail[k] = first_tail[k] }

  var at: Size = first_size
  for count, expected in columns {
    if at > last_start { return (count, at) }
    line = text[at..][..head_room + 8 + tail_room]
    (value, size) = read_hundredths(line[head_size..][..8]) else return (count, at)
    rest = line[head_size + size..][..tail_room]
    if masks.bitmask_x32(k => line[k] != head[k]) & head_mask != 0
        or masks.bitmask_x64(k => rest[k] != tail[k]) & tail_mask != 0
        or line.load_le32(digits_at) & digits_mask != expected >> (24 - 8 * digits) {
      return (count, at)
    }

    hundredths[count] = value
    at += head_size + size + tail_size
  }

  (columns.size, at)
}

type NumberSize = Int where 1 <= it <= 5

// Reads a number from 0.01 to 99.99 at the start of the bytes, and returns it and its size.
inline fn read_hundredths(bytes: [u8]) -> (u16, NumberSize)? {
  require bytes.size == 8

  // With one digit, a point and two more, this leaves the digits' values and a zero.
  word = bytes.load_le32(0) ^ 0x3030_2e30

  // Adding 0x76 sets a byte's top bit if it's over 9, and adding 0x7f does if it's over 0. One that
  // has that bit already could carry into the next, so the word's own top bits are tested too.
  if (word | (word +% 0x7676_7f76)) & 0x8080_8080 == 0 and word != 0 {
    return (u16((word & 0xf) * 100 + ((word >> 16) & 0xf) * 10 + (word >> 24)), 4)
  }

  if not bytes[0].is_digit() { return none }
  var value = 100 * Int(bytes[0] - '0'), size = 1
  if bytes[1].is_digit() { (value, size) = (10 * value + 100 * Int(bytes[1] - '0'), 2) }
  if bytes[size] == '.' and bytes[size + 1].is_digit() {
    (value, size) = (value + 10 * Int(bytes[size + 1] - '0'), size + 2)
    if bytes[size].is_digit() { (value, size) = (value + Int(bytes[size] - '0'), size + 1) }
  }

  if value == 0 { none } else { (u16(value), size) }
}
