// Reads a grid's file in parts, on all cores, without ever holding much of its text.
import cores
import io
import ./grid { Cells }
import ./scanner { Layout, Unusual }

// A core takes a part at a time, and reads it through a buffer that stays in its cache.
pub data Sizes { part: Size = 1 << 19, buffer: Size = 1 << 16 }

// That's "0,0,1,a" and its line break.
const shortest_line = 8
const usual_line = 24

// Returns none if it's anything but a readable file of usual lines. Reading it whole tells why.
pub fn scan_file(path: Path, sizes: Sizes = Sizes {}) -> Cells? {
  {
    // Opening a pipe and closing it again could lose what's in it.
    if io.stat(path)?.kind != :file { return none }
    file = io.open(path)
    file.fail_if_changed(() => scan_parts(file, sizes))
  } catch _ {
    return none
  }
}

// This is for the text of a pipe, which can't be read in parts.
pub fn scan_text(text: [u8]) -> Cells? {
  header_size = (try text.find('\n')) + 1
  var cells = Cells.new()
  Layout.new(text[..header_size]).scan(text[header_size..], edit cells) catch _ { return none }
  cells
}

fn scan_parts(file: io.File, sizes: Sizes) -> Cells {
  size = file.size()
  layout = Layout.new(file.read_exact(0, end_of_line(file, 0)) else fail Unusual {})
  if size <= sizes.part { return scan_part(file, layout, 0, size, sizes.buffer) }
  cores.fold(
    List.filled_by(size.ceil_div(sizes.part), k => k * sizes.part),
    :in_order,
    Cells.with_room(size / shortest_line),
    from => scan_part(file, layout, from, min(from + sizes.part, size), sizes.buffer),
    (edit cells, take part) => cells.append(part),
  )
}

// Reads the lines that begin after the offset `from`, up to one that begins at `to`.
fn scan_part(file: io.File, layout: Layout, from: Int, to: Int, buffer_size: Size) -> Cells {
  var at = end_of_line(file, from)
  end = end_of_line(file, to)
  var cells = Cells.with_room((to - from) / usual_line), buffer = List<u8>()
  while at < end {
    size = min(buffer_size, end - at)
    buffer.grow_to(size, 0)
    if file.read_at(at, edit buffer[..size]) != size { fail Unusual {} }
    whole = if at + size == end { size } else { (buffer.find_last('\n') else fail Unusual {}) + 1 }
    layout.scan(buffer[..whole], edit cells)
    at += whole
  }

  cells
}

// Returns the offset that follows the line which has the byte at `at`.
fn end_of_line(file: io.File, at: Int) -> Int {
  var bytes = [u8(0); 1024]
  size = file.read_at(at, edit bytes)
  if bytes[..size].find('\n') is some(found) { return at + found + 1 }
  if size == bytes.size { fail Unusual {} }
  at + size
}
