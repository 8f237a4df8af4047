// The cells' softness, in as few bytes as will hold it exactly. It's most of the program's memory.

// How many times more the ground moves than the reference ground of the staff's formula.
pub type Softness = F64 where 0.001 <= it <= 1000.0, "must be 0.001 to 1000"

// No softness has a log10 that's further from 0 than this.
pub const largest_log10 = 3.0

// A list starts in the first form, and moves to a later one when it's given a value that needs it.
pub type Softnesses = narrow(Narrow) | hundredths(List<u16>) | floats(List<F32>)

// Hundredths that are all within 255 of each other, so that their low bytes tell them apart.
pub data Narrow { lowest: u16, highest: u16, low_bytes: List<u8> }

pub fn Narrow.hundredths_of(self, low_byte: u8) -> Int {
  Int(@lowest) + (low_byte -% u8.wrap(@lowest))
}

// This is the very number that reading its decimals gives.
pub fn of_hundredths(hundredths: Int) -> F32 { F32(F64(hundredths) / 100.0) }

pub fn Softnesses.new(room: Size = 0) -> Softnesses {
  var low_bytes = List<u8>()
  low_bytes.reserve_exact(room)
  :narrow(Narrow { lowest: u16.max_value(), highest: 0, low_bytes })
}

pub fn Softnesses.count(self) -> Size {
  match self {
    :narrow(narrow) => narrow.low_bytes.size
    :hundredths(values) => values.size
    :floats(values) => values.size
  }
}

pub fn Softnesses.at(self, cell: Int) -> F32 {
  match self {
    :narrow(narrow) => of_hundredths(narrow.hundredths_of(narrow.low_bytes[cell]))
    :hundredths(values) => of_hundredths(values[cell])
    :floats(values) => values[cell]
  }
}

pub fn Softnesses.list(self) -> List<F32> { List.filled_by(@count(), cell => @at(cell)) }

pub fn Softnesses.push(edit self, softness: F32) {
  if edit self is :floats(values) {
    values.push(softness)
  } else if (100.0 * softness).round().to_int(0, u16.max_value()) is some(hundredths)
      and of_hundredths(hundredths) == softness {
    @extend([u16(hundredths)])
  } else {
    self = :floats(@list() + [softness])
  }
}

pub simd fn Softnesses.extend(edit self, hundredths: [u16]) {
  if edit self is :narrow(narrow) {
    var lowest = narrow.lowest, highest = narrow.highest
    for value in hundredths {
      (lowest, highest) = (min(lowest, value), max(highest, value))
    }

    if narrow.widen_to(lowest, highest) {
      for value in hundredths { narrow.low_bytes.push(u8.wrap(value)) }
      return
    }

    self = :hundredths(narrow.list())
  }

  if edit self is :hundredths(values) { values.extend(hundredths) }
  if edit self is :floats(values) {
    for value in hundredths { values.push(of_hundredths(value)) }
  }
}

pub fn Softnesses.append(edit self, more: Softnesses) {
  match more {
    :narrow(other) => {
      if edit self is :narrow(narrow) and narrow.widen_to(other.lowest, other.highest) {
        narrow.low_bytes.extend(other.low_bytes)
      } else {
        @extend(other.list())
      }
    }
    :hundredths(values) => @extend(values)
    :floats(values) => for value in values { @push(value) }
  }
}

// Returns false, and changes nothing, if a byte couldn't tell all the values apart.
fn Narrow.widen_to(edit self, lowest: u16, highest: u16) -> Bool {
  if Int(max(@highest, highest)) - min(@lowest, lowest) > 255 { return false }
  (@lowest, @highest) = (min(@lowest, lowest), max(@highest, highest))
  true
}

simd fn Narrow.list(self) -> List<u16> { @low_bytes.map(byte => u16(@hundredths_of(byte))) }
