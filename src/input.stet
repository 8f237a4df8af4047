// What the readers of the staff's three files have in common.
import csv

// Something that the staff have to correct in a file.
pub data Mistake { message: Text }

// These types describe the Earth. A range here or in a reader also keeps out NaN and infinity.
pub type Latitude = F64 where -90.0 <= it <= 90.0, "must be -90 to 90"
pub type Longitude = F64 where -180.0 <= it <= 180.0, "must be -180 to 180"

pub fn Mistake.on_line(line: Int, message: Str) -> Mistake {
  Mistake { message: "{message}, on line {line}" }
}

pub table Format | advice: Str {
  json           | "Save it as UTF-8"
  csv            | `Save it as UTF-8, which in Excel is "CSV UTF-8"`
}

pub fn text_of(bytes: [u8], format: Format) -> Str {
  bytes.utf8() else {
    bad = bytes.find_invalid_utf8() else panic("what isn't UTF-8 has a bad byte")
    line = 1 + bytes[..bad].count(byte => byte == '\n')
    fail Mistake { message: "it isn't UTF-8 text, on line {line}. {format.advice}" }
  }
}

// Passes each row of a CSV file that has a header to `handle`, with its line number.
pub fn each_row<T: csv.Csv + Owned>(text: Str, handle: fn(take T, Int) fails Mistake) {
  var reader = csv.named_reader(text, ',') catch e { fail Mistake { message: "{e}" } }
  loop {
    has_row = reader.next() catch e { fail Mistake { message: "{e}" } }
    if not has_row { return }
    row = reader.decode<T>(csv.RecordOptions { trim_cells: true }) catch e {
      fail Mistake { message: "{e}" }
    }

    handle(row, reader.line)
  }
}
