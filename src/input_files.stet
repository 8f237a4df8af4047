// Reads the staff's three files from the disk, and names the file in any failure.
import cli
import io
import unix { FileInfo }
import ./config { Placement }
import ./failure { Failure }
import ./grid { Grid }
import ./grid_file
import ./input { Format, Mistake }

pub fn read_whole<T: Owned>(
  file: cli.File,
  format: Format,
  parse: fn(Str) -> T fails Mistake,
) -> T {
  FileInfo.forget_causes()
  bytes = io.read(file.path()) catch e { fail Failure { exit_code: 2, message: why_unread(e) } }
  parse(input.text_of(bytes, format)) catch e { fail mistake_in(file, e) }
}

// A grid can have millions of lines, so three readers are tried in turn, the fastest first. Any
// that accepts a file finds the same cells.
pub fn read_grid(file: cli.File, placement: Placement) -> Grid {
  // An ordinary file of usual lines is scanned in parts, on all cores.
  if grid_file.scan_file(file.path()) is some(cells) {
    return Grid.new(cells, placement) catch e { fail mistake_in(file, e) }
  }

  read_whole(file, :csv, text => {
    // Usual lines that can't be read in parts, as from a pipe, are scanned in memory.
    if grid_file.scan_text(text) is some(cells) { return Grid.new(cells, placement) }

    // Unusual CSV is left to the plain reader. So is a line with a mistake, which it reports.
    grid.parse(text, placement)
  })
}

// The limits in package.stet allow every input, but no link out of a folder that may be edited.
// Their refusal is told from the system's by having no cause.
fn why_unread(error: io.Error) -> Text {
  if error.reason is not :denied or FileInfo.take_cause(error.reason) is not none {
    return error.unquoted()
  }

  "{error.path}: a link leads out of the --out folder. "
    + "Give the path that the link leads to, or another --out"
}

fn mistake_in(file: cli.File, mistake: Mistake) -> Failure {
  Failure { exit_code: 1, message: "{file.text()}: {mistake.message}" }
}
