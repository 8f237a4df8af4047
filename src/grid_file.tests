// These compare the scanner with grid.parse, which uses the library's CSV reader.
import sim
import system { FakeDisk }
import ./config { Placement }
import ./grid { Grid }
import ./samples { demo_grid, grid_header }

with Fs, Disk, FileInfo, FileControl = FakeDisk.new()

const fine = Placement { north: 40.0, west: 135.0, cell_height_arcsec: 0.1, cell_width_arcsec: 0.1 }

fn describe(found: Grid) -> Text { "{found.regions} {found.strips} {found.softness.list()}" }

fn expect_plain_answer(cells: Cells?, bytes: [u8]) {
  scanned = cells else panic("the scanner reads a usual file")
  text = bytes.utf8() else panic("the scanner accepts only UTF-8")
  expect (describe(Grid.new(scanned, fine)) catch e { e.message })
    == (describe(grid.parse(text, fine)) catch e { e.message })
}

test "the demo's grid is the same, wherever its file is cut" {
  set_time_limit(120s)
  text = each(demo_grid, demo_grid.trim_end())
  io.save("grid.csv", text)
  sizes = each(Sizes {}, Sizes { part: 5000, buffer: 700 }, Sizes { part: 97, buffer: 40 })
  expect_plain_answer(scan_file("grid.csv", sizes), text)
}

test "no line is lost or read twice, with parts of every size" {
  text = grid_header + "0,0,1,a\r\n\n0,1,2,b\n0,2,3,a" + each("", "\n")
  io.save("grid.csv", text)
  for part in 1..=text.size {
    expect_plain_answer(scan_file("grid.csv", Sizes { part, buffer: 12 }), text)
  }
}

test "a line inside quotes isn't taken for a cell, wherever the file is cut" {
  io.save("grid.csv", "row,column,softness,region,note\n0,0,1,a,\"\n0,1,1,a,\n0,2,1,a,\"\n")
  for part in 1..70 { expect scan_file("grid.csv", Sizes { part }) is none }
}

test "a missing file and a very long line are left to the plain reader" {
  expect scan_file("grid.csv") is none
  io.save("grid.csv", grid_header + "0,0,1,{"a".repeat(3000)}\n0,1,1,a")
  expect scan_file("grid.csv", each(Sizes { part: 100 }, Sizes { buffer: 100 })) is none
}

test "generated files of usual lines are read as the plain reader reads them" (size: u8) {
  order = sim.one_of([[0, 1, 2, 3, 4], [4, 3, 1, 0, 2], [2, 0, 4, 3, 1], [1, 2, 0, 4, 3]])
  (quote, space) = sim.one_of([("", ""), ("\"", ""), ("", " ")])
  ending = sim.one_of(["\n", "\r\n"])
  names = ["row", "column", "softness", "region", "note"]
  var text = sim.one_of(["", "\u{feff}"]) + order.map(at => names[at]).join(",") + ending
  var row = 9, column = sim.one_of([0, 90, 990, 9990, 999_950]), region = "北"
  for _ in 0..size % 64 {
    match Sim.below(24) {
      0 => row = Sim.below(12)
      1 => column += 1
      2 => region =
        "{sim.one_of(["北", "南　", "a b", "とても長い名前の付いた地域の北部と中部の沿岸"])}"
      else => {}
    }

    ground = if Sim.below(4) > 0 {
      "{1 + Sim.below(2)}.{Sim.below(100).zero_pad(2)}"
    } else {
      "{sim.one_of(["1", "1.5", "12", "12.5", "99.99", "0.01", "1.234", "1000", "1e-3", "01.5"])}"
    }

    values = ["{row}", "{column % 1_000_000}", ground, region, ""]
    text.add(order.map(at => "{quote}{space}{values[at]}{space}{quote}").join(",") + ending)
    column += 1
  }

  expect_plain_answer(scan_text(text), text)
}

test "whatever byte of a line is damaged, the scanner gives up or agrees" {
  set_time_limit(120s)
  var text = copy grid_header.bytes
  ground = each("0.10", "0.1", "10.25")
  for column in 100..112 { text.extend("7,{column},{ground},北\n") }
  at = grid_header.size + each(0..32)
  for byte in concat(["019/:.,\"-+e \t\r\n", [0, 0x80, 0xb0, 0xff]]) {
    var changed = text, longer = text
    changed[at] = byte
    longer.insert(at, byte)
    for damaged in [changed, longer] {
      if scan_text(damaged) is some(cells) { expect_plain_answer(cells, damaged) }
    }
  }
}

test "the scanner takes just the headers that the plain reader does, and the same columns" {
  names = ["row", "column", "softness", "region", "note"]
  at = each(0..names.size)
  name = names[at]
  spelling = each(
    "{name}",
    " {name}",
    "{name}\t",
    "\"{name} \"",
    "{name}　",
    "\"{name}\r\"",
    name.upper_ascii(),
    "",
  )

  // The spelling takes the name's place, or else comes before it or after it.
  var header = names.map(usual => "{usual}")
  var values = ["1", "2", "3", "4", "5"].map(value => "{value}")
  if each(none, some(0), some(5)) is some(place) {
    header.insert(place, spelling)
    values.insert(place, "6")
  } else {
    header[at] = spelling
  }

  text = "{header.join(",")}\n{values.join(",")}\n"
  _ = grid.parse(text, fine) catch _ {
    expect scan_text(text) is none
    return
  }

  expect_plain_answer(scan_text(text), text)
}

test "a row can't run past the last column" {
  var text = "{grid_header}"
  for column in 999_990..1_000_020 { text.add("0,{column.zero_pad(7)},1.00,a\n") }
  expect scan_text(text) is none
}

test "the scanner never passes over a bad name, however its file is ordered, quoted or cut" {
  set_time_limit(120s)
  order = each([0, 1, 2, 3], [3, 0, 1, 2], [1, 3, 2, 0], [2, 1, 3, 0])
  quote = each("", "\"")
  bad_name = each("\u{feff}北岸", "北\u{200b}岸", "北岸\u{ad}", "\u{fe00}")
  names = ["row", "column", "softness", "region"]
  for bad_column in [10, 11, 25, 39] {
    var text = order.map(at => names[at]).join(",") + "\n"
    for column in 10..40 {
      values = ["0", "{column}", "1.50", "{if column == bad_column { bad_name } else { "北岸" }}"]
      text.add(order.map(at => "{quote}{values[at]}{quote}").join(",") + "\n")
    }

    io.save("grid.csv", text)
    for part in [20, 300, text.size] { expect scan_file("grid.csv", Sizes { part }) is none }
    expect scan_text(text) is none
    expect (describe(grid.parse(text, fine)) catch e { e.message }).ends_with(
      ", on line {bad_column - 8}"
    )
  }
}
