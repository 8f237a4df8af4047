import server/scenarios { CommandResult, run_command }
import ./main { command, expect_mistake, saved_captions, with_drill }
import ./samples { bulletins_header, demo_config, grid_header }

const whole_degrees = Placement {
  north: 40.0,
  west: 135.0,
  cell_height_arcsec: 3600.0,
  cell_width_arcsec: 3600.0,
}

fn parse_rows(rows: Str) -> Grid { parse(grid_header + rows, whole_degrees) }

test "neighbors in one region are joined, whatever the file's order" {
  grid = parse_rows("2,4,1.5,東\n1,3,2,西\n1,2,1, 西　\n1,4,3,東\n1,6,4,東\n")
  expect grid.regions == ["東", "西"]
  expect grid.softness.list() == [1.0, 2.0, 3.0, 4.0, 1.5]
  expect grid.strips.map(strip => (strip.row, strip.column, strip.size, strip.region))
    == [(1, 2, 2, 1), (1, 4, 1, 0), (1, 6, 1, 0), (2, 4, 1, 0)]
  expect grid.rows == Extent { first: 1, last: 2 }
  expect grid.columns == Extent { first: 2, last: 6 }
}

test "a file from a spreadsheet is read" {
  text = "\u{feff}region,note,softness,column,row\r\n\"Kita, coast\",,1.2,0,0\r\n"
  expect parse(text, whole_degrees).regions == ["Kita, coast"]
}

type Few = Int where 0 <= it < 4

test "each cell is in one strip, with its own softness and region" (regions: Map<(Few, Few), Few>) {
  if regions.is_empty() { return }
  var rows = "", expected = Set<Text>()
  for (row, column), region in regions {
    line = "{row},{column},{1 + row * 4 + column},r{region}"
    rows.add("{line}\n")
    expected.add(line)
  }

  grid = parse_rows(rows)
  var found = List<Text>()
  for strip in grid.strips {
    for k in 0..strip.size {
      softness = grid.softness.at(strip.first_cell + k)
      found.push("{strip.row},{strip.column + k},{softness},{grid.regions[strip.region]}")
    }
  }

  expect found.size == expected.size and Set.of(found) == expected
}

fn mistake_in(rows: Str) -> Text {
  _ = parse_rows(rows) catch mistake { return mistake.message }
  "accepted"
}

expect mistake_in("") == "there are no cells"
expect mistake_in("0,1,1,a\n0,0,1,a\n0,1,2,b") == "the cell in row 0, column 1 is given twice"
expect mistake_in("0,0,1,a\n0,1,1, ") == "the cell has no region, on line 3"
expect mistake_in("0,0,1,\"a\nb\"") == "the region's name has a control character, on line 2"
expect mistake_in("0,0,1,a\tb") == "the region's name has a control character, on line 2"
expect mistake_in("0,0,1,\"a\rb\"") == "the region's name has a control character, on line 2"
expect mistake_in("0,0,1,a\u{1b}[2J") == "the region's name has a control character, on line 2"
expect mistake_in("129,359,1,a") == "accepted"
expect mistake_in("130,0,1,a") == "row 130 is beyond the South Pole"
expect mistake_in("0,360,1,a") == "column 360 is more than once around the Earth"
expect mistake_in("0,0,0,a") == "softness: must be 0.001 to 1000, on line 2"
expect mistake_in("-1,0,1,a") == "row: must be 0 to 999999, on line 2"
expect mistake_in("0,0,1") == "a row has a different number of cells than the header, on line 2"

expect mistake_in("0,2,1,a\n0,3,1,a\n0,0,1,a\n0,1,1,a\n0,2,1,a\n0,3,1,a")
  == "the cell in row 0, column 2 is given twice"

fn mistake_in_name(name: Str) -> Text? {
  var cells = Cells.new()
  _ = cells.region_named(name) catch mistake { return mistake.message }
  none
}

test "each character is accepted or refused as it should be, inside a name and by itself" {
  set_time_limit(120s)
  invisible = [0xad, 0x200b, 0x200c, 0x200d, 0x2060, 0x2061, 0x2062, 0x2063, 0x2064, 0x3164, 0xfeff]
  for code in 0..=0x10_ffff {
    c = Char.of(u32(code)) else continue
    expected: Text? = if invisible.has(code) {
      "the region's name has the invisible character U+{code.hex(4).upper_ascii()}"
    } else if c.is_unsafe_to_print() {
      "the region's name has a control character"
    } else {
      none
    }

    expect mistake_in_name("北{c}岸") == expected
    if c.is_space() or code is 0xfe00..=0xfe0f | 0xe_0100..=0xe_01ef {
      expect mistake_in_name("{c}") == "the cell has no region"
    } else {
      expect mistake_in_name("{c}") == expected
    }
  }
}

// Staff can't find an invisible character without its code, so that's given even after a control.
expect mistake_in("0,0,1,a\u{200e}\u{2060}\u{ad}")
  == "the region's name has the invisible character U+2060, on line 2"

expect parse_rows("0,0,1,葛城\n0,1,1,葛\u{e0100}城\n0,2,1,葛城\u{fe00} ").regions
  == ["葛城", "葛\u{e0100}城", "葛城\u{fe00}"]

// Names, through the whole command

test "a name with an invisible character is refused, with its line and its code" with scenarios {
  (cells, code, line) = each(
    (grid_header + "0,0,1.5,青葉湾岸\n0,10,1.5,青葉\u{200b}湾岸\n", "U+200B", 3),
    (grid_header + "0,0,1.5,\u{2060}\n", "U+2060", 2),
    (
      "\u{feff}region,row,column,softness\r\n"
        + "青葉湾岸,0,0,1.5\r\n\u{feff}青葉湾岸,0,10,1.5\r\n",
      "U+FEFF",
      3,
    ),
    (
      grid_header + "0,10,1.5,\"青葉\"\"湾岸\"\"\"\n0,0,1.5,\"潮見\u{ad}半島\u{200d}\"\n",
      "U+00AD",
      3,
    ),
  )
  message = "the region's name has the invisible character {code}, on line {line}"
  with_drill(() => { expect_mistake("grid.csv", cells, message) })
}

test "a name of only variation selectors and spaces is no region" with scenarios {
  cells = grid_header + "0,0,1.5,\u{fe00} \u{e0100}\n"
  with_drill(() => {
    expect_mistake("grid.csv", cells, "the cell has no region, on line 2")
  })
}

test "a variation selector or a wide space in a name is shown as given" with scenarios {
  expected = """
    訓練 DRILL: regions to announce

    Bulletin 1 at 4 s: M7.0 at 35.40N 136.10E, 10 km deep
      NEW  5+ (5.41)      0 s  葛\u{e0100}城
      NEW  5- (4.77)      7 s  青葉\u{3000}湾岸

    Bulletin 2 at 9 s: ended
      nothing to announce

    """
  cells = "\u{feff}{grid_header}0,0,1.5,葛\u{e0100}城\n0,10,1.5,青葉\u{3000}湾岸\n"
  script = bulletins_header + "4,estimate,0,35.4,136.1,10,7.0\n9,end,,,,,\n"
  with_drill(demo_config, cells, script, () => {
    expect run_command(command) == CommandResult { stdout: expected }
    expect saved_captions().contains("NEW 葛\u{e0100}城  5+  0 s\nNEW 青葉\u{3000}湾岸  5-  7 s\n")
  })
}
