// These tests run the real main on a simulated machine.
import server/scenarios {
  CommandResult, read_file, read_file_bytes, remove_file, run_command, write_file,
}
import ./palette
import ./plain_drill
import ./plain_maps
import ./plain_png
import ./samples { bulletins_header, demo_config, demo_grid, grid_header, model_of }

// Cells are a degree apart, and the intensity is M - X / 100 + log10(S), to be checked by hand.
pub const simple_config = `
  {
    "threshold": 4.5,
    "wave_speed_km_s": 50,
    "fading": { "constant": 0, "magnitude": 1, "depth": 0, "spreading": 0, "absorption": 0.01,
      "softness": 1, "near_km": 0, "near_growth": 0 },
    "grid": { "north": 35.5, "west": 134.5, "cell_height_arcsec": 3600, "cell_width_arcsec": 3600 }
  }
  `

// From row 0, rows 1 to 3 are 111.194, 222.379 and 333.547 km away. Only the far cell of 南 is
// soft.
pub const simple_grid = """
  row,column,softness,region
  0,0,1,北
  1,0,1,中
  2,0,1,南
  3,0,100,南
  """

pub const simple_bulletins = bulletins_header + """
  0.5,estimate,0,35,135,0,4.49
  1,estimate,0,35,135,0,4.5
  1.5,estimate,0,35,135,0,5.9
  3,estimate,0,35,135,0,4
  4,cancel,,,,,
  """

// A short drill on the demo's configuration, and its report.
pub const two_regions = grid_header + "0,0,1.2,潮見\n0,8,2.6,青葉\n"
pub const one_alert = bulletins_header + "2,estimate,0,35.4,136.0,10,7.6\n9,end,,,,,\n"
pub const two_announced = """
  訓練 DRILL: regions to announce

  Bulletin 1 at 2 s: M7.6 at 35.40N 136.00E, 10 km deep
    NEW  6- (5.65)      1 s  潮見
    NEW  6- (5.66)      9 s  青葉

  Bulletin 2 at 9 s: ended
    nothing to announce

  """

// These are in a row, from west to east, on the demo's configuration.
pub const five_regions = grid_header + """
  0,0,1.2,潮見
  0,8,2.6,青葉
  0,14,2.0,朝凪
  0,20,2.2,白鷺
  0,27,2.4,北見
  """

pub const command = "config.json grid.csv bulletins.csv --out out"

// Runs the scene on a machine that has the three files that `command` names.
pub fn with_drill(
  config: Str = simple_config,
  grid: Str = simple_grid,
  bulletins: Str = simple_bulletins,
  scene: fn(),
) {
  files: [(Str, [u8])] = [("config.json", config), ("grid.csv", grid), ("bulletins.csv", bulletins)]
  scenarios.run(main, autostart: false, files: files, scene)
}

pub fn saved_captions() -> Text {
  read_file("out/captions.vtt") else panic("the captions are saved")
}

// Returns the contents of every file in the folder, hidden or not, in the order of their names.
pub fn files_in(folder: Str) -> Map<Text, List<u8>> {
  scenarios.main_host().edit_disk(disk => {
    files = disk.files.filter_map((path, contents) => {
      ("{try path.strip_prefix("{folder}/")}", copy contents)
    })

    Map.of_pairs(files.sorted_by(file => file.0))
  })
}

// The command has to print only this message, and neither make the --out folder nor change it.
pub fn expect_refused(arguments: Str, exit_code: u8, message: Str) {
  before = (has_out_folder(), files_in("out"))
  expect run_command(arguments) == CommandResult { exit_code, stderr: "quakedrill: {message}\n" }
  expect (has_out_folder(), files_in("out")) == before
}

// The --out folder has to have the simple drill's four maps, just as it did earlier.
pub fn expect_same_maps(earlier: Map<Text, List<u8>>) {
  later = files_in("out")
  expect later.keys() == earlier.keys() and later.size == 5
  for name, contents in later {
    expect name == "captions.vtt" or earlier.get(name) == contents
  }
}

fn has_out_folder() -> Bool {
  scenarios.main_host().edit_disk(disk => disk.is_folder("out"))
}

test "the desk gets the whole list after each bulletin" with scenarios {
  expected = """
    訓練 DRILL: regions to announce

    Bulletin 1 at 0.5 s: M4.49 at 35.00N 135.00E, 0 km deep
      nothing to announce

    Bulletin 2 at 1 s: M4.5 at 35.00N 135.00E, 0 km deep
      NEW  5- (4.50)  arrived  北

    Bulletin 3 at 1.5 s: M5.9 at 35.00N 135.00E, 0 km deep
      NEW  5- (4.79)      0 s  中
      NEW  5- (4.56)      2 s  南
           6- (5.90)  arrived  北

    Bulletin 4 at 3 s: M4.0 at 35.00N 135.00E, 0 km deep
           3  (2.89)  arrived  中
           3  (2.66)      1 s  南
           4  (4.00)  arrived  北

    Bulletin 5 at 4 s: canceled
      nothing to announce

    """
  with_drill(() => {
    expect run_command(command) == CommandResult { stdout: expected }
  })
}

test "a file that can't be used is named" with scenarios {
  with_drill(() => {
    expect_refused(command.replace("grid.csv", "x"), 2, "x: no such file or folder")
    write_file("config.json", "\{}")
    expect_refused(command, 1, `config.json: "threshold": is needed`)
  })
}

test "a grid with two columns of softness is refused" with scenarios {
  with_drill(grid: "row,column,softness,region,softness \n0,0,1,北,100\n", () => {
    expect_refused(command, 1, "grid.csv: softness : appears twice, on line 2")
  })
}

test "a wrong value is refused by its option's name, and nothing is written" with scenarios {
  (option, value) = each(
    ("--language", "fr"),
    ("--language", "JA"),
    ("--language", "j"),
    ("--language", "ja-JP"),
    ("--language", ""),
    ("--turn", "0"),
    ("--turn", "61"),
    ("--turn", "-1"),
    ("--turn", "1.5"),
    ("--turn", "3s"),
    ("--turn", "99999999999999999999"),
    ("--turn", ""),
  )
  with_drill(() => {
    outcome = run_command("{command} {option}={value}")
    expect outcome.exit_code == 2 and outcome.stdout == "" and outcome.stderr.contains(option)
    expect files_in("out").is_empty()
  })
}

test "each estimate gets a map, which has its bulletin's number" with scenarios {
  script = bulletins_header + "1,estimate,0,35,135,0,5\n2,end,,,,,\n3,estimate,0,35,135,0,4"
  with_drill(bulletins: script, () => {
    expect run_command(command).exit_code == 0
    expect files_in("out").keys() == ["captions.vtt", "map-001.png", "map-003.png"]
  })
}

test "a drill with no estimate has no maps" with scenarios {
  with_drill(bulletins: bulletins_header + "1,end,,,,,", () => {
    expect run_command(command).stdout
      .ends_with("Bulletin 1 at 1 s: ended\n  nothing to announce\n")
    expect files_in("out").keys() == ["captions.vtt"]
  })
}

test "a region stays listed from one batch of estimates to the next" with scenarios {
  var script = bulletins_header + "0,cancel,,,,,\n1,estimate,0,35,135,0,4.5\n"
  for time in 2..=33 {
    script.add("{time},estimate,0,35,135,0,4.{time.zero_pad(2)}\n")
  }

  with_drill(bulletins: script, () => {
    expect run_command(command).stdout.ends_with("0 km deep\n       4  (4.33)  arrived  北\n")
    for number in 2..=34 {
      expect read_file_bytes("out/{out_folder.map_name(number)}") is not none
    }
  })
}

// These make three batches, which begin at bulletins 1, 35 and 68. An alert runs on into the
// second, and one is ended just before the third. Each estimate has its own size, place and
// countdowns.
fn long_script() -> Text {
  var script = "{bulletins_header}"
  for n in 1..=70 {
    place = "{F64(3420 + n * 37 % 90) / 100.0},{F64(13_660 + n * 53 % 130) / 100.0},{10 + n % 20}"
    magnitude = if n is 12 | 35 | 70 { 40 } else { 55 + n * 5 % 12 }
    script.add(match n {
      10 | 67 => "{n},end,,,,,\n"
      30 => "{n},cancel,,,,,\n"
      else => "{n},estimate,{n - n % 13},{place},{F64(magnitude) / 10.0}\n"
    })
  }

  script
}

test "a long drill's saved maps and lists are the plain version's" with scenarios {
  set_time_limit(120s)
  model = model_of(demo_grid)
  script = bulletins.parse(long_script())
  steps = plain_drill.steps(model, script)

  // These maps outline regions that are all below the threshold by now,
  for number in [12, 35, 70] {
    listed = steps[number - 1].listed
    expect 0 < listed.size < model.grid.regions.size
    expect listed.all(listing => listing.forecast.intensity < 450)
  }

  // and these have lost some outlines to an end or a cancellation.
  for number in [11, 31, 68] {
    expect steps[number - 1].listed.size < steps[number - 3].listed.size
  }

  atlas = plain_maps.Atlas.new(model, script.filter_map(Bulletin.quake))
  with_drill(demo_config, demo_grid, long_script(), () => {
    outcome = run_command(command)
    no_turns = List.filled(steps.size, Segment {})
    expect outcome.exit_code == 0
      and outcome.stdout == desk.report(steps, no_turns, model.grid.regions)

    for i, step in steps {
      saved = read_file_bytes("out/map-{(i + 1).zero_pad(3)}.png")
      expect saved == step.bulletin.quake().map(quake => {
        frame = atlas.draw(model, i + 1, step, quake)
        plain_png.encode(frame.width, frame.pixels, palette.colors)
      })
    }
  })
}

test "a region of one pixel at the epicenter shows, with its outline" with scenarios {
  national_config = demo_config
    .replace(": 35.5,", ": 45,")
    .replace(": 136.0,", ": 129,")
    .replace(": 150", ": 7.5")
    .replace(": 180", ": 11.25")
  cells = grid_header + "0,4800,1,北\n6599,0,1,南\n4300,3767,2.4,内陸\n"
  script = bulletins_header + "1,estimate,0,36.04,140.77,5,4.9\n9,end,,,,,\n"
  expected = """
    訓練 DRILL: regions to announce

    Bulletin 1 at 1 s: M4.9 at 36.04N 140.77E, 5 km deep
      NEW  5- (4.72)      0 s  内陸

    Bulletin 2 at 9 s: ended
      nothing to announce

    """

  model = model_of(cells, config.parse(national_config))
  steps = plain_drill.steps(model, bulletins.parse(script))
  quake = steps[0].bulletin.quake() else panic("the first bulletin is an estimate")
  frame = plain_maps.Atlas.new(model, [quake]).draw(model, 1, steps[0], quake)
  with_drill(national_config, cells, script, () => {
    expect run_command(command) == CommandResult { stdout: expected }
    expect read_file_bytes("out/map-001.png")
      == plain_png.encode(frame.width, frame.pixels, palette.colors)
  })

  // Each panel has an outline of 7 by 7 around the pixel.
  panels = frame.cropped(170, 970).pixels
  expect panels.count(color => color == palette.of_class(:five_lower)) == 1
  expect panels.count(color => color == palette.of_band(:under_5)) == 1
  expect panels.count(color => color == palette.outline) == 2 * (7 * 7 - 1)
}

// Runs the drill, and then again with these contents in one file, which has to leave its results.
fn expect_mistake(name: Str, contents: [u8], message: Str) {
  expect run_command(command).exit_code == 0
  write_file(name, contents)
  expect_refused(command, 1, "{name}: {message}")
}

test "a name with an invisible character is refused, with its line and its code" with scenarios {
  (cells, code, line) = each(
    (grid_header + "0,0,1.5,青葉湾岸\n0,10,1.5,青葉\u{200b}湾岸\n", "U+200B", 3),
    (grid_header + "0,0,1.5,\u{2060}\n", "U+2060", 2),
    (
      "\u{feff}region,row,column,softness\r\n"
        + "青葉湾岸,0,0,1.5\r\n\u{feff}青葉湾岸,0,10,1.5\r\n",
      "U+FEFF",
      3,
    ),
    (
      grid_header + "0,10,1.5,\"青葉\"\"湾岸\"\"\"\n0,0,1.5,\"潮見\u{ad}半島\u{200d}\"\n",
      "U+00AD",
      3,
    ),
  )
  message = "the region's name has the invisible character {code}, on line {line}"
  with_drill(() => { expect_mistake("grid.csv", cells, message) })
}

test "a name of only variation selectors and spaces is no region" with scenarios {
  cells = grid_header + "0,0,1.5,\u{fe00} \u{e0100}\n"
  with_drill(() => {
    expect_mistake("grid.csv", cells, "the cell has no region, on line 2")
  })
}

test "a variation selector or a wide space in a name is shown as given" with scenarios {
  expected = """
    訓練 DRILL: regions to announce

    Bulletin 1 at 4 s: M7.0 at 35.40N 136.10E, 10 km deep
      NEW  5+ (5.41)      0 s  葛\u{e0100}城
      NEW  5- (4.77)      7 s  青葉\u{3000}湾岸

    Bulletin 2 at 9 s: ended
      nothing to announce

    """
  cells = "\u{feff}{grid_header}0,0,1.5,葛\u{e0100}城\n0,10,1.5,青葉\u{3000}湾岸\n"
  script = bulletins_header + "4,estimate,0,35.4,136.1,10,7.0\n9,end,,,,,\n"
  with_drill(demo_config, cells, script, () => {
    expect run_command(command) == CommandResult { stdout: expected }
    expect saved_captions().contains("NEW 葛\u{e0100}城  5+  0 s\nNEW 青葉\u{3000}湾岸  5-  7 s\n")
  })
}

const csv_advice = `Save it as UTF-8, which in Excel is "CSV UTF-8"`

test "a grid in Shift JIS is a mistake, with its line and how to mend it" with scenarios {
  // This is how the demo's grid begins, with 月ヶ岳.
  cells = concat([grid_header, "4,31,2.3,", [0x8c, 0x8e, 0x83, 0x96, 0x8a, 0x78], "\n"])
  with_drill(() => {
    expect_mistake("grid.csv", cells, "it isn't UTF-8 text, on line 2. {csv_advice}")
  })
}

test "each file that isn't UTF-8 is refused at the line of its first bad byte" with scenarios {
  set_time_limit(120s)
  (name, text, advice) = each(
    ("config.json", simple_config[..], "Save it as UTF-8"),
    ("grid.csv", simple_grid[..], csv_advice[..]),
    ("bulletins.csv", simple_bulletins[..], csv_advice[..]),
  )

  // These are a stray byte, UTF-16's mark, a character that's cut short and a surrogate.
  flaws: List<List<u8>> = [[0x80], [0xff, 0xfe], [0xe5, 0x8c], [0xed, 0xa0, 0x80]]
  flaw = flaws[each(0..flaws.size)]
  ending = each("\n", "\r\n")
  lines = text.lines()
  (contents, line) = each(
    (concat([flaw, lines.join(ending)]), 1),
    (concat([lines[..3].join(ending), flaw, ending, lines[3..].join(ending), flaw]), 3),
    (concat(["\u{feff}", lines[..3].join(ending), ending, flaw, lines[3..].join(ending)]), 4),
    (concat([lines.join(ending), flaw]), lines.size),
  )
  with_drill(() => {
    expect_mistake(name, contents, "it isn't UTF-8 text, on line {line}. {advice}")
  })
}

test "each file that's missing has exit code 2" with scenarios {
  name = each("config.json", "grid.csv", "bulletins.csv")
  with_drill(() => {
    remove_file(name)
    expect_refused(command, 2, "{name}: no such file or folder")
  })
}

test "a file that the user may not read isn't blamed on a link" with scenarios {
  name = each("config.json", "grid.csv", "bulletins.csv")
  with_drill(() => {
    scenarios.main_host().edit_disk(disk => disk.denied.push(name))
    expect_refused(command, 2, "{name}: access is denied")
  })
}
