// Runs the real main on a simulated machine. Other modules' tests use these helpers to try their
// own subjects through the whole command, and only the options' tests are here.
import server/scenarios { CommandResult, read_file, run_command, write_file }
import ./samples { bulletins_header, grid_header }

// Cells are a degree apart, and the intensity is M - X / 100 + log10(S), to be checked by hand.
pub const simple_config = `
  {
    "threshold": 4.5,
    "wave_speed_km_s": 50,
    "fading": { "constant": 0, "magnitude": 1, "depth": 0, "spreading": 0, "absorption": 0.01,
      "softness": 1, "near_km": 0, "near_growth": 0 },
    "grid": { "north": 35.5, "west": 134.5, "cell_height_arcsec": 3600, "cell_width_arcsec": 3600 }
  }
  `

// From row 0, rows 1 to 3 are 111.194, 222.379 and 333.547 km away. Only the far cell of 南 is
// soft.
pub const simple_grid = """
  row,column,softness,region
  0,0,1,北
  1,0,1,中
  2,0,1,南
  3,0,100,南
  """

pub const simple_bulletins = bulletins_header + """
  0.5,estimate,0,35,135,0,4.49
  1,estimate,0,35,135,0,4.5
  1.5,estimate,0,35,135,0,5.9
  3,estimate,0,35,135,0,4
  4,cancel,,,,,
  """

// These are in a row, from west to east, on the demo's configuration.
pub const two_regions = grid_header + "0,0,1.2,潮見\n0,8,2.6,青葉\n"
pub const three_regions = two_regions + "0,14,2.0,朝凪\n"
pub const five_regions = three_regions + "0,20,2.2,白鷺\n0,27,2.4,北見\n"

// A short drill, and its report on the two regions.
pub const one_alert = bulletins_header + "2,estimate,0,35.4,136.0,10,7.6\n9,end,,,,,\n"
pub const two_announced = """
  訓練 DRILL: regions to announce

  Bulletin 1 at 2 s: M7.6 at 35.40N 136.00E, 10 km deep
    NEW  6- (5.65)      1 s  潮見
    NEW  6- (5.66)      9 s  青葉

  Bulletin 2 at 9 s: ended
    nothing to announce

  """

pub const command = "config.json grid.csv bulletins.csv --out out"

// Runs the scene on a machine that has the three files that `command` names.
pub fn with_drill(
  config: Str = simple_config,
  grid: Str = simple_grid,
  bulletins: Str = simple_bulletins,
  scene: fn(),
) {
  files: [(Str, [u8])] = [("config.json", config), ("grid.csv", grid), ("bulletins.csv", bulletins)]
  scenarios.run(main, autostart: false, files: files, scene)
}

pub fn saved_captions() -> Text {
  read_file("out/captions.vtt") else panic("the captions are saved")
}

// Returns the contents of every file in the folder, hidden or not, in the order of their names.
pub fn files_in(folder: Str) -> Map<Text, List<u8>> {
  scenarios.main_host().edit_disk(disk => {
    files = disk.files.filter_map((path, contents) => {
      ("{try path.strip_prefix("{folder}/")}", copy contents)
    })

    Map.of_pairs(files.sorted_by(file => file.0))
  })
}

// The command has to print only this message, and neither make the --out folder nor change it.
pub fn expect_refused(arguments: Str, exit_code: u8, message: Str) {
  before = (has_out_folder(), files_in("out"))
  expect run_command(arguments) == CommandResult { exit_code, stderr: "quakedrill: {message}\n" }
  expect (has_out_folder(), files_in("out")) == before
}

// The --out folder has to have the simple drill's four maps, just as it did earlier.
pub fn expect_same_maps(earlier: Map<Text, List<u8>>) {
  later = files_in("out")
  expect later.keys() == earlier.keys() and later.size == 5
  for name, contents in later {
    expect name == "captions.vtt" or earlier.get(name) == contents
  }
}

// Runs the drill, and then again with these contents in one file, which has to leave its results.
pub fn expect_mistake(name: Str, contents: [u8], message: Str) {
  expect run_command(command).exit_code == 0
  write_file(name, contents)
  expect_refused(command, 1, "{name}: {message}")
}

fn has_out_folder() -> Bool {
  scenarios.main_host().edit_disk(disk => disk.is_folder("out"))
}

test "a wrong value is refused by its option's name, and nothing is written" with scenarios {
  (option, value) = each(
    ("--language", "fr"),
    ("--language", "JA"),
    ("--language", "j"),
    ("--language", "ja-JP"),
    ("--language", ""),
    ("--turn", "0"),
    ("--turn", "61"),
    ("--turn", "-1"),
    ("--turn", "1.5"),
    ("--turn", "3s"),
    ("--turn", "99999999999999999999"),
    ("--turn", ""),
  )
  with_drill(() => {
    outcome = run_command("{command} {option}={value}")
    expect outcome.exit_code == 2 and outcome.stdout == "" and outcome.stderr.contains(option)
    expect files_in("out").is_empty()
  })
}
