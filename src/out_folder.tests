// These tests run the whole command, to see what it does to the --out folder.
import file_details
import sim
import system
import server/scenarios { CommandResult, read_file, remove_file, run_command, write_file }
import ./main {
  command, expect_refused, files_in, one_alert, saved_captions, simple_bulletins, simple_config,
  simple_grid, three_regions, two_announced, two_regions, with_drill,
}
import ./samples { bulletins_header, demo_config, grid_header }

// Does something to the machine's files, as the staff might.
fn by_hand(change: fn() fails io.Error) {
  scenarios.main_host().run_function(() => change() catch e { panic("{e}") })
}

const most_file_operations = 90

// This is the kind of name that a file has until it's saved.
fn unfinished(name: Str) -> Text { ".{name}.f7d300c4f97f701f.saving~" }

// Which files a run removes

test "an earlier drill's maps are removed, and no other file is" with scenarios {
  others: List<Text> = ["map-5.png", "map-000.png", "map-key.png", "map-005.png.bak", "005"]
  with_drill(() => {
    expect run_command(command).exit_code == 0
    expect files_in("out").keys()
      == ["captions.vtt", "map-001.png", "map-002.png", "map-003.png", "map-004.png"]
    for name in others { write_file("out/{name}", "mine") }

    // A run that's refused leaves the folder alone.
    write_file("bulletins.csv", bulletins_header)
    expect_refused(command, 1, "bulletins.csv: there are no bulletins")

    write_file("bulletins.csv", bulletins_header + "1,end,,,,,\n2,estimate,0,35,135,0,4")
    expect run_command(command).exit_code == 0
    expect files_in("out").keys() == (others + ["captions.vtt", "map-002.png"]).sorted()
    expect saved_captions() == "WEBVTT\n"
    for name in others { expect read_file("out/{name}") == "mine" }
  })
}

test "an earlier run's unfinished map is removed" with scenarios {
  path = "out/{unfinished("map-028.png")}"
  with_drill(demo_config, two_regions, one_alert, () => {
    write_file(path, two_regions)
    expect run_command(command) == CommandResult { stdout: two_announced }
    expect run_command("config.json {path} bulletins.csv --out p")
      == CommandResult { exit_code: 2, stderr: "quakedrill: {path}: no such file or folder\n" }
  })
}

test "a file with a longer number than any map's stays, and may be an input" with scenarios {
  cells = grid_header + "0,14,2.0,朝凪\n0,20,2.2,白鷺\n"
  script = bulletins_header + "3,estimate,0,35.4,136.0,10,7.8\n9,end,,,,,\n"
  expected = """
    訓練 DRILL: regions to announce

    Bulletin 1 at 3 s: M7.8 at 35.40N 136.00E, 10 km deep
      NEW  5+ (5.26)     16 s  朝凪
      NEW  5+ (5.04)     23 s  白鷺

    Bulletin 2 at 9 s: ended
      nothing to announce

    """
  with_drill(demo_config, two_regions, one_alert, () => {
    write_file("out/.settings", demo_config)
    write_file("out/map-20270108.png", cells)
    write_file("out/map-100000.png", script)
    expect run_command(command) == CommandResult { stdout: two_announced }
    expect read_file("out/map-20270108.png") == cells
    expect run_command("out/.settings out/map-20270108.png out/map-100000.png --out out")
      == CommandResult { stdout: expected }
    expect read_file("out/map-100000.png") == script
  })
}

// A run gives names from map-001.png to map-99999.png.
fn is_given_by_a_run(name: Str) -> Bool {
  if name == "captions.vtt" { return true }
  digits = name.strip_prefix("map-")?.strip_suffix(".png") else return false
  if not digits.bytes.all(byte => byte.is_digit()) { return false }
  match digits.size {
    3 => digits != "000"
    4 | 5 => not digits.starts_with("0")
    else => false
  }
}

// These are the results' names, and others that are near them, with numbers of every length.
fn names_like_results() -> List<Text> {
  var stems: List<Text> = ["captions.vtt", "map-+12.png", "map--12.png", "map-1e3.png", "map-.png"]
  for size in 0..=20 {
    zeros = "0".repeat(size)
    for digits in ["1{zeros}", "0{zeros}", "0{zeros}1", "9".repeat(size + 1)] {
      stems.push("map-{digits}.png")
    }
  }

  stems.flat_map(name => [name, name.upper_ascii(), ".{name}", "map-{name}", "{name}.png"])
}

test "a run removes just the files that have a finished or unfinished result's name"
    with scenarios {
  var is_removed = Map<Text, Bool>()
  for name in names_like_results() {
    for own in [name, unfinished(name)] { is_removed[own] = is_given_by_a_run(name) }
    for other in [".{name}.swp", ".{name}.mine.saving~", "{unfinished(name)}.bak"] {
      is_removed[other] = false
    }
  }

  with_drill(() => {
    for name, _ in is_removed { write_file("out/{name}", "earlier") }
    write_file("bulletins.csv", bulletins_header + "1,end,,,,,")
    expect run_command(command).exit_code == 0
    for name, expected in is_removed {
      expect (name, read_file("out/{name}") != "earlier") == (name, expected)
    }
  })
}

// Inputs that are in the folder

test "an input that has a result's place is refused, and nothing is touched" with scenarios {
  (name, contents) = each(
    ("config.json", simple_config[..]),
    ("grid.csv", simple_grid[..]),
    ("bulletins.csv", simple_bulletins[..]),
  )
  place = "out/{each("captions.vtt", "map-002.png", "map-1000.png", "map-99999.png", unfinished("map-002.png"))}"
  given = "{each("", "./out/../")}{place}"
  with_drill(() => {
    write_file("out/map-001.png", "an earlier drill's")
    write_file(place, contents)
    expect_refused(command.replace(name, given), 2, "{given}: the results would replace this file")

    // Under its own name, it can share the folder.
    write_file("out/{name}", contents)
    expect run_command(command.replace(name, "out/{name}")).exit_code == 0
    expect read_file("out/{name}") == contents
  })
}

test "however an input is linked and named, it reads the same after a run" with scenarios {
  names = ["grid.csv", "link.csv", "map-001.png", "captions.vtt"]
  (file, link) = (names[each(0..names.size)], names[each(0..names.size)])
  if file == link { return }
  is_symbolic = each(true, false)
  given = "out/{each(file, link)}"
  with_drill(() => {
    write_file("out/{file}", simple_grid)
    by_hand(() => if is_symbolic {
      file_details.make_symlink_below(io.Folder.open_to_edit("out"), link, file)
    } else {
      file_details.make_hard_link("out/{file}", "out/{link}")
    })

    outcome = run_command(command.replace("grid.csv", given))
    by_hand(() => { expect io.read(system.any_path(given)) == simple_grid.bytes })
    expect outcome.exit_code == 0
      or outcome.stderr == "quakedrill: {given}: the results would replace this file\n"
  })
}

test "an input that has a result's place is kept, whenever the folder is renamed" with scenarios {
  operation = each(1..=most_file_operations)
  with_drill(() => {
    write_file("out/map-002.png", simple_grid)
    (_, renamed) = sim.pause_at_file_operation(
      operation,
      1m,
      () => run_command(command.replace("grid.csv", "out/map-002.png")),
      _ => by_hand(() => io.rename("out", "aside")),
    )

    folder = if renamed is none { "out" } else { "aside" }
    expect read_file("{folder}/map-002.png") == simple_grid
  })
}

// Results that can't be written

test "a folder that can't be made is reported, with no list" with scenarios {
  with_drill(demo_config, three_regions, one_alert, () => {
    write_file("out", "a file, and not a folder\n")
    outcome = run_command(command)
    expect outcome.exit_code == 3
      and outcome.stdout == ""
      and outcome.stderr.starts_with("quakedrill: out: ")
    expect read_file("out") == "a file, and not a folder\n"
  })
}

test "a map that can't be saved is reported, and the captions are still this drill's"
    with scenarios {
  with_drill(() => {
    scenarios.main_host().edit_disk(disk => disk.max_file_size = 10_000)
    outcome = run_command(command)
    expect outcome.exit_code == 3 and outcome.stdout == ""
    expect outcome.stderr.starts_with("quakedrill: out/map-001.png: ")
    expect saved_captions().ends_with("the alert is canceled\n")
  })
}

test "an earlier drill's captions are gone, even if this one's can't be saved" with scenarios {
  with_drill(() => {
    expect run_command(command).exit_code == 0

    // A slow wave makes countdowns that take more room than a map.
    write_file("config.json", simple_config.replace(": 50,", ": 0.1,"))
    write_file("bulletins.csv", bulletins_header + "1,estimate,0,35,135,0,9\n3000,end,,,,,")
    scenarios.main_host().edit_disk(disk => disk.max_file_size = 100_000)
    expect run_command(command)
      == CommandResult { exit_code: 3, stderr: "quakedrill: out/captions.vtt: it's too large\n" }
    expect files_in("out").keys() == ["map-001.png"]
  })
}

// Two drills in one folder

// These drills have no result in common. Each has a map that the other hasn't.
const one_drill = bulletins_header + "1,estimate,0,35,135,0,5\n2,estimate,0,35,135,0,6\n3,end,,,,,"

const another_drill =
  bulletins_header + "1,estimate,0,32,135,0,5\n2,cancel,,,,,\n3,estimate,0,32,135,0,1"

test "whatever stops a run, the folder never has results of two drills" with scenarios {
  set_time_limit(120s)
  with_drill(bulletins: one_drill, () => {
    expect run_command(command).exit_code == 0
    earlier = files_in("out")

    // Maps aren't synced, but those of an earlier day have long since reached the disk.
    for name, contents in earlier {
      remove_file("out/{name}")
      write_file("out/{name}", contents)
    }

    write_file("bulletins.csv", another_drill)
    outcome = simulate(() => run_command(command))
    left = files_in("out")
    stale = left.count((name, contents) => earlier.get(name) == contents)
    expect stale == 0 or stale == left.size
    if outcome.exit_code == 0 { expect stale == 0 and left.size == 3 }
  })
}

test "two runs that share a folder leave one drill's results" with scenarios {
  set_time_limit(120s)
  with_drill(bulletins: one_drill, () => {
    write_file("another.csv", another_drill)
    scenarios.check_concurrent(command, command.replace("bulletins.csv", "another.csv"))
  })
}

test "whenever its folder is renamed or removed, a run keeps out of the new one" with scenarios {
  set_time_limit(120s)
  is_removed = each(false, true)
  operation = each(1..=most_file_operations)
  another = command.replace("bulletins.csv", "another.csv")
  with_drill(bulletins: one_drill, () => {
    write_file("another.csv", another_drill)
    expect run_command(command).exit_code == 0
    own = files_in("out")
    expect run_command(another).exit_code == 0
    others = files_in("out")

    (outcome, second) = sim.pause_at_file_operation(
      operation,
      1m,
      () => run_command(command),
      _ => {
        by_hand(() => if is_removed { io.remove_tree("out") } else { io.rename("out", "aside") })
        run_command(another).exit_code
      },
    )

    if operation == most_file_operations { expect second is none }  // So none was left out.
    if second is none { return }
    expect second == 0 and outcome.exit_code is 0 | 3

    (out, aside) = (files_in("out"), files_in("aside"))
    if out == own {
      // It hadn't begun on the old folder, and so it came after the other run in the new one.
      expect outcome.exit_code == 0 and (is_removed or aside == others)
    } else {
      expect out == others
      expect [own, others].any(drill => aside.all((name, contents) => drill.get(name) == contents))
      if outcome.exit_code == 0 and not is_removed { expect aside == own }
    }
  })
}

test "whenever a run is killed, the next leaves only its own results" with scenarios {
  set_time_limit(120s)
  operation = each(1..=most_file_operations)
  another = command.replace("bulletins.csv", "another.csv")
  with_drill(bulletins: one_drill, () => {
    write_file("another.csv", another_drill)
    expect run_command(another).exit_code == 0
    expected = files_in("out")

    (_, killed) = sim.pause_at_file_operation(operation, 1m, () => run_command(command), sim.kill)
    if operation == most_file_operations { expect killed is none }  // So none was left out.
    expect run_command(another).exit_code == 0
    expect files_in("out").keys() == expected.keys()
    expect files_in("out") == expected
  })
}
