// These tests give the whole command files that it has to refuse. grid.tests has regions' names.
import server/scenarios { remove_file, write_file }
import ./main {
  command, expect_mistake, expect_refused, one_alert, simple_bulletins, simple_config, simple_grid,
  three_regions, with_drill,
}
import ./samples { bulletins_header, demo_config, grid_header }

test "a file that can't be used is named" with scenarios {
  with_drill(() => {
    expect_refused(command.replace("grid.csv", "x"), 2, "x: no such file or folder")
    write_file("config.json", "\{}")
    expect_refused(command, 1, `config.json: "threshold": is needed`)
  })
}

test "each file that's missing has exit code 2" with scenarios {
  name = each("config.json", "grid.csv", "bulletins.csv")
  with_drill(() => {
    remove_file(name)
    expect_refused(command, 2, "{name}: no such file or folder")
  })
}

test "a file that the user may not read isn't blamed on a link" with scenarios {
  name = each("config.json", "grid.csv", "bulletins.csv")
  with_drill(() => {
    scenarios.main_host().edit_disk(disk => disk.denied.push(name))
    expect_refused(command, 2, "{name}: access is denied")
  })
}

test "a grid with two columns of softness is refused" with scenarios {
  with_drill(grid: "row,column,softness,region,softness \n0,0,1,北,100\n", () => {
    expect_refused(command, 1, "grid.csv: softness : appears twice, on line 2")
  })
}

test "a mistake in any of the three files is found before anything is written" with scenarios {
  (name, contents, message) = each(
    ("grid.csv", three_regions + "0,8,1.0,白鷺\n", "the cell in row 0, column 8 is given twice"),
    (
      "bulletins.csv",
      bulletins_header
        + "2,estimate,0,35.4,136.0,10,6.8\n2,estimate,0,35.4,136.0,10,7.6\n9,end,,,,,\n",
      "time: must be later than the bulletin before, on line 3",
    ),
    (
      "config.json",
      demo_config.replace("0.0034", "-0.0034"),
      `"fading.absorption": must be 0 to 0.1`,
    ),
  )
  with_drill(demo_config, three_regions, one_alert, () => {
    write_file(name, contents)
    expect_refused(command, 1, "{name}: {message}")
  })
}

const csv_advice = `Save it as UTF-8, which in Excel is "CSV UTF-8"`

test "a grid in Shift JIS is a mistake, with its line and how to mend it" with scenarios {
  // This is how the demo's grid begins, with 月ヶ岳.
  cells = concat([grid_header, "4,31,2.3,", [0x8c, 0x8e, 0x83, 0x96, 0x8a, 0x78], "\n"])
  with_drill(() => {
    expect_mistake("grid.csv", cells, "it isn't UTF-8 text, on line 2. {csv_advice}")
  })
}

test "each file that isn't UTF-8 is refused at the line of its first bad byte" with scenarios {
  set_time_limit(120s)
  (name, text, advice) = each(
    ("config.json", simple_config[..], "Save it as UTF-8"),
    ("grid.csv", simple_grid[..], csv_advice[..]),
    ("bulletins.csv", simple_bulletins[..], csv_advice[..]),
  )

  // These are a stray byte, UTF-16's mark, a character that's cut short and a surrogate.
  flaws: List<List<u8>> = [[0x80], [0xff, 0xfe], [0xe5, 0x8c], [0xed, 0xa0, 0x80]]
  flaw = flaws[each(0..flaws.size)]
  ending = each("\n", "\r\n")
  lines = text.lines()
  (contents, line) = each(
    (concat([flaw, lines.join(ending)]), 1),
    (concat([lines[..3].join(ending), flaw, ending, lines[3..].join(ending), flaw]), 3),
    (concat(["\u{feff}", lines[..3].join(ending), ending, flaw, lines[3..].join(ending)]), 4),
    (concat([lines.join(ending), flaw]), lines.size),
  )
  with_drill(() => {
    expect_mistake(name, contents, "it isn't UTF-8 text, on line {line}. {advice}")
  })
}
