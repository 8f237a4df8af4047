// These tests run the whole command, and read the report that it prints.
import server/scenarios { CommandResult, read_file_bytes, run_command }
import ./main { command, three_regions, with_drill }
import ./out_folder
import ./samples { bulletins_header, demo_config, demo_config_at, grid_header }

test "the desk gets the whole list after each bulletin" with scenarios {
  expected = """
    訓練 DRILL: regions to announce

    Bulletin 1 at 0.5 s: M4.49 at 35.00N 135.00E, 0 km deep
      nothing to announce

    Bulletin 2 at 1 s: M4.5 at 35.00N 135.00E, 0 km deep
      NEW  5- (4.50)  arrived  北

    Bulletin 3 at 1.5 s: M5.9 at 35.00N 135.00E, 0 km deep
      NEW  5- (4.79)      0 s  中
      NEW  5- (4.56)      2 s  南
           6- (5.90)  arrived  北

    Bulletin 4 at 3 s: M4.0 at 35.00N 135.00E, 0 km deep
           3  (2.89)  arrived  中
           3  (2.66)      1 s  南
           4  (4.00)  arrived  北

    Bulletin 5 at 4 s: canceled
      nothing to announce

    """
  with_drill(() => {
    expect run_command(command) == CommandResult { stdout: expected }
  })
}

test "a region stays listed from one batch of estimates to the next" with scenarios {
  var script = bulletins_header + "0,cancel,,,,,\n1,estimate,0,35,135,0,4.5\n"
  for time in 2..=33 {
    script.add("{time},estimate,0,35,135,0,4.{time.zero_pad(2)}\n")
  }

  with_drill(bulletins: script, () => {
    expect run_command(command).stdout.ends_with("0 km deep\n       4  (4.33)  arrived  北\n")
    for number in 2..=34 {
      expect read_file_bytes("out/{out_folder.map_name(number)}") is not none
    }
  })
}

test "a region that dips and comes back isn't new again, until the next alert" with scenarios {
  script = bulletins_header + """
    2,estimate,0,35.4,136.0,10,6.8
    3,estimate,0,35.4,136.0,10,5.0
    4,estimate,0,35.4,136.0,10,7.6
    5,end,,,,,
    6,cancel,,,,,
    8,estimate,7,35.4,136.0,10,6.1
    12,end,,,,,
    """
  expected = """
    訓練 DRILL: regions to announce

    Bulletin 1 at 2 s: M6.8 at 35.40N 136.00E, 10 km deep
      NEW  5+ (5.16)      1 s  潮見
      NEW  5+ (5.01)      9 s  青葉

    Bulletin 2 at 3 s: M5.0 at 35.40N 136.00E, 10 km deep
           4  (3.62)      0 s  潮見
           3  (3.32)      8 s  青葉

    Bulletin 3 at 4 s: M7.6 at 35.40N 136.00E, 10 km deep
      NEW  5+ (5.10)     15 s  朝凪
           6- (5.65)  arrived  潮見
           6- (5.66)      7 s  青葉

    Bulletin 4 at 5 s: ended
      nothing to announce

    Bulletin 5 at 6 s: canceled
      nothing to announce

    Bulletin 6 at 8 s: M6.1 at 35.40N 136.00E, 10 km deep
      NEW  5- (4.61)      2 s  潮見

    Bulletin 7 at 12 s: ended
      nothing to announce

    """
  with_drill(demo_config, three_regions, script, () => {
    expect run_command(command) == CommandResult { stdout: expected }
  })
}

test "regions that are announced together go by arrival, intensity and the file's order"
    with scenarios {
  config = demo_config_at(1.0, 135.0, 900.0, 900.0)
  cells = "\u{feff}region,note,softness,column,row\r\n"
    + "\"南東, 沿岸\",,1.5,4,4\r\n\"北西\",,1.5,3,3\r\n\"南西\",,2.5,3,4\r\n"
    + "\"北東\",,1.5,4,3\r\n\"遠浜\",,9,6,3\r\n"
  script = bulletins_header + "1,estimate,0,0.0,136.0,10,7.0\n9,end,,,,,\n"
  expected = """
    訓練 DRILL: regions to announce

    Bulletin 1 at 1 s: M7.0 at 0.00N 136.00E, 10 km deep
      NEW  6- (5.57)      5 s  南西
      NEW  5+ (5.19)      5 s  南東, 沿岸
      NEW  5+ (5.19)      5 s  北西
      NEW  5+ (5.19)      5 s  北東
      NEW  6- (5.65)     19 s  遠浜

    Bulletin 2 at 9 s: ended
      nothing to announce

    """
  with_drill(config, cells, script, () => {
    expect run_command(command) == CommandResult { stdout: expected }
  })
}

test "4.4963 reaches 4.5 and 4.4942 doesn't, and a countdown's last second reads 0 s"
    with scenarios {
  // The cell is right above the hypocenter, and its intensity is M + D / 10,000.
  config = `
    {
      "threshold": 4.5,
      "wave_speed_km_s": 3.5,
      "fading": { "constant": 0, "magnitude": 1, "depth": 0.0001, "spreading": 0, "absorption": 0,
        "softness": 1, "near_km": 0, "near_growth": 0 },
      "grid": { "north": 35.5, "west": 134.5, "cell_height_arcsec": 3600, "cell_width_arcsec": 3600 }
    }
    `
  cells = grid_header + "0,0,1,直上\n"
  script = bulletins_header + """
    1,estimate,0,35,135,42,4.49
    2,estimate,0,35,135,63,4.49
    17,estimate,0,35,135,63,4.49
    17.001,estimate,0,35,135,63,4.49
    17.999,estimate,0,35,135,63,4.49
    18,estimate,0,35,135,63,4.49
    20,end,,,,,
    """
  expected = """
    訓練 DRILL: regions to announce

    Bulletin 1 at 1 s: M4.49 at 35.00N 135.00E, 42 km deep
      nothing to announce

    Bulletin 2 at 2 s: M4.49 at 35.00N 135.00E, 63 km deep
      NEW  5- (4.50)     16 s  直上

    Bulletin 3 at 17 s: M4.49 at 35.00N 135.00E, 63 km deep
           5- (4.50)      1 s  直上

    Bulletin 4 at 17.001 s: M4.49 at 35.00N 135.00E, 63 km deep
           5- (4.50)      0 s  直上

    Bulletin 5 at 17.999 s: M4.49 at 35.00N 135.00E, 63 km deep
           5- (4.50)      0 s  直上

    Bulletin 6 at 18 s: M4.49 at 35.00N 135.00E, 63 km deep
           5- (4.50)  arrived  直上

    Bulletin 7 at 20 s: ended
      nothing to announce

    """
  with_drill(config, cells, script, () => {
    expect run_command(command) == CommandResult { stdout: expected }
  })
}

test "a drill may be south of the equator and across the date line" with scenarios {
  config = demo_config_at(-17.0, 179.5, 360.0, 360.0)
  warning = "quakedrill: no bulletin ends or cancels the alert, so its caption stays up\n"
  cells = grid_header + "0,2,2,West\n0,7,2,East\n40,60,1,Far\n"
  script = bulletins_header + "3,estimate,0,-17.2,-179.9,20,7.2\n"
  expected = """
    訓練 DRILL: regions to announce

    Bulletin 1 at 3 s: M7.2 at 17.20S 179.90W, 20 km deep
      NEW  5+ (5.42)      5 s  East
      NEW  5+ (5.14)      9 s  West

    """
  with_drill(config, cells, script, () => {
    expect run_command(command) == CommandResult { stdout: expected, stderr: warning }
  })
}
