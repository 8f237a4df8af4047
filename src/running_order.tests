// These tests run the whole command with --turn. captions.tests compares generated drills' turns
// with the plain version's.
import server/scenarios { CommandResult, run_command }
import ./main { command, five_regions, saved_captions, with_drill }
import ./samples { bulletins_header, demo_config, grid_header }

test "regions that have time take turns, and then the strongest stay" with scenarios {
  script = """
    2.000,estimate,0.000,35.4,136.0,10,7.6
    50.000,end,,,,,
    """
  expected = """
    訓練 DRILL: regions to announce

    Bulletin 1 at 2 s: M7.6 at 35.40N 136.00E, 10 km deep
      NEW  6- (5.65)      1 s  潮見
      NEW  6- (5.66)      9 s  青葉
      NEW  5+ (5.10)     17 s  朝凪
      NEW  5- (4.87)     24 s  白鷺
      NEW  5- (4.65)     33 s  北見
      on air at 2 s: 潮見 / 青葉
      on air at 5 s: 朝凪 / 白鷺
      on air at 8 s: 青葉 / 北見
      on air at 11 s: 朝凪 / 白鷺
      on air at 14 s: 朝凪 / 北見
      on air at 17 s: 朝凪 / 白鷺
      on air at 20 s: 白鷺 / 北見
      on air at 29 s: 青葉 / 北見
      on air at 38 s: 潮見 / 青葉

    Bulletin 2 at 50 s: ended
      nothing to announce

    """
  with_drill(demo_config, five_regions, bulletins_header + script, () => {
    expect run_command("{command} --lines 2 --turn 3") == CommandResult { stdout: expected }
  })
}

test "only an estimate that announces a region cuts a turn short" with scenarios {
  script = """
    2.000,estimate,0.000,35.4,136.0,10,6.8
    3.000,estimate,0.000,35.4,136.0,10,6.6
    6.500,estimate,0.000,35.4,136.0,10,7.6
    7.000,estimate,0.000,35.4,136.0,10,7.4
    14.000,end,,,,,
    """
  expected = """
    訓練 DRILL: regions to announce

    Bulletin 1 at 2 s: M6.8 at 35.40N 136.00E, 10 km deep
      NEW  5+ (5.16)      1 s  潮見
      NEW  5+ (5.01)      9 s  青葉
      on air at 2 s: 潮見 / 青葉

    Bulletin 2 at 3 s: M6.6 at 35.40N 136.00E, 10 km deep
           5+ (5.01)      0 s  潮見
           5- (4.84)      8 s  青葉

    Bulletin 3 at 6.5 s: M7.6 at 35.40N 136.00E, 10 km deep
      NEW  5+ (5.10)     12 s  朝凪
      NEW  5- (4.87)     20 s  白鷺
      NEW  5- (4.65)     29 s  北見
           6- (5.65)  arrived  潮見
           6- (5.66)      5 s  青葉
      on air at 6.5 s: 朝凪 / 白鷺

    Bulletin 4 at 7 s: M7.4 at 35.40N 136.00E, 10 km deep
           5- (4.93)     12 s  朝凪
           5- (4.70)     19 s  白鷺
           4  (4.47)     28 s  北見
           6- (5.54)  arrived  潮見
           6- (5.51)      4 s  青葉
      on air at 9.5 s: 北見 / 青葉
      on air at 12.5 s: 朝凪 / 白鷺

    Bulletin 5 at 14 s: ended
      nothing to announce

    """
  with_drill(demo_config, five_regions, bulletins_header + script, () => {
    expect run_command("{command} --lines 2 --turn 3") == CommandResult { stdout: expected }
  })
}

test "a turn of 999 ms doesn't count, and the desk is told who was missed" with scenarios {
  script = """
    2.000,estimate,0.000,35.4,136.0,10,6.8
    2.999,estimate,0.000,35.4,136.0,10,7.6
    6.998,cancel,,,,,
    """
  expected = """
    訓練 DRILL: regions to announce

    Bulletin 1 at 2 s: M6.8 at 35.40N 136.00E, 10 km deep
      NEW  5+ (5.16)      1 s  潮見
      NEW  5+ (5.01)      9 s  青葉
      on air at 2 s: 潮見 / 青葉

    Bulletin 2 at 2.999 s: M7.6 at 35.40N 136.00E, 10 km deep
      NEW  5+ (5.10)     16 s  朝凪
      NEW  5- (4.87)     23 s  白鷺
      NEW  5- (4.65)     32 s  北見
           6- (5.65)      0 s  潮見
           6- (5.66)      8 s  青葉
      on air at 2.999 s: 朝凪 / 白鷺
      on air at 5.999 s: 北見 / 潮見

    Bulletin 3 at 6.998 s: canceled
      nothing to announce
      missed: 北見 / 潮見 / 青葉

    """
  with_drill(demo_config, five_regions, bulletins_header + script, () => {
    expect run_command("{command} --lines 2 --turn 3") == CommandResult { stdout: expected }
  })
}

test "a turn of one second counts, and the next alert starts afresh" with scenarios {
  script = """
    2.000,estimate,0.000,35.4,136.0,10,6.8
    3.000,estimate,0.000,35.4,136.0,10,7.6
    7.000,cancel,,,,,
    8.000,estimate,7.000,35.4,136.0,10,6.4
    10.000,end,,,,,
    """
  expected = """
    訓練 DRILL: regions to announce

    Bulletin 1 at 2 s: M6.8 at 35.40N 136.00E, 10 km deep
      NEW  5+ (5.16)      1 s  潮見
      NEW  5+ (5.01)      9 s  青葉
      on air at 2 s: 潮見 / 青葉

    Bulletin 2 at 3 s: M7.6 at 35.40N 136.00E, 10 km deep
      NEW  5+ (5.10)     16 s  朝凪
      NEW  5- (4.87)     23 s  白鷺
      NEW  5- (4.65)     32 s  北見
           6- (5.65)      0 s  潮見
           6- (5.66)      8 s  青葉
      on air at 3 s: 朝凪 / 白鷺
      on air at 6 s: 北見 / 青葉

    Bulletin 3 at 7 s: canceled
      nothing to announce

    Bulletin 4 at 8 s: M6.4 at 35.40N 136.00E, 10 km deep
      NEW  5- (4.86)      2 s  潮見
      NEW  5- (4.65)     10 s  青葉
      on air at 8 s: 潮見 / 青葉

    Bulletin 5 at 10 s: ended
      nothing to announce

    """
  at_six_seconds = """
    00:00:06.000 --> 00:00:06.633
    訓練 DRILL: 緊急地震速報（5地域中2）
    新 北見  震度5弱  あと29秒
    青葉  震度6弱  あと5秒

    """
  with_drill(demo_config, five_regions, bulletins_header + script, () => {
    expect run_command("{command} --lines 2 --turn 3 --language ja")
      == CommandResult { stdout: expected }
    vtt = saved_captions()
    expect vtt.contains(at_six_seconds)
    expect vtt.contains("00:00:07.000 --> 00:00:08.000\n訓練 DRILL: 速報は取り消されました\n")
    expect vtt.ends_with("00:00:10.000 --> 00:00:15.000\n訓練 DRILL: 速報は終了しました\n")
  })
}

test "a bulletin at the end of a turn is applied before the next is chosen" with scenarios {
  script = """
    2.000,estimate,0.000,35.4,136.0,10,6.8
    8.000,estimate,5.000,35.4,136.0,10,6.8
    11.000,end,,,,,
    """
  expected = """
    訓練 DRILL: regions to announce

    Bulletin 1 at 2 s: M6.8 at 35.40N 136.00E, 10 km deep
      NEW  5+ (5.16)      1 s  潮見
      NEW  5+ (5.01)      9 s  青葉
      on air at 2 s: 潮見
      on air at 4 s: 青葉

    Bulletin 2 at 8 s: M6.8 at 35.40N 136.00E, 10 km deep
           5+ (5.16)      0 s  潮見
           5+ (5.01)      8 s  青葉
      on air at 8 s: 潮見
      on air at 10 s: 青葉

    Bulletin 3 at 11 s: ended
      nothing to announce

    """
  with_drill(demo_config, five_regions, bulletins_header + script, () => {
    expect run_command("{command} --lines 1 --turn 2") == CommandResult { stdout: expected }
  })
}

test "an alert that's never ended has a last turn" with scenarios {
  script = """
    2.000,estimate,0.000,35.4,136.0,10,7.6
    """
  expected = """
    訓練 DRILL: regions to announce

    Bulletin 1 at 2 s: M7.6 at 35.40N 136.00E, 10 km deep
      NEW  6- (5.65)      1 s  潮見
      NEW  6- (5.66)      9 s  青葉
      NEW  5+ (5.10)     17 s  朝凪
      NEW  5- (4.87)     24 s  白鷺
      NEW  5- (4.65)     33 s  北見
      on air at 2 s: 潮見 / 青葉 / 朝凪 / 白鷺
      on air at 7 s: 青葉 / 朝凪 / 白鷺 / 北見
      on air at 22 s: 潮見 / 青葉 / 白鷺 / 北見
      on air at 27 s: 潮見 / 青葉 / 朝凪 / 北見
      on air at 37 s: 潮見 / 青葉 / 朝凪 / 白鷺

    """
  with_drill(demo_config, five_regions, bulletins_header + script, () => {
    outcome = run_command("{command} --lines 4 --turn 5 --language ja")
    expect outcome.exit_code == 0 and outcome.stdout == expected
    expect saved_captions()
      .contains("\n00:00:37.000 --> 999:00:00.000\n訓練 DRILL: 緊急地震速報（5地域中4）\n")
  })
}

test "a name that has the running order's separator is printed as given" with scenarios {
  with_drill(grid: grid_header + "0,0,1,北 / 南\n", () => {
    expect run_command("{command} --turn 1").stdout.contains("\n  on air at 1 s: 北 / 南\n")
  })
}
