// These tests run the whole command, and read the report that it prints.
import server/scenarios { CommandResult, read_file_bytes, run_command }
import ./main { command, with_drill }
import ./out_folder
import ./samples { bulletins_header }

test "the desk gets the whole list after each bulletin" with scenarios {
  expected = """
    訓練 DRILL: regions to announce

    Bulletin 1 at 0.5 s: M4.49 at 35.00N 135.00E, 0 km deep
      nothing to announce

    Bulletin 2 at 1 s: M4.5 at 35.00N 135.00E, 0 km deep
      NEW  5- (4.50)  arrived  北

    Bulletin 3 at 1.5 s: M5.9 at 35.00N 135.00E, 0 km deep
      NEW  5- (4.79)      0 s  中
      NEW  5- (4.56)      2 s  南
           6- (5.90)  arrived  北

    Bulletin 4 at 3 s: M4.0 at 35.00N 135.00E, 0 km deep
           3  (2.89)  arrived  中
           3  (2.66)      1 s  南
           4  (4.00)  arrived  北

    Bulletin 5 at 4 s: canceled
      nothing to announce

    """
  with_drill(() => {
    expect run_command(command) == CommandResult { stdout: expected }
  })
}

test "a region stays listed from one batch of estimates to the next" with scenarios {
  var script = bulletins_header + "0,cancel,,,,,\n1,estimate,0,35,135,0,4.5\n"
  for time in 2..=33 {
    script.add("{time},estimate,0,35,135,0,4.{time.zero_pad(2)}\n")
  }

  with_drill(bulletins: script, () => {
    expect run_command(command).stdout.ends_with("0 km deep\n       4  (4.33)  arrived  北\n")
    for number in 2..=34 {
      expect read_file_bytes("out/{out_folder.map_name(number)}") is not none
    }
  })
}
