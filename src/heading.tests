import shlex
import server/scenarios { CommandResult, run_command, write_file }
import ./main {
  command, expect_refused, expect_same_maps, files_in, five_regions, one_alert, saved_captions,
  two_announced, two_regions, with_drill,
}
import ./samples { bulletins_header, demo_config }

test "spaces around a heading are dropped, and those inside it are kept" {
  space = each("", "  ", "\u{3000}", "\u{a0}", "\t", "\r\n")
  expect Heading.parse("{space}訓練\u{3000} DRILL{space}").text == "訓練\u{3000} DRILL"
  expect Heading.parse(space) fails :wrong_length
}

test "the limit is 40 code points, whatever their size, width or escapes" {
  filler = each("a", "震", "𠮷", "&", "\u{3099}", "\u{200b}")
  longest = "DRILL 訓練{filler.repeat(32)}"
  expect Heading.parse(" {longest} ").text == longest
  expect Heading.parse("{longest}{filler}") fails :wrong_length
}

test "a character that could break the line or reverse its words is refused" {
  control = each("\n", "\r", "\t", "\u{0}", "\u{1b}", "\u{7f}", "\u{85}", "\u{2028}", "\u{202e}")
  expect Heading.parse("訓練{control}DRILL") fails :has_control
}

test "a heading that a viewer could take for a real alert's is refused" {
  text = each(
    "緊急地震速報",
    "earthquake alert",
    "DRILL 緊急地震速報",
    "訓練 earthquake alert",
    "x",
    "mandrill",
  )
  expect Heading.parse(text) fails :unmarked
}

test "the words for a drill may be anywhere, in either case" {
  text = each("訓練DRILL", "DRILL: 地震速報（訓練）", "Earthquake drill / 防災訓練")
  expect Heading.parse(text).text == text
}

test "one DRILL has to stand apart from the letters A to Z" {
  letter = each("a", "z", "A", "Z")
  other = each("", "1", "_", "@", "[", "`", "\{", "é", "Ａ")
  expect Heading.parse("訓練{letter}DRILL{other}") fails :inside_word
  expect Heading.parse("{other}drill{letter}訓練") fails :inside_word
  expect Heading.parse("訓練 drilldrill") fails :inside_word

  text = "{letter}DRILL 訓練{other}Drill{other} DRILL{letter}"
  expect Heading.parse(text).text == text
}

test "a listed denial is refused wherever it is, even beside a true mark" {
  denial = each("訓練ではありません", "訓練ではない", "訓練ではなく", "NOT A DRILL", "nOt a DriLl")
  text = each("{denial} 訓練 DRILL", "訓練 DRILL {denial}", "訓練 DRILL x{denial}x")
  expect Heading.parse(text) fails :denies_drill
}

// Through the whole command

test "a wrong heading is refused with the reason, and nothing is written" with scenarios {
  length = "must have 1 to 40 characters, apart from spaces around them"
  control = "must be UTF-8 with no control character, such as a line break"
  denial = "must not have 訓練ではありません, 訓練ではない, 訓練ではなく or NOT A DRILL"
  (text, reason) = each(
    ("訓練 DRILL: strong shaking, take cover now!", length),
    ("訓練 DRILL: 地震\n訓練 DRILL: earthquake", control),
    ("   ", length),
    ("", length),
    ("緊急地震速報", "must have both 訓練 and DRILL, so that nobody takes it for a real alert"),
    ("訓練 mandrill", "must have a DRILL with no letter A to Z directly before or after it"),
    ("これは訓練ではありません NOT A DRILL", denial),
    ("これは訓練ではありません DRILL", denial),
    ("訓練 DRILL: this is Not a Drill", denial),
  )
  has_earlier_results = each(false, true)
  with_drill(() => {
    if has_earlier_results { write_file("out/captions.vtt", "an earlier drill's") }
    expect_refused("{command} {shlex.join(["--heading", text])}", 2, "--heading: {reason}")
  })
}

const five_announced = """
  訓練 DRILL: regions to announce

  Bulletin 1 at 2 s: M7.6 at 35.40N 136.00E, 10 km deep
    NEW  6- (5.65)      1 s  潮見
    NEW  6- (5.66)      9 s  青葉
    NEW  5+ (5.10)     17 s  朝凪
    NEW  5- (4.87)     24 s  白鷺
    NEW  5- (4.65)     33 s  北見

  """

// Returns the first line of each cue's text, leaving out any that's the same as the one before.
fn headings_in(vtt: Str) -> List<Text> {
  var headings = vtt.split_text("\n\n").list()[1..].map(cue => "{cue.lines()[1]}")
  headings.dedup()
  headings
}

test "the staff's heading is on every alert cue, and an end keeps its words" with scenarios {
  (options, alert_line, closing_line) = each(
    (
      "--lines 5 --language ja --heading '防災の日 訓練 DRILL: 強い揺れに警戒'",
      "防災の日 訓練 DRILL: 強い揺れに警戒",
      "訓練 DRILL: 速報は終了しました",
    ),
    (
      "--heading '訓練 DRILL: TV & radio --> <B>'",
      "訓練 DRILL: TV &amp; radio --&gt; &lt;B&gt; (4 of 5 regions)",
      "訓練 DRILL: the alert has ended",
    ),
    (
      "--lines 5 --heading '  訓練 DRILL: strong shaking, take cover now '",
      "訓練 DRILL: strong shaking, take cover now",
      "訓練 DRILL: the alert has ended",
    ),
    ("--lines 5 --heading '--訓練 DRILL--'", "--訓練 DRILL--", "訓練 DRILL: the alert has ended"),
  )
  script = "2.000,estimate,0.000,35.4,136.0,10,7.6\n9.000,end,,,,,\n"
  expected = five_announced + "\nBulletin 2 at 9 s: ended\n  nothing to announce\n"
  with_drill(demo_config, five_regions, bulletins_header + script, () => {
    expect run_command("{command} {options}") == CommandResult { stdout: expected }
    expect headings_in(saved_captions()) == [alert_line, closing_line]
  })
}

test "the staff's heading lasts through turns, and a cancellation keeps its words" with scenarios {
  options = "--lines 2 --turn 3 --language ja --heading '【訓練 DRILL】地震速報'"
  script = "2.000,estimate,0.000,35.4,136.0,10,7.6\n9.000,cancel,,,,,\n"
  expected = five_announced + """
      on air at 2 s: 潮見 / 青葉
      on air at 5 s: 朝凪 / 白鷺
      on air at 8 s: 青葉 / 北見

    Bulletin 2 at 9 s: canceled
      nothing to announce

    """
  with_drill(demo_config, five_regions, bulletins_header + script, () => {
    expect run_command("{command} {options}") == CommandResult { stdout: expected }
    expect headings_in(saved_captions())
      == ["【訓練 DRILL】地震速報（5地域中2）", "訓練 DRILL: 速報は取り消されました"]
  })
}

test "a heading may deny that the earthquake is real" with scenarios {
  text = "訓練DRILL 実際の地震ではありません"
  with_drill(demo_config, two_regions, one_alert, () => {
    expect run_command("{command} --heading '{text}'") == CommandResult { stdout: two_announced }
    expect headings_in(saved_captions())[0] == text
  })
}

test "a heading leaves the desk's report and the maps as they are" with scenarios {
  with_drill(() => {
    without = run_command("{command} --lines 1 --turn 1")
    earlier = files_in("out")

    expect run_command("{command} --lines 1 --turn 1 --heading '訓練 DRILL'") == without
    expect_same_maps(earlier)
  })
}
