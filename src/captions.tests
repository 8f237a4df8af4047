import server/scenarios { run_command }
import ./alert { Listing }
import ./bulletins { Bulletin, News, Quake }
import ./desk
import ./main { command, expect_same_maps, files_in, saved_captions, with_drill }
import ./plain_turns { Turn, step_at }
import ./running_order { Lines, TurnSeconds }
import ./samples { bulletins_header }
import ./shaking { Forecast }

const quake = Quake {
  origin_time: 0,
  latitude: 34.0,
  longitude: 137.0,
  depth_km: 10.0,
  magnitude: 7.0,
}

const names: List<Text> = ["a", "b", "c", "d", "e"]

data WrittenCue { start: Int, end: Int, lines: List<Text> }

fn read_time(stamp: Str) -> Int {
  [hours, minutes, ms] = stamp.replace(".", "")
      .split(':')
      .map(part => part.to_int() else panic("a number"))
    else panic("three parts")
  (hours * 60 + minutes) * 60_000 + ms
}

// Writes the captions, and reads them back as a player would.
fn cues_for(
  steps: [Step],
  regions: [Text],
  lines: Lines,
  language: Language = :en,
  turn: TurnSeconds? = none,
  heading: Heading? = none,
) -> List<WrittenCue> {
  var bytes = List<u8>()
  write(
    steps,
    running_order.plan(steps, lines, turn),
    regions,
    language,
    heading,
    piece => bytes.extend(piece),
  )
  file = bytes.into_text() else panic("the file is UTF-8")
  blocks = file.trim_end().split_text("\n\n").list()
  expect blocks[0] == "WEBVTT"
  blocks[1..].map(block => {
    rows = block.lines()
    (start, some(end)) = rows[0].cut_text(" --> ") else panic("a cue begins with its times")
    WrittenCue {
      start: read_time(start),
      end: read_time(end),
      lines: rows[1..].map(row => "{row}"),
    }
  })
}

// Rehearses bulletins for one region, which every estimate threatens at 2.5 s.
fn cues_for_one(name: Str, script: [(Int, News)]) -> List<WrittenCue> {
  var history = alert.History.new(450)
  for (time, news) in script {
    history.add(Bulletin { time, news }, [Forecast { intensity: 500, arrival: 2500 }])
  }

  cues_for(history.steps, ["{name}"], 4)
}

test "an alert that's never ended counts down, and then stays up" {
  expect cues_for_one("a", [(0, :estimate(quake))]).map(cue => (cue.start, cue.end, cue.lines[1]))
    == [
      (0, 501, "NEW a  5+  2 s"),
      (501, 1501, "NEW a  5+  1 s"),
      (1501, 2500, "NEW a  5+  0 s"),
      (2500, 3_596_400_000, "NEW a  5+  arrived"),
    ]
}

test "only an alert that was on the air is closed, and a new one cuts that short" {
  cues = cues_for_one("a", [
    (1000, :cancel),
    (3000, :estimate(quake)),
    (4000, :end),
    (5000, :cancel),
    (6000, :estimate(quake)),
    (7000, :cancel),
  ])
  expect cues.map(cue => (cue.start, cue.end, cue.lines[0])) == [
    (3000, 4000, "訓練 DRILL: earthquake alert"),
    (4000, 6000, "訓練 DRILL: the alert has ended"),
    (6000, 7000, "訓練 DRILL: earthquake alert"),
    (7000, 12_000, "訓練 DRILL: the alert is canceled"),
  ]
}

test "turns end in one long cue if the alert is never ended" {
  var history = alert.History.new(450)
  history.add(Bulletin { time: 1000, news: :estimate(quake) }, [
    Forecast { intensity: 500, arrival: 0 },
    Forecast { intensity: 600, arrival: 1 },
    Forecast { intensity: 500, arrival: 8000 },
  ])

  cues = cues_for(history.steps, names, 1, turn: 3)
  expect cues.map(cue => (cue.start, cue.end, cue.lines[1])) == [
    (1000, 4000, "NEW a  5+  arrived"),
    (4000, 7000, "NEW b  6+  arrived"),
    (7000, 7001, "NEW c  5+  1 s"),
    (7001, 8000, "NEW c  5+  0 s"),
    (8000, 10_000, "NEW c  5+  arrived"),
    (10_000, 3_596_400_000, "NEW b  6+  arrived"),
  ]
}

expect cues_for_one("<b>A&B-->", [(3000, :estimate(quake))])[0].lines[1]
  == "NEW &lt;b&gt;A&amp;B--&gt;  5+  arrived"

expect timestamp(3_723_004) == "01:02:03.004"

type Gap = Int where 1 <= it <= 2500
type Lead = Int where -1000 <= it <= 4000
data Entry { gap: Gap, is_end: Bool, regions: [(Bool, Lead); 3] }

test "the screen is right at both ends of every cue, with no gaps" (
  entries: [Entry; 6],
  room: Bool,
) {
  lines = if room { 3 } else { 2 }
  var history = alert.History.new(450), time = 0
  for entry in entries {
    time += entry.gap
    bulletin = Bulletin { time, news: if entry.is_end { :end } else { :estimate(quake) } }
    history.add(bulletin, entry.regions.map(((is_strong, lead)) => Forecast {
      intensity: if is_strong { 700 } else { 400 },
      arrival: time + lead,
    }))
  }

  steps = history.steps
  cues = cues_for(steps, names, lines)
  for i, cue in cues {
    expect cue.start < cue.end and (i == 0 or cues[i - 1].end <= cue.start)
    expect cue.lines[0].starts_with("訓練 DRILL: ")
    for now in [cue.start, cue.end - 1] {
      step = steps.last_where(step => step.bulletin.time <= now) else panic("a bulletin came first")
      expect cue.lines[1..]
        == step.listed.first_items(lines).map(listing => expected_line(listing, step, now))
    }
  }

  for i, step in steps {
    if step.listed.is_empty() { continue }
    (from, until) = (step.bulletin.time, steps.get(i + 1)?.bulletin.time else end_of_time)
    expect cues.filter(cue => from <= cue.start < until).sum(cue => cue.end - cue.start)
      == until - from
  }

  expect cues_for(steps, names, lines, :ja).map(in_english) == cues

  // Turns change nothing if every region fits.
  if room { expect cues_for(steps, names, lines, turn: 1) == cues }
}

fn in_english(cue: WrittenCue) -> WrittenCue {
  glossary = [
    ("緊急地震速報", "earthquake alert"),
    ("（3地域中2）", " (2 of 3 regions)"),
    ("速報は終了しました", "the alert has ended"),
    ("新", "NEW"),
    ("震度", ""),
    ("あと", ""),
    ("秒", " s"),
    ("到達", "arrived"),
  ]

  var lines = cue.lines
  for edit line in lines {
    for (japanese, english) in glossary { line = line.replace(japanese, english) }
  }

  WrittenCue { ..cue, lines }
}

fn expected_line(listing: Listing, step: Step, now: Int) -> Text {
  mark = if listing.announced_at == step.bulletin.time { "NEW " } else { "" }
  intensity = listing.forecast.intensity
  class = if intensity == 700 { "7" } else if intensity >= 450 { "5-" } else { "4" }
  seconds = F64(listing.forecast.arrival - now) / 1000.0
  "{mark}{names[listing.region]}  {class}  {if seconds > 0.0 { "{seconds.floor()} s" } else { "arrived" }}"
}

// Times are near whole seconds, so that bulletins, arrivals and the ends of turns often coincide.
type Jitter = Int where -1 <= it <= 1
type Pause = Int where 0 <= it <= 7
type Notice = Int where -2 <= it <= 12
type Small = Int where 1 <= it <= 3
type Strength = weak | mild | strong | stronger
type Kind = estimate | weaker | steady | end

data TimedEntry { pause: Pause, jitter: Jitter, kind: Kind, regions: [(Strength, Notice); 5] }

fn drill_of(entries: [TimedEntry], last_pause: Int) -> List<Step> {
  var history = alert.History.new(450), time = 0, forecasts = List<Forecast>()
  for entry in entries {
    time += max(1000 * entry.pause + entry.jitter, 1)
    if entry.kind is not :steady or forecasts.is_empty() {
      forecasts = entry.regions.map(((strength, notice)) => Forecast {
        intensity: i32((if entry.kind is :weaker { 440 } else { 448 }) + Int(strength)),
        arrival: time + 1000 * notice,
      })
    }

    history.add(
      Bulletin { time, news: if entry.kind is :end { :end } else { :estimate(quake) } },
      forecasts,
    )
  }

  history.add(Bulletin { time: time + last_pause, news: :cancel }, [])
  history.steps
}

fn joined(listed: [Listing]) -> Text { listed.map(listing => names[listing.region]).join(" / ") }

fn on_air(step: Step, turns: [Turn], now: Int) -> List<Listing> {
  turn = turns.first_where(turn => turn.start <= now < turn.end) else return []
  step.listed.filter(listing => turn.regions.has(listing.region))
}

fn is_handover(turns: [Turn], turn: Turn) -> Bool {
  not turns.any(last => last.end == turn.start and last.regions == turn.regions)
}

// The report without turns, with the lines that they add to each bulletin's part.
fn expected_report(steps: [Step], turns: [Turn]) -> Text {
  plain = desk.report(steps, running_order.plan(steps, 1, none), names)
  var parts = plain.split_text("\nBulletin ").map(part => "{part}")
  for i, step in steps {
    for turn in turns {
      if step_at(steps, turn.start) != step or not is_handover(turns, turn) { continue }
      shown = joined(on_air(step, turns, turn.start))
      parts[i + 1].add("  on air at {F64(turn.start) / 1000.0} s: {shown}\n")
    }

    if i == 0 or step.bulletin.news is :estimate(_) { continue }
    missed = steps[i - 1].listed.filter(listing => {
      plain_turns.last_counted(listing, turns, step.bulletin.time) is none
    })

    if not missed.is_empty() { parts[i + 1].add("  missed: {joined(missed)}\n") }
  }

  parts.join("\nBulletin ")
}

test "the captions and the running order have the plain version's turns" (
  entries: [TimedEntry; 7],
  lines: Small,
  seconds: Small,
) {
  steps = drill_of(entries, 999)
  turns = plain_turns.turns(steps, lines, seconds)
  expect desk.report(steps, running_order.plan(steps, lines, seconds), names)
    == expected_report(steps, turns)

  cues = cues_for(steps, names, lines, turn: seconds).filter(cue => cue.lines.size > 1)
  for i, cue in cues {
    for now in [cue.start, cue.end - 1] {
      step = step_at(steps, now)
      count = if lines < step.listed.size { " ({lines} of {step.listed.size} regions)" } else { "" }
      expect cue.lines[0] == "訓練 DRILL: earthquake alert{count}"
      expect cue.lines[1..]
        == on_air(step, turns, now).map(listing => expected_line(listing, step, now))
    }

    // A cue begins at each handover, and otherwise only for a bulletin or a countdown.
    expect not turns.any(turn => cue.start < turn.start < cue.end and is_handover(turns, turn))
    if i > 0 and step_at(steps, cue.start).bulletin.time != cue.start {
      expect cues[i - 1].end == cue.start and cues[i - 1].lines != cue.lines
    }
  }

  expect cues.sum(cue => cue.end - cue.start) == turns.sum(turn => turn.end - turn.start)
  expect cues_for(steps, names, lines, :ja, seconds).map(cue => (cue.start, cue.end))
    == cues_for(steps, names, lines, :en, seconds).map(cue => (cue.start, cue.end))
}

test "once announcements stop, every region is named, and for at least a second" (
  entries: [TimedEntry; 5],
  lines: Small,
  seconds: Small,
) {
  // There's time for the running turn, and then just enough turns for five regions.
  steps = drill_of(entries, 1000 * seconds * (1 + 5.ceil_div(lines)))
  cues = cues_for(steps, names, lines, turn: seconds)
  for listing in steps[steps.size - 2].listed {
    named = cues.filter(cue => {
      cue.start >= listing.announced_at
        and cue.lines[1..].any(line => line.trim_prefix("NEW ").starts_with(names[listing.region]))
    })

    expect named.sum(cue => cue.end - cue.start) >= 1000
  }

  expect desk.report(steps, running_order.plan(steps, lines, seconds), names)
    .ends_with("canceled\n  nothing to announce\n")
}

// Parts of a heading that could be taken for a cue's times, a tag, an escape or the end of a line.
table Piece | text: Str {
  arrow     | "-->"
  dashes    | "--"
  tag       | "<b"
  entity    | "&lt;"
  space     | " "
  line_feed | "\n"
  carriage  | "\r"
  nul       | "\u{0}"
  kanji     | "震"
}

// Returns what a player shows for a line, which mustn't have any markup.
fn as_shown(line: Str) -> Text {
  expect not line.has('<') and not line.has('>') and not line.has('\r') and not line.has(0)
  expect line.count("&") == line.count("&amp;") + line.count("&lt;") + line.count("&gt;")
  line.replace("&lt;", "<").replace("&gt;", ">").replace("&amp;", "&")
}

test "an accepted heading is shown as given, and changes nothing else in the captions" (
  entries: [TimedEntry; 3],
  pieces: [Piece; 4],
  lines: Small,
  language: Language,
  has_turns: Bool,
) {
  given = "{pieces[0].text}訓練{pieces[1].text}DRILL{pieces[2].text}{pieces[3].text}"
  own = Heading.parse(given) catch _ {
    expect given.trim().chars.any(char => char < ' ') or given.contains("<bDRILL")
    return
  }

  steps = drill_of(entries, 999)
  turn: TurnSeconds? = if has_turns { 1 } else { none }
  usual = cues_for(steps, names, lines, language, turn)
  cues = cues_for(steps, names, lines, language, turn, own)
  expect cues.size == usual.size
  for i, cue in cues {
    expect cue.start == usual[i].start and cue.end == usual[i].end
    expect cue.lines[1..] == usual[i].lines[1..]
    expect as_shown(cue.lines[0])
      == usual[i].lines[0].replace("訓練 DRILL: {language.alert}", given.trim())
  }
}

// Through the whole command

test "a caption with room for one region names the newest" with scenarios {
  expected = """
    WEBVTT

    00:00:01.000 --> 00:00:01.500
    訓練 DRILL: earthquake alert
    NEW 北  5-  arrived

    00:00:01.500 --> 00:00:02.224
    訓練 DRILL: earthquake alert (1 of 3 regions)
    NEW 中  5-  0 s

    00:00:02.224 --> 00:00:03.000
    訓練 DRILL: earthquake alert (1 of 3 regions)
    NEW 中  5-  arrived

    00:00:03.000 --> 00:00:04.000
    訓練 DRILL: earthquake alert (1 of 3 regions)
    中  3  arrived

    00:00:04.000 --> 00:00:09.000
    訓練 DRILL: the alert is canceled

    """
  with_drill(() => {
    expect run_command("{command} --lines 1").exit_code == 0
    expect saved_captions() == expected
    expect run_command("{command} --lines 0").exit_code == 2
  })
}

test "captions in Japanese leave the desk's report and the maps as they are" with scenarios {
  expected = """
    WEBVTT

    00:00:01.000 --> 00:00:01.500
    訓練 DRILL: 緊急地震速報
    新 北  震度5弱  到達

    00:00:01.500 --> 00:00:02.224
    訓練 DRILL: 緊急地震速報（3地域中1）
    新 中  震度5弱  あと0秒

    00:00:02.224 --> 00:00:03.000
    訓練 DRILL: 緊急地震速報（3地域中1）
    新 中  震度5弱  到達

    00:00:03.000 --> 00:00:04.000
    訓練 DRILL: 緊急地震速報（3地域中1）
    中  震度3  到達

    00:00:04.000 --> 00:00:09.000
    訓練 DRILL: 速報は取り消されました

    """
  with_drill(() => {
    in_english = run_command("{command} --lines 1 --language en")
    expect saved_captions().ends_with("the alert is canceled\n")
    earlier = files_in("out")

    expect run_command("{command} --lines 1 --language ja") == in_english
    expect saved_captions() == expected
    expect_same_maps(earlier)
  })
}

test "an alert that's never ended gets a warning" with scenarios {
  with_drill(bulletins: bulletins_header + "1,estimate,0,35,135,0,4.5", () => {
    outcome = run_command(command)
    expect outcome.exit_code == 0
    expect outcome.stderr
      == "quakedrill: no bulletin ends or cancels the alert, so its caption stays up\n"
  })
}
