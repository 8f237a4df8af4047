import ./alert { Listing }
import ./bulletins { Bulletin, News, Quake }
import ./running_order { Lines, TurnSeconds }
import ./shaking { Forecast }

const quake = Quake {
  origin_time: 0,
  latitude: 34.0,
  longitude: 137.0,
  depth_km: 10.0,
  magnitude: 7.0,
}

const names: List<Text> = ["a", "b", "c"]

data WrittenCue { start: Int, end: Int, lines: List<Text> }

fn read_time(stamp: Str) -> Int {
  [hours, minutes, ms] = stamp.replace(".", "")
      .split(':')
      .map(part => part.to_int() else panic("a number"))
    else panic("three parts")
  (hours * 60 + minutes) * 60_000 + ms
}

// Writes the captions, and reads them back as a player would.
fn cues_for(
  steps: [Step],
  regions: [Text],
  lines: Lines,
  language: Language = :en,
  turn: TurnSeconds? = none,
) -> List<WrittenCue> {
  var bytes = List<u8>()
  write(
    steps,
    running_order.plan(steps, lines, turn),
    regions,
    language,
    piece => bytes.extend(piece),
  )
  file = bytes.into_text() else panic("the file is UTF-8")
  blocks = file.trim_end().split_text("\n\n").list()
  expect blocks[0] == "WEBVTT"
  blocks[1..].map(block => {
    rows = block.lines()
    (start, some(end)) = rows[0].cut_text(" --> ") else panic("a cue begins with its times")
    WrittenCue {
      start: read_time(start),
      end: read_time(end),
      lines: rows[1..].map(row => "{row}"),
    }
  })
}

// Rehearses bulletins for one region, which every estimate threatens at 2.5 s.
fn cues_for_one(name: Str, script: [(Int, News)]) -> List<WrittenCue> {
  var history = alert.History.new(450)
  for (time, news) in script {
    history.add(Bulletin { time, news }, [Forecast { intensity: 500, arrival: 2500 }])
  }

  cues_for(history.steps, ["{name}"], 4)
}

test "an alert that's never ended counts down, and then stays up" {
  expect cues_for_one("a", [(0, :estimate(quake))]).map(cue => (cue.start, cue.end, cue.lines[1]))
    == [
      (0, 501, "NEW a  5+  2 s"),
      (501, 1501, "NEW a  5+  1 s"),
      (1501, 2500, "NEW a  5+  0 s"),
      (2500, 3_596_400_000, "NEW a  5+  arrived"),
    ]
}

test "only an alert that was on the air is closed, and a new one cuts that short" {
  cues = cues_for_one("a", [
    (1000, :cancel),
    (3000, :estimate(quake)),
    (4000, :end),
    (5000, :cancel),
    (6000, :estimate(quake)),
    (7000, :cancel),
  ])
  expect cues.map(cue => (cue.start, cue.end, cue.lines[0])) == [
    (3000, 4000, "訓練 DRILL: earthquake alert"),
    (4000, 6000, "訓練 DRILL: the alert has ended"),
    (6000, 7000, "訓練 DRILL: earthquake alert"),
    (7000, 12_000, "訓練 DRILL: the alert is canceled"),
  ]
}

test "turns end in one long cue if the alert is never ended" {
  var history = alert.History.new(450)
  history.add(Bulletin { time: 1000, news: :estimate(quake) }, [
    Forecast { intensity: 500, arrival: 0 },
    Forecast { intensity: 600, arrival: 1 },
    Forecast { intensity: 500, arrival: 8000 },
  ])

  cues = cues_for(history.steps, names, 1, turn: 3)
  expect cues.map(cue => (cue.start, cue.end, cue.lines[1])) == [
    (1000, 4000, "NEW a  5+  arrived"),
    (4000, 7000, "NEW b  6+  arrived"),
    (7000, 7001, "NEW c  5+  1 s"),
    (7001, 8000, "NEW c  5+  0 s"),
    (8000, 10_000, "NEW c  5+  arrived"),
    (10_000, 3_596_400_000, "NEW b  6+  arrived"),
  ]
}

expect cues_for_one("<b>A&B-->", [(3000, :estimate(quake))])[0].lines[1]
  == "NEW &lt;b&gt;A&amp;B--&gt;  5+  arrived"

expect timestamp(3_723_004) == "01:02:03.004"

type Gap = Int where 1 <= it <= 2500
type Lead = Int where -1000 <= it <= 4000
data Entry { gap: Gap, is_end: Bool, regions: [(Bool, Lead); 3] }

test "the screen is right at both ends of every cue, with no gaps" (
  entries: [Entry; 6],
  room: Bool,
) {
  lines = if room { 3 } else { 2 }
  var history = alert.History.new(450), time = 0
  for entry in entries {
    time += entry.gap
    bulletin = Bulletin { time, news: if entry.is_end { :end } else { :estimate(quake) } }
    history.add(bulletin, entry.regions.map(((is_strong, lead)) => Forecast {
      intensity: if is_strong { 700 } else { 400 },
      arrival: time + lead,
    }))
  }

  steps = history.steps
  cues = cues_for(steps, names, lines)
  for i, cue in cues {
    expect cue.start < cue.end and (i == 0 or cues[i - 1].end <= cue.start)
    expect cue.lines[0].starts_with("訓練 DRILL: ")
    for now in [cue.start, cue.end - 1] {
      step = steps.last_where(step => step.bulletin.time <= now) else panic("a bulletin came first")
      expect cue.lines[1..]
        == step.listed.first_items(lines).map(listing => expected_line(listing, step, now))
    }
  }

  for i, step in steps {
    if step.listed.is_empty() { continue }
    (from, until) = (step.bulletin.time, steps.get(i + 1)?.bulletin.time else end_of_time)
    expect cues.filter(cue => from <= cue.start < until).sum(cue => cue.end - cue.start)
      == until - from
  }

  expect cues_for(steps, names, lines, :ja).map(in_english) == cues

  // Turns change nothing if every region fits.
  if room { expect cues_for(steps, names, lines, turn: 1) == cues }
}

fn in_english(cue: WrittenCue) -> WrittenCue {
  glossary = [
    ("緊急地震速報", "earthquake alert"),
    ("（3地域中2）", " (2 of 3 regions)"),
    ("速報は終了しました", "the alert has ended"),
    ("新", "NEW"),
    ("震度", ""),
    ("あと", ""),
    ("秒", " s"),
    ("到達", "arrived"),
  ]

  var lines = cue.lines
  for edit line in lines {
    for (japanese, english) in glossary { line = line.replace(japanese, english) }
  }

  WrittenCue { ..cue, lines }
}

fn expected_line(listing: Listing, step: Step, now: Int) -> Text {
  mark = if listing.announced_at == step.bulletin.time { "NEW " } else { "" }
  class = if listing.forecast.intensity == 700 { "7" } else { "4" }
  seconds = F64(listing.forecast.arrival - now) / 1000.0
  "{mark}{names[listing.region]}  {class}  {if seconds > 0.0 { "{seconds.floor()} s" } else { "arrived" }}"
}
