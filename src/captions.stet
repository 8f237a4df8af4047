// Timed captions, as a WebVTT file on the drill's clock.
//
// A new cue begins at the very millisecond that any countdown on the screen changes. If they all
// ticked together once a second, each would promise too much time until the next tick.
import ./alert { Step }
import ./countdown { Countdown }
import ./heading { Heading }
import ./running_order { Lineup, Segment, end_of_time }
import ./scale
import ./wording { Language }

// How long viewers are told that an alert is over, unless another one begins first.
const closing_ms = 5000

// Begins each cue, except under the staff's own heading, which has these words somewhere.
const drill_mark = "訓練 DRILL: "

// What's on the screen from `start` until just before `end`.
data Cue { start: Int, end: Int, screen: Screen }
type Screen = alert(shown: List<Line>, listed: Size) | ended | canceled
data Line { region: Size, is_new: Bool, intensity: i32, left: Countdown }

// When step i's list is replaced.
spec fn end_of(steps: [Step], i: Int) -> Int {
  if 0 <= i + 1 < steps.size { steps[i + 1].bulletin.time } else { end_of_time }
}

// A line has the time that's left at this moment, rounded down to whole seconds.
spec fn Line.counts_down(self, now: Int, arrival: Int) -> Bool {
  match @left {
    :seconds(n) => now < arrival and now + 1000 * n <= arrival < now + 1000 * (n + 1)
    :arrived => arrival <= now
  }
}

// The line has the region at that place in the list, and is right in every millisecond.
spec fn Line.is_right(self, step: Step, place: Int, from: Int, until: Int) -> Bool {
  step.listed.get(place) is some(listing)
    and @region == listing.region
    and @intensity == listing.forecast.intensity
    and @is_new == (listing.announced_at == step.bulletin.time)
    and every now in from..until { @counts_down(now, listing.forecast.arrival) }
}

// The cue has the lineup's regions and no others.
spec fn Cue.shows_lineup(self, step: Step, lineup: Lineup) -> Bool {
  @screen is :alert(shown, listed)
    and listed == step.listed.size
    and 0 < shown.size == lineup.places.size
    and every at, line in shown { line.is_right(step, lineup.places[at], @start, @end) }
}

// From its start to its end, the cue shows the lineup that's on the air.
spec fn Cue.shows(self, step: Step, segment: Segment) -> Bool {
  any k, lineup in segment.lineups {
    lineup.start <= @start
      and (k + 1 == segment.lineups.size or @end <= segment.lineups[k + 1].start)
      and @shows_lineup(step, lineup)
  }
}

// The cue says what bulletin i does, at its time.
spec fn Cue.is_from(self, steps: [Step], i: Int, segment: Segment) -> Bool {
  steps.get(i) is some(step) and match @screen {
    :alert(_, _) =>
      step.bulletin.time <= @start and @end <= end_of(steps, i) and @shows(step, segment)
    :ended => step.bulletin.news is :end and @start == step.bulletin.time
    :canceled => step.bulletin.news is :cancel and @start == step.bulletin.time
  }
}

spec fn all_cues_end_by(time: Int) -> Bool {
  every add_cue(cue, _, _, _, _) returned _ { cue.end <= time }
}

spec fn is_captioned(step: Step, segment: Segment, from: Int, until: Int) -> Bool {
  every now in from..until {
    any add_cue(cue, _, _, _, _) returned _ {
      cue.start <= now < cue.end and cue.shows(step, segment)
    }
  }
}

spec fn has_no_gaps(steps: [Step], count: Int, segments: [Segment]) -> Bool {
  every i, step in steps {
    if i < count and not step.listed.is_empty() {
      segments.get(i) is some(segment)
        and is_captioned(step, segment, step.bulletin.time, end_of(steps, i))
    }
  }
}

// The cue tells of the first step's end or cancellation, for five seconds or until another alert.
spec fn Cue.closes(self, later: [Step]) -> Bool {
  later.first() is some(first)
    and @screen == (if first.bulletin.news is :end { Screen.ended } else { Screen.canceled })
    and @start == first.bulletin.time
    and @end <= @start + 5000
    and (@end == @start + 5000
      or any step in later { not step.listed.is_empty() and step.bulletin.time == @end })
}

spec fn are_closed(steps: [Step], count: Int) -> Bool {
  every i in 0..min(count, steps.size - 1) {
    if not steps[i].listed.is_empty() and steps[i + 1].bulletin.news is :end | :cancel {
      any add_cue(cue, _, _, _, _) returned _ { cue.closes(steps[i + 1..]) }
    }
  }
}

pub fn write<E>(
  steps: [Step],
  segments: [Segment],
  regions: [Text],
  language: Language,
  heading: Heading?,
  add: fn([u8]) fails E,
) {
  proved require alert.is_in_order(steps) and running_order.covers(segments, steps)
  proved require every step in steps {
    step.bulletin.news is :estimate(_) or step.listed.is_empty()
  }

  // The cues are in order, and none is empty or overlaps another.
  claim before add_cue(cue, _, _, _, _) { cue.start < cue.end and all_cues_end_by(cue.start) }

  // No cue says anything that isn't so.
  claim before add_cue(cue, _, _, _, _) {
    any i in 0..steps.size { cue.is_from(steps, i, segments[i]) }
  }

  // There's no gap while any region is listed.
  claim if succeeds { has_no_gaps(steps, steps.size, segments) }

  // Viewers who saw an alert are always told that it's over.
  claim if succeeds { are_closed(steps, steps.size) }

  add("WEBVTT\n")
  for i, step in steps {
    invariant are_closed(steps, i)
    invariant every later in i..steps.size {
      steps[later].listed.is_empty() or all_cues_end_by(steps[later].bulletin.time)
    }

    if step.listed.is_empty() { continue }
    until = running_order.end_of(steps, i)
    var now = Int(step.bulletin.time)
    while now < until {
      invariant step.bulletin.time <= now <= until and all_cues_end_by(now)
      invariant is_captioned(step, segments[i], step.bulletin.time, now)

      cue = alert_cue(step, segments[i], now, until)
      add_cue(cue, regions, language, heading, add)
      now = cue.end
    }

    if closing_cue(steps[i + 1..]) is some(cue) { add_cue(cue, regions, language, heading, add) }
  }
}

// Returns the cue that begins now, and lasts until its regions or one of its countdowns change.
fn alert_cue(step: Step, segment: Segment, now: Int, until: Int) -> Cue {
  proved require segment.covers(step, until) and not step.listed.is_empty()
  proved require step.bulletin.time <= now < until
  claim result.start == now and now < result.end <= until and result.shows(step, segment)

  next = segment.lineups.partition_point(each => each.start <= now)
  var shown = List<Line>(), end = segment.lineups.get(next)?.start else until
  lineup = segment.lineups[next - 1]
  for at, place in lineup.places {
    invariant now < end <= (segment.lineups.get(next)?.start else until) and shown.size == at
    invariant every done, line in shown { line.is_right(step, lineup.places[done], now, end) }

    listing = step.listed[place]
    end = min(end, countdown.next_change(now, listing.forecast.arrival) else end)
    shown.push(Line {
      region: listing.region,
      is_new: step.is_new(listing),
      intensity: listing.forecast.intensity,
      left: countdown.at(now, listing.forecast.arrival),
    })
  }

  Cue { start: now, end, screen: :alert(shown, step.listed.size) }
}

// Returns the cue that says the alert is over, if the first of the later steps ends or cancels it.
fn closing_cue(later: [Step]) -> Cue? {
  claim if later.first() is some(first) and first.bulletin.news is :end | :cancel {
    result is some(cue) and cue.closes(later)
  }

  bulletin = (try later.first()).bulletin
  screen: Screen = match bulletin.news {
    :end => :ended
    :cancel => :canceled
    :estimate(_) => return none
  }

  next_alert = later.first_where(step => not step.listed.is_empty())?.bulletin.time else end_of_time
  Cue { start: bulletin.time, end: min(bulletin.time + closing_ms, next_alert), screen }
}

// Every cue is written here, so that `write`'s claims cover it, and it has the mark of a drill.
fn add_cue<E>(
  cue: Cue,
  regions: [Text],
  language: Language,
  heading: Heading?,
  add: fn([u8]) fails E,
) {
  text = match cue.screen {
    :alert(shown, listed) => alert_text(shown, listed, regions, language, heading)
    :ended => drill_mark + language.ended
    :canceled => drill_mark + language.canceled
  }

  add("\n{timestamp(cue.start)} --> {timestamp(cue.end)}\n{text}\n")
}

fn alert_text(
  shown: [Line],
  listed: Size,
  regions: [Text],
  language: Language,
  heading: Heading?,
) -> Text {
  var text = if heading is some(own) { escape(own.text) } else { drill_mark + language.alert }
  if shown.size < listed { text.add(language.count(shown.size, listed)) }
  for line in shown {
    text.add("\n")
    if line.is_new { text.add(language.new_mark) }
    intensity = language.intensity(scale.class_of(line.intensity))
    text.add("{escape(regions[line.region])}  {intensity}  {language.time_left(line.left)}")
  }

  text
}

fn timestamp(ms: Int) -> Text {
  (hours, minutes, seconds) = (ms / 3_600_000, ms / 60_000 % 60, ms / 1000 % 60)
  "{hours.zero_pad(2)}:{minutes.zero_pad(2)}:{seconds.zero_pad(2)}.{(ms % 1000).zero_pad(3)}"
}

fn escape(text: Str) -> Text {
  // Nothing in it can open a tag, or be taken for the arrow between a cue's times.
  claim not result.bytes.has('<') and not result.bytes.has('>')

  text.replace("&", "&amp;").replace("<", "&lt;").replace(">", "&gt;")
}
