// Timed captions, as a WebVTT file on the drill's clock.
//
// A new cue begins at the very millisecond that any countdown on the screen changes. If they all
// ticked together once a second, each would promise too much time until the next tick.
import ./alert { Listing, Step }
import ./countdown
import ./scale

pub type Lines = Int where it >= 1, "must be at least 1"

// How long viewers are told that an alert is over, unless another one begins first.
const closing_ms = 5000

// A cue has to end. This is 999 hours, which is later than any bulletin or arrival.
const end_of_time = 999 * 3_600_000

pub fn write<E>(steps: [Step], regions: [Text], lines: Lines, add: fn([u8]) fails E) {
  add("WEBVTT\n")
  for i, step in steps {
    if step.listed.is_empty() { continue }
    until = steps.get(i + 1)?.bulletin.time else end_of_time
    shown = on_screen(step.listed, lines)
    var now = Int(step.bulletin.time)
    while now < until {
      var end = Int(until)
      for listing in shown {
        end = min(end, countdown.next_change(now, listing.forecast.arrival) else end)
      }

      add(cue(now, end, alert_text(step, shown, regions, now)))
      now = end
    }

    if closing_cue(steps[i + 1..]) is some(closing) { add(closing) }
  }
}

// The list is already in order of priority.
fn on_screen(listed: [Listing], lines: Lines) -> [Listing] {
  claim result == listed[..min(lines, listed.size)]

  // No region takes a line from one that was threatened more recently, or from one that was
  // announced with it and has less time.
  claim if alert.is_ranked(listed) {
    every shown in result {
      every hidden in listed[result.size..] {
        shown.announced_at >= hidden.announced_at
          and if shown.announced_at == hidden.announced_at {
            shown.forecast.arrival <= hidden.forecast.arrival
          }
      }
    }
  }

  listed.first_items(lines)
}

fn alert_text(step: Step, shown: [Listing], regions: [Text], now: Int) -> Text {
  var text = "earthquake alert"
  if shown.size < step.listed.size { text.add(" ({shown.size} of {step.listed.size} regions)") }
  for listing in shown {
    text.add(if step.is_new(listing) { "\nNEW " } else { "\n" })
    class = scale.class_of(listing.forecast.intensity)
    left = countdown.at(now, listing.forecast.arrival)
    text.add("{escape(regions[listing.region])}  {class.label}  {left}")
  }

  text
}

// Returns the cue that says the alert is over, if the first of the later steps ends or cancels it.
fn closing_cue(later: [Step]) -> Text? {
  bulletin = (try later.first()).bulletin
  text = match bulletin.news {
    :end => "the alert has ended"
    :cancel => "the alert is canceled"
    :estimate(_) => return none
  }

  next_alert = later.first_where(step => not step.listed.is_empty())?.bulletin.time else end_of_time
  cue(bulletin.time, min(bulletin.time + closing_ms, next_alert), text)
}

// Every cue is made here, so that none can lack the mark of a drill.
fn cue(start: Int, end: Int, text: Str) -> Text {
  "\n{timestamp(start)} --> {timestamp(end)}\n訓練 DRILL: {text}\n"
}

fn timestamp(ms: Int) -> Text {
  (hours, minutes, seconds) = (ms / 3_600_000, ms / 60_000 % 60, ms / 1000 % 60)
  "{hours.zero_pad(2)}:{minutes.zero_pad(2)}:{seconds.zero_pad(2)}.{(ms % 1000).zero_pad(3)}"
}

fn escape(name: Str) -> Text {
  name.replace("&", "&amp;").replace("<", "&lt;").replace(">", "&gt;")
}
