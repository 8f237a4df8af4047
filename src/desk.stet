// The report for the alert desk, which has the whole list after each bulletin, and the running
// order if regions take turns.
import ./alert { Step }
import ./bulletins
import ./config { Intensity }
import ./countdown
import ./running_order { Segment }
import ./scale

pub fn report(steps: [Step], segments: [Segment], regions: [Text]) -> Text {
  var text = "訓練 DRILL: regions to announce\n"
  for i, step in steps {
    text.add("\nBulletin {i + 1} at {step.bulletin}\n")
    if step.listed.is_empty() { text.add("  nothing to announce\n") }
    for listing in step.listed {
      mark = if step.is_new(listing) { "NEW" } else { "   " }
      intensity = listing.forecast.intensity
      class = scale.class_of(intensity).label.pad_end(2)
      left = "{countdown.at(step.bulletin.time, listing.forecast.arrival)}".pad_start(7)
      text.add(
        "  {mark}  {class} ({Intensity.units(intensity)})  {left}  {regions[listing.region]}\n"
      )
    }

    text.add(order_text(step, segments[i], regions))
  }

  text
}

fn order_text(step: Step, segment: Segment, regions: [Text]) -> Text {
  var text = ""
  for lineup in segment.lineups {
    if not lineup.is_handover { continue }
    names = lineup.places.map(place => regions[step.listed[place].region])
    text.add("  on air at {bulletins.in_seconds(lineup.start)} s: {names.join(" / ")}\n")
  }

  if not segment.missed.is_empty() {
    text.add("  missed: {segment.missed.map(region => regions[region]).join(" / ")}\n")
  }

  text
}
