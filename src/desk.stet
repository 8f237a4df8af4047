// The report for the alert desk, which has the whole list after each bulletin.
import ./alert { Step }
import ./config { Intensity }
import ./countdown
import ./scale

pub fn report(steps: [Step], regions: [Text]) -> Text {
  var text = "訓練 DRILL: regions to announce\n"
  for i, step in steps {
    text.add("\nBulletin {i + 1} at {step.bulletin}\n")
    if step.listed.is_empty() { text.add("  nothing to announce\n") }
    for listing in step.listed {
      mark = if step.is_new(listing) { "NEW" } else { "   " }
      intensity = listing.forecast.intensity
      class = scale.class_of(intensity).label.pad_end(2)
      left = "{countdown.at(step.bulletin.time, listing.forecast.arrival)}".pad_start(7)
      text.add(
        "  {mark}  {class} ({Intensity.units(intensity)})  {left}  {regions[listing.region]}\n"
      )
    }
  }

  text
}
