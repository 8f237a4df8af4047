// A drill's lists, by NOTES.md's rules and the plain 32-bit estimates, one bulletin at a time.
import ./alert { Listing, Step }
import ./bulletins { Bulletin, IssueTime }
import ./plain_f32
import ./shaking { Model }

pub fn steps(model: Model, script: [Bulletin]) -> List<Step> {
  var announced = Map<Size, IssueTime>()
  script.map(bulletin => {
    quake = bulletin.quake() else {
      announced.clear()
      return Step { bulletin, listed: [] }
    }

    var listed = List<Listing>()
    for region, forecast in plain_f32.forecast(model, quake) {
      if forecast.intensity >= model.config.threshold.units or announced.has(region) {
        announced_at = announced.get_or_insert(region, bulletin.time)
        listed.push(Listing { region, announced_at, forecast })
      }
    }

    // Each sort keeps the order of its ties, so the last one counts most.
    listed.sort_by_int(listing => -Int(listing.forecast.intensity))
    listed.sort_by_int(listing => listing.forecast.arrival)
    listed.sort_by_int(listing => -listing.announced_at)
    Step { bulletin, listed }
  })
}
