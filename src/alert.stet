// Decides which regions are on the alert's list after each bulletin, and in what order.
import ./bulletins { Bulletin, IssueTime }
import ./shaking { Forecast }

pub data Listing {
  region: Size,
  announced_at: IssueTime,  // The time of the bulletin that put it on the list.
  forecast: Forecast,       // The latest, which may since have fallen below the threshold.
}

// A bulletin, and the list that stands from then until the next one.
pub data Step { bulletin: Bulletin, listed: List<Listing> }

pub fn Step.is_new(self, listing: Listing) -> Bool { listing.announced_at == @bulletin.time }

pub spec fn is_listed(listed: [Listing], region: Int) -> Bool {
  any listing in listed { listing.region == region }
}

// `forecasts[i][region]` is what bulletin i expects there, and isn't read for an end or a
// cancellation. `threshold` is in hundredths.
pub fn rehearse(bulletins: [Bulletin], forecasts: [List<Forecast>], threshold: Int) -> List<Step> {
  require forecasts.size == bulletins.size

  var steps = List<Step>(), listed = List<Listing>()
  for i, bulletin in bulletins {
    listed = match bulletin.news {
      :estimate(_) => revise(listed, bulletin.time, forecasts[i], threshold)
      :end | :cancel => []
    }

    steps.push(Step { bulletin, listed })
  }

  steps
}

// Returns the list after an estimate that's issued at `time`.
fn revise(
  before: [Listing],
  time: IssueTime,
  forecasts: [Forecast],
  threshold: Int,
) -> List<Listing> {
  var was_listed = List.filled(forecasts.size, false), listed = List<Listing>()
  for listing in before {
    was_listed[listing.region] = true
    listed.push(Listing { ..listing, forecast: forecasts[listing.region] })
  }

  for region, forecast in forecasts {
    if forecast.intensity >= threshold and not was_listed[region] {
      listed.push(Listing { region, announced_at: time, forecast })
    }
  }

  listed.sort_by(priority)
  listed
}

// The newest come first. Of those that were announced together, the one with the least time does.
fn priority(listing: Listing) -> (Int, Int, Int, Int) {
  forecast = listing.forecast
  (-listing.announced_at, forecast.arrival, -Int(forecast.intensity), listing.region)
}
