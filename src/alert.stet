// Decides which regions are on the alert's list after each bulletin, and in what order.
import ./bulletins { Bulletin, IssueTime }
import ./shaking { Forecast }

pub data Listing {
  region: Size,
  announced_at: IssueTime,  // The time of the bulletin that put it on the list.
  forecast: Forecast,       // The latest, which may since have fallen below the threshold.
}

// A bulletin, and the list that stands from then until the next one.
pub data Step { bulletin: Bulletin, listed: List<Listing> }

pub fn Step.is_new(self, listing: Listing) -> Bool { listing.announced_at == @bulletin.time }

spec fn is_listed(listed: [Listing], region: Int) -> Bool {
  any listing in listed { listing.region == region }
}

// Every region that reaches the threshold is listed.
spec fn misses_nobody(listed: [Listing], forecasts: [Forecast], threshold: Int) -> Bool {
  every region, forecast in forecasts {
    if forecast.intensity >= threshold { is_listed(listed, region) }
  }
}

spec fn drops_nobody(before: [Listing], listed: [Listing]) -> Bool {
  every earlier in before { is_listed(listed, earlier.region) }
}

// A listing has its region's latest forecast. Either it was there before, and keeps its time, or it
// has just reached the threshold.
spec fn has_cause(
  listing: Listing,
  before: [Listing],
  time: Int,
  forecasts: [Forecast],
  threshold: Int,
) -> Bool {
  forecasts.get(listing.region) == listing.forecast
    and if is_listed(before, listing.region) {
      any earlier in before {
        earlier.region == listing.region and earlier.announced_at == listing.announced_at
      }
    } else {
      listing.forecast.intensity >= threshold and listing.announced_at == time
    }
}

spec fn has_no_repeats(listed: [Listing]) -> Bool {
  every j in 0..listed.size {
    every i in 0..j { listed[i].region != listed[j].region }
  }
}

// The newer goes first. Of two that were announced together, the sooner does, then the stronger,
// and then the first in the grid's file.
pub spec fn outranks(a: Listing, b: Listing) -> Bool {
  if a.announced_at != b.announced_at { return a.announced_at > b.announced_at }
  if a.forecast.arrival != b.forecast.arrival { return a.forecast.arrival < b.forecast.arrival }
  if a.forecast.intensity != b.forecast.intensity {
    return a.forecast.intensity > b.forecast.intensity
  }

  a.region < b.region
}

pub spec fn is_ranked(listed: [Listing]) -> Bool {
  every j in 0..listed.size {
    every i in 0..j { not outranks(listed[j], listed[i]) }
  }
}

// All that a step's list owes to the one before it.
spec fn follows(step: Step, before: [Listing], forecasts: [Forecast], threshold: Int) -> Bool {
  match step.bulletin.news {
    :estimate(_) => misses_nobody(step.listed, forecasts, threshold)
      and drops_nobody(before, step.listed)
      and is_ranked(step.listed)
      and has_no_repeats(step.listed)
      and every listing in step.listed {
        has_cause(listing, before, step.bulletin.time, forecasts, threshold)
      }
    :end | :cancel => step.listed.is_empty()
  }
}

spec fn list_before(standing: [Listing], steps: [Step], i: Int) -> [Listing] {
  if 0 < i <= steps.size { steps[i - 1].listed } else { standing }
}

// `forecasts[i][region]` is what bulletin i expects there, and isn't read for an end or a
// cancellation. `threshold` is in hundredths. To go on with a drill, pass its last list as
// `standing`.
pub fn rehearse(
  bulletins: [Bulletin],
  forecasts: [List<Forecast>],
  threshold: Int,
  standing: [Listing] = [],
) -> List<Step> {
  require forecasts.size == bulletins.size

  claim result.size == bulletins.size
  claim every i, step in result { step.bulletin == bulletins[i] }
  claim if has_no_repeats(standing) {
    every i, step in result {
      follows(step, list_before(standing, result, i), forecasts[i], threshold)
    }
  }

  var steps = List<Step>(), listed = copy standing
  for i, bulletin in bulletins {
    invariant steps.size == i and listed == list_before(standing, steps, i)

    listed = match bulletin.news {
      :estimate(_) => revise(listed, bulletin.time, forecasts[i], threshold)
      :end | :cancel => []
    }

    steps.push(Step { bulletin, listed })
  }

  steps
}

// Returns the list after an estimate that's issued at `time`.
fn revise(
  before: [Listing],
  time: IssueTime,
  forecasts: [Forecast],
  threshold: Int,
) -> List<Listing> {
  claim misses_nobody(result, forecasts, threshold)
  claim drops_nobody(before, result)
  claim every listing in result { has_cause(listing, before, time, forecasts, threshold) }
  claim is_ranked(result)
  claim if has_no_repeats(before) { has_no_repeats(result) }

  var was_listed = List.filled(forecasts.size, false), listed = List<Listing>()
  for at, listing in before {
    invariant every region, was in was_listed { was == is_listed(before[..at], region) }

    was_listed[listing.region] = true
    listed.push(Listing { ..listing, forecast: forecasts[listing.region] })
  }

  for region, forecast in forecasts {
    invariant misses_nobody(listed, forecasts[..region], threshold) and drops_nobody(before, listed)
    invariant every listing in listed { listing.region < region or was_listed[listing.region] }

    if forecast.intensity >= threshold and not was_listed[region] {
      listed.push(Listing { region, announced_at: time, forecast })
    }
  }

  listed.sort_by(priority)
  listed
}

// The newest come first. Of those that were announced together, the one with the least time does.
fn priority(listing: Listing) -> (Int, Int, Int, Int) {
  forecast = listing.forecast
  (-listing.announced_at, forecast.arrival, -Int(forecast.intensity), listing.region)
}
