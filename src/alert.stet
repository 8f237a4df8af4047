// Decides which regions are on the alert's list after each bulletin, and in what order.
import ./bulletins { Bulletin, IssueTime }
import ./shaking { Forecast }

pub data Listing {
  region: Size,
  announced_at: IssueTime,  // The time of the bulletin that put it on the list.
  forecast: Forecast,       // The latest, which may since have fallen below the threshold.
}

// A bulletin, and the list that stands from then until the next one.
pub data Step { bulletin: Bulletin, listed: List<Listing> }

pub fn Step.is_new(self, listing: Listing) -> Bool { listing.announced_at == @bulletin.time }

pub spec fn is_listed(listed: [Listing], region: Int) -> Bool {
  any listing in listed { listing.region == region }
}

// Every region that reaches the threshold is listed.
spec fn misses_nobody(listed: [Listing], forecasts: [Forecast], threshold: Int) -> Bool {
  every region, forecast in forecasts {
    if forecast.intensity >= threshold { is_listed(listed, region) }
  }
}

pub spec fn drops_nobody(before: [Listing], listed: [Listing]) -> Bool {
  every earlier in before { is_listed(listed, earlier.region) }
}

// A listing has its region's latest forecast. Either it was there before, and keeps its time, or it
// has just reached the threshold.
spec fn has_cause(
  listing: Listing,
  before: [Listing],
  time: Int,
  forecasts: [Forecast],
  threshold: Int,
) -> Bool {
  forecasts.get(listing.region) == listing.forecast
    and if is_listed(before, listing.region) {
      any earlier in before {
        earlier.region == listing.region and earlier.announced_at == listing.announced_at
      }
    } else {
      listing.forecast.intensity >= threshold and listing.announced_at == time
    }
}

spec fn has_no_repeats(listed: [Listing]) -> Bool {
  every j in 0..listed.size {
    every i in 0..j { listed[i].region != listed[j].region }
  }
}

// The newer goes first. Of two that were announced together, the sooner does, then the stronger,
// and then the first in the grid's file.
pub spec fn outranks(a: Listing, b: Listing) -> Bool {
  if a.announced_at != b.announced_at { return a.announced_at > b.announced_at }
  if a.forecast.arrival != b.forecast.arrival { return a.forecast.arrival < b.forecast.arrival }
  if a.forecast.intensity != b.forecast.intensity {
    return a.forecast.intensity > b.forecast.intensity
  }

  a.region < b.region
}

pub spec fn is_ranked(listed: [Listing]) -> Bool {
  every j in 0..listed.size {
    every i in 0..j { not outranks(listed[j], listed[i]) }
  }
}

// All that a step's list owes to the one before it.
spec fn follows(step: Step, before: [Listing], forecasts: [Forecast], threshold: Int) -> Bool {
  match step.bulletin.news {
    :estimate(_) => misses_nobody(step.listed, forecasts, threshold)
      and drops_nobody(before, step.listed)
      and is_ranked(step.listed)
      and has_no_repeats(step.listed)
      and every listing in step.listed {
        has_cause(listing, before, step.bulletin.time, forecasts, threshold)
      }
    :end | :cancel => step.listed.is_empty()
  }
}

pub spec fn list_before(steps: [Step], i: Int) -> [Listing] {
  if 0 < i <= steps.size { steps[i - 1].listed } else { [] }
}

pub spec fn is_in_order(steps: [Step]) -> Bool {
  every j in 0..steps.size {
    every i in 0..j { steps[i].bulletin.time < steps[j].bulletin.time }
  }
}

// A drill's steps so far. Other modules can only add a bulletin, so none can lose or swap a list.
pub type History {
  pub readonly threshold: Int,  // In hundredths.
  pub readonly steps: List<Step>,
  pub readonly forecasts: ProofOnly<List<List<Forecast>>>,  // Those that each step was given.
}
  claim @forecasts.size == @steps.size
  claim every i, step in @steps {
    follows(step, list_before(@steps, i), @forecasts[i], @threshold)
  }

pub fn History.new(threshold: Int) -> History {
  History { threshold, steps: [], forecasts: proof_only([]) }
}

// `forecasts` has what the bulletin expects in each region, and isn't read for an end or a
// cancellation.
pub fn History.add(edit self, bulletin: Bulletin, forecasts: [Forecast]) {
  claim @threshold == old @threshold and @forecasts == old @forecasts + [forecasts]
  claim @steps.size == old @steps.size + 1 and identical(@steps[..old @steps.size], old @steps)
  claim identical(@steps[old @steps.size].bulletin, bulletin)

  listed = match bulletin.news {
    :estimate(_) => revise(@steps.last()?.listed else [], bulletin.time, forecasts, @threshold)
    :end | :cancel => []
  }

  @steps.push(Step { bulletin, listed })
  @forecasts = proof_only(@forecasts + [forecasts])
}

// Whether step `then` brought the region to the threshold, in an alert that's still on at step
// `now`.
spec fn History.threatened(self, region: Int, then: Int, now: Int) -> Bool {
  0 <= then <= now < @steps.size
    and @forecasts[then].get(region) is some(forecast)
    and forecast.intensity >= @threshold
    and every i in then..now + 1 { @steps[i].bulletin.news is :estimate(_) }
}

// Nobody who has been in danger is left off the list, or dropped from it, until the alert is over.
pub proof fn stays_listed(history: History, region: Int, then: Int, now: Int) {
  require history.threatened(region, then, now)
  decreases now
  claim is_listed(history.steps[now].listed, region)

  if then < now { stays_listed(history, region, then, now - 1) }
}

// Nobody is alarmed without cause. A listing dates from the first bulletin of this alert that
// brought its region to the threshold.
pub proof fn is_no_false_alarm(history: History, listing: Listing, now: Int) {
  require 0 <= now < history.steps.size and history.steps[now].listed.has(listing)
  decreases now
  claim any then in 0..now + 1 {
    history.threatened(listing.region, then, now)
      and listing.announced_at == history.steps[then].bulletin.time
      and every earlier in 0..then { not history.threatened(listing.region, earlier, now) }
  }

  before = list_before(history.steps, now)
  if before.first_where(earlier => earlier.region == listing.region) is some(earlier) {
    is_no_false_alarm(history, earlier, now - 1)
  } else {
    prove every then in 0..now { not history.threatened(listing.region, then, now) } by {
      stays_listed(history, listing.region, then, now - 1)
    }
  }
}

// Returns the list after an estimate that's issued at `time`.
fn revise(
  before: [Listing],
  time: IssueTime,
  forecasts: [Forecast],
  threshold: Int,
) -> List<Listing> {
  claim misses_nobody(result, forecasts, threshold)
  claim drops_nobody(before, result)
  claim every listing in result { has_cause(listing, before, time, forecasts, threshold) }
  claim is_ranked(result)
  claim if has_no_repeats(before) { has_no_repeats(result) }

  var was_listed = List.filled(forecasts.size, false), listed = List<Listing>()
  for at, listing in before {
    invariant every region, was in was_listed { was == is_listed(before[..at], region) }

    was_listed[listing.region] = true
    listed.push(Listing { ..listing, forecast: forecasts[listing.region] })
  }

  for region, forecast in forecasts {
    invariant misses_nobody(listed, forecasts[..region], threshold) and drops_nobody(before, listed)
    invariant every listing in listed { listing.region < region or was_listed[listing.region] }

    if forecast.intensity >= threshold and not was_listed[region] {
      listed.push(Listing { region, announced_at: time, forecast })
    }
  }

  listed.sort_by(priority)
  listed
}

// The newest come first. Of those that were announced together, the one with the least time does.
fn priority(listing: Listing) -> (Int, Int, Int, Int) {
  forecast = listing.forecast
  (-listing.announced_at, forecast.arrival, -Int(forecast.intensity), listing.region)
}
