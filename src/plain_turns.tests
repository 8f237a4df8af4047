// A drill's turns, by README.md's rules. Each is chosen from the whole list and all earlier turns.
import ./alert { Listing, Step }

// `end` is when it really ended, so it's earlier than planned if it was cut short.
pub data Turn { start: Int, end: Int, regions: List<Size> }

// Each alert has to be ended or canceled.
pub fn turns(steps: [Step], lines: Int, seconds: Int) -> List<Turn> {
  var all = List<Turn>()
  for i, first in steps {
    if first.listed.is_empty() or (i > 0 and not steps[i - 1].listed.is_empty()) { continue }
    var earlier = List<Turn>(), now = Int(first.bulletin.time)
    while not step_at(steps, now).listed.is_empty() {
      cut = steps.first_where(step => step.bulletin.time > now and cuts_short(step))
        else panic("the alert is ended")
      end = min(now + 1000 * seconds, cut.bulletin.time)
      regions = preferred(step_at(steps, now).listed, earlier, now).first_items(lines)
      earlier.push(Turn { start: now, end, regions: regions.sorted() })
      now = end
    }

    all.append(earlier)
  }

  all
}

pub fn step_at(steps: [Step], now: Int) -> Step {
  steps.last_where(step => step.bulletin.time <= now) else panic("a bulletin came first")
}

fn cuts_short(step: Step) -> Bool {
  step.bulletin.news is :end | :cancel
    or step.listed.any(listing => listing.announced_at == step.bulletin.time)
}

// When the region's latest counted turn since its announcement began, of those over by `now`.
pub fn last_counted(listing: Listing, turns: [Turn], now: Int) -> Int? {
  turns.last_where(turn => {
    listing.announced_at <= turn.start
      and turn.end <= now
      and turn.end - turn.start >= 1000
      and turn.regions.has(listing.region)
  })?.start
}

fn preferred(listed: [Listing], earlier: [Turn], now: Int) -> List<Size> {
  waiting = listed.filter(listing => last_counted(listing, earlier, now) is none)
  others = listed.filter(listing => not waiting.has(listing))
  not_reached = others
    .filter(listing => listing.forecast.arrival > now)
    .sorted_by(listing => last_counted(listing, earlier, now) else panic("it isn't waiting"))
  reached = others
    .filter(listing => listing.forecast.arrival <= now)
    .sorted_by(listing => -listing.forecast.intensity)
  (waiting + not_reached + reached).map(listing => listing.region)
}
