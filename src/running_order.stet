// Decides which of the listed regions are on the air, and when.
import ./alert { Listing, Step }
import ./turn_queue { LastTurns, Queue }

pub type Lines = Int where it >= 1, "must be at least 1"
pub type TurnSeconds = Int where 1 <= it <= 60, "must be 1 to 60"

// A turn counts if it lasted this long.
const counted_ms = 1000

// A caption has to end. This is 999 hours, which is later than any bulletin or arrival.
pub const end_of_time = 999 * 3_600_000

// Who is on the air from `start`, until the next lineup or the next bulletin.
pub data Lineup {
  start: Int,
  places: List<Size>,         // Where they are in the step's list, from the top down.
  is_handover: Bool = false,  // It begins a turn whose regions aren't the last turn's.
}

// The running order from one bulletin until the next.
pub data Segment {
  lineups: List<Lineup> = [],  // There's none if no region is listed.
  missed: List<Size> = [],  // The regions that were still waiting, if the bulletin ends the alert.
}

// When step i's list is replaced.
pub fn end_of(steps: [Step], i: Size) -> Int { steps.get(i + 1)?.bulletin.time else end_of_time }

// Returns a segment for each step.
pub fn plan(steps: [Step], lines: Lines, turn: TurnSeconds?) -> List<Segment> {
  if turn is some(seconds) {
    in_turns(steps, lines, 1000 * seconds)
  } else {
    newest_first(steps, lines)
  }
}

fn newest_first(steps: [Step], lines: Lines) -> List<Segment> {
  steps.map(step => {
    if step.listed.is_empty() { return Segment {} }
    Segment { lineups: [Lineup { start: step.bulletin.time, places: top_of(step.listed, lines) }] }
  })
}

// The list is already in order of priority.
fn top_of(listed: [Listing], lines: Lines) -> List<Size> {
  claim result.size == min(lines, listed.size) and every at, place in result { place == at }

  // No region takes a line from one that was threatened more recently, or from one that was
  // announced with it and has less time.
  claim if alert.is_ranked(listed) {
    every place in result {
      shown = listed[place]
      every hidden in listed[result.size..] {
        shown.announced_at >= hidden.announced_at
          and if shown.announced_at == hidden.announced_at {
            shown.forecast.arrival <= hidden.forecast.arrival
          }
      }
    }
  }

  List.filled_by(min(lines, listed.size), place => Size(place))
}

fn in_turns(steps: [Step], lines: Lines, turn_ms: Int) -> List<Segment> {
  var segments = List<Segment>(), rota = Rota {}
  for i, step in steps {
    if step.listed.is_empty() {
      last_list = if i > 0 { steps[i - 1].listed[..] } else { [] }
      rota.end_turn(step.bulletin.time)
      segments.push(Segment { missed: rota.still_waiting(last_list) })
      rota = Rota {}
    } else {
      segments.push(Segment { lineups: rota.air(step, end_of(steps, i), lines, turn_ms) })
    }
  }

  segments
}

data Turn { start: Int = 0, end: Int = 0, regions: Set<Size> = Set() }

// An alert's turns so far. The latest isn't in `last_turns` until it's over.
type Rota { turn: Turn = Turn {}, last_turns: LastTurns = Map() }

// Returns the lineups from the step's bulletin until just before `until`. A turn that ends at that
// very time is left running, so that the next bulletin is applied first.
fn Rota.air(edit self, step: Step, until: Int, lines: Lines, turn_ms: Int) -> List<Lineup> {
  listed = step.listed
  var now = if listed.any(listing => step.is_new(listing)) {
    Int(step.bulletin.time)
  } else {
    @turn.end
  }

  var lineups = List<Lineup>(), queue = Queue.new(listed)
  if step.bulletin.time < now {
    lineups.push(Lineup { start: step.bulletin.time, places: places_of(@turn.regions, listed) })
  }

  while now < until {
    @end_turn(now)
    places = queue.choose(listed, @last_turns, now, lines)
    regions = Set.of(places.map(place => listed[place].region))
    is_handover = regions != @turn.regions
    if is_handover or lineups.is_empty() {
      lineups.push(Lineup { start: now, places, is_handover })
    }

    // Once nobody is waiting or has time left, every turn until the next bulletin is the same. So
    // they're taken as one, which may last for 999 hours.
    is_settled = places.all(place => {
      @last_turns.has(listed[place].region) and listed[place].forecast.arrival <= now
    })

    length = if is_settled { (until - now).round_up(turn_ms) } else { turn_ms }
    @turn = Turn { start: now, end: now + length, regions }
    now = @turn.end
  }

  lineups
}

fn Rota.end_turn(edit self, now: Int) {
  if now - @turn.start < counted_ms { return }
  for region in @turn.regions { @last_turns[region] = @turn.start }
}

fn Rota.still_waiting(self, listed: [Listing]) -> List<Size> {
  listed.map(listing => listing.region).filter(region => not @last_turns.has(region))
}

fn places_of(regions: Set<Size>, listed: [Listing]) -> List<Size> {
  var places = List<Size>()
  for place, listing in listed {
    if regions.has(listing.region) { places.push(place) }
  }

  places
}
