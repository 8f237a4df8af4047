// Decides which of the listed regions are on the air, and when.
import ./alert { Listing, Step }

pub type Lines = Int where it >= 1, "must be at least 1"

// A caption has to end. This is 999 hours, which is later than any bulletin or arrival.
pub const end_of_time = 999 * 3_600_000

// Who is on the air from `start`, until the next lineup or the next bulletin.
pub data Lineup {
  start: Int,
  places: List<Size>,  // Where they are in the step's list, from the top down.
}

// The running order from one bulletin until the next. It has no lineup if no region is listed.
pub data Segment { lineups: List<Lineup> }

// When step i's list is replaced.
pub fn end_of(steps: [Step], i: Size) -> Int { steps.get(i + 1)?.bulletin.time else end_of_time }

// Returns a segment for each step.
pub fn plan(steps: [Step], lines: Lines) -> List<Segment> {
  steps.map(step => {
    if step.listed.is_empty() { return Segment { lineups: [] } }
    Segment { lineups: [Lineup { start: step.bulletin.time, places: top_of(step.listed, lines) }] }
  })
}

// The list is already in order of priority.
fn top_of(listed: [Listing], lines: Lines) -> List<Size> {
  claim result.size == min(lines, listed.size) and every at, place in result { place == at }

  // No region takes a line from one that was threatened more recently, or from one that was
  // announced with it and has less time.
  claim if alert.is_ranked(listed) {
    every place in result {
      shown = listed[place]
      every hidden in listed[result.size..] {
        shown.announced_at >= hidden.announced_at
          and if shown.announced_at == hidden.announced_at {
            shown.forecast.arrival <= hidden.forecast.arrival
          }
      }
    }
  }

  List.filled_by(min(lines, listed.size), place => Size(place))
}
