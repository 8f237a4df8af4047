// Decides which of the listed regions are on the air, and when.
part proofs/running_order

import ./alert { Listing, Step }
import ./turn_queue { LastTurns, Queue }

pub type Lines = Int where it >= 1, "must be at least 1"
pub type TurnSeconds = Int where 1 <= it <= 60, "must be 1 to 60"
type TurnMs = Int where 1000 <= it <= 60_000

// A turn counts if it lasted this long.
const counted_ms = 1000

// A caption has to end. This is 999 hours, which is later than any bulletin or arrival.
pub const end_of_time = 999 * 3_600_000

// Who is on the air from `start`, until the next lineup or the next bulletin.
pub data Lineup {
  start: Int,
  places: List<Size>,         // Where they are in the step's list, from the top down.
  is_handover: Bool = false,  // It begins a turn whose regions aren't the last turn's.
}

// The running order from one bulletin until the next.
pub data Segment {
  lineups: List<Lineup> = [],  // There's none if no region is listed.
  missed: List<Size> = [],  // The regions that were still waiting, if the bulletin ends the alert.
}

// When step i's list is replaced.
pub fn end_of(steps: [Step], i: Size) -> Int { steps.get(i + 1)?.bulletin.time else end_of_time }

// While any region is listed there's a lineup, and it has some of them, in the desk's order.
pub spec fn Segment.covers(self, step: Step, until: Int) -> Bool {
  @lineups.is_empty() == step.listed.is_empty()
    and (@lineups.is_empty() or @lineups[0].start == step.bulletin.time)
    and every k, lineup in @lineups {
      lineup.start < until
        and (every earlier in 0..k { @lineups[earlier].start < lineup.start })
        and not lineup.places.is_empty()
        and turn_queue.are_places(lineup.places, step.listed)
    }
}

pub spec fn covers(segments: [Segment], steps: [Step]) -> Bool {
  segments.size == steps.size
    and every i, segment in segments { segment.covers(steps[i], end_of(steps, i)) }
}

// Within an alert, a list has all of the last one's regions, and the first has a new one.
spec fn only_grows(steps: [Step]) -> Bool {
  every i, step in steps {
    before = alert.list_before(steps, i)
    step.listed.is_empty()
      or (alert.drops_nobody(before, step.listed)
        and (not before.is_empty() or step.is_new(step.listed[0])))
  }
}

spec fn Lineup.has(self, step: Step, region: Size) -> Bool {
  any place in @places { step.listed.get(place)?.region == region }
}

// Whether the region is in the last of the first `count` lineups.
spec fn is_left_on_air(lineups: [Lineup], count: Int, step: Step, region: Size) -> Bool {
  lineups.get(count - 1) is some(lineup) and lineup.has(step, region)
}

// Whether the region is on the air just before the kth lineup of segment i.
spec fn was_on_air(segments: [Segment], steps: [Step], i: Int, k: Int, region: Size) -> Bool {
  from = if k > 0 { i } else { i - 1 }
  segments.get(from) is some(segment)
    and steps.get(from) is some(step)
    and is_left_on_air(segment.lineups, if k > 0 { k } else { segment.lineups.size }, step, region)
}

// The regions on the air change only at a handover, which is what the desk is told of.
spec fn marks_every_change(segments: [Segment], steps: [Step]) -> Bool {
  segments.size <= steps.size and every i, segment in segments {
    every k, lineup in segment.lineups {
      lineup.is_handover or every region: Size {
        lineup.has(steps[i], region) == was_on_air(segments, steps, i, k, region)
      }
    }
  }
}

// Each handover has the queue's choice from the list that stands, for that moment and all the
// lines.
spec fn are_chosen(lineups: [Lineup], step: Step, lines: Int) -> Bool {
  every lineup in lineups {
    not lineup.is_handover
      or any Queue.choose(_, listed, _, now, room) returned places {
        listed == step.listed and now == lineup.start and room == lines and places == lineup.places
      }
  }
}

// Each bulletin has one lineup, with as many regions as fit from the top of its list.
spec fn shows_the_top(segments: [Segment], steps: [Step], lines: Int) -> Bool {
  segments.size == steps.size and every i, segment in segments {
    segment.lineups.size <= 1 and segment.missed.is_empty() and every lineup in segment.lineups {
      not lineup.is_handover
        and lineup.places.size == min(lines, steps[i].listed.size)
        and every at, place in lineup.places { place == at }
    }
  }
}

// Returns a segment for each step.
pub fn plan(steps: [Step], lines: Lines, turn: TurnSeconds?) -> List<Segment> {
  proved require alert.is_in_order(steps) and only_grows(steps)
  claim covers(result, steps)
  claim if turn is none {
    shows_the_top(result, steps, lines)
  } else {
    marks_every_change(result, steps)
      and every i, segment in result { are_chosen(segment.lineups, steps[i], lines) }
  }

  if turn is some(seconds) {
    in_turns(steps, lines, 1000 * seconds)
  } else {
    newest_first(steps, lines)
  }
}

fn newest_first(steps: [Step], lines: Lines) -> List<Segment> {
  steps.map(step => {
    if step.listed.is_empty() { return Segment {} }
    Segment { lineups: [Lineup { start: step.bulletin.time, places: top_of(step.listed, lines) }] }
  })
}

// The list is already in order of priority.
fn top_of(listed: [Listing], lines: Lines) -> List<Size> {
  claim result.size == min(lines, listed.size) and every at, place in result { place == at }

  // No region takes a line from one that was threatened more recently, or from one that was
  // announced with it and has less time.
  claim if alert.is_ranked(listed) {
    every place in result {
      shown = listed[place]
      every hidden in listed[result.size..] {
        shown.announced_at >= hidden.announced_at
          and if shown.announced_at == hidden.announced_at {
            shown.forecast.arrival <= hidden.forecast.arrival
          }
      }
    }
  }

  List.filled_by(min(lines, listed.size), place => Size(place))
}

fn in_turns(steps: [Step], lines: Lines, turn_ms: TurnMs) -> List<Segment> {
  proved require alert.is_in_order(steps) and only_grows(steps)
  claim covers(result, steps) and marks_every_change(result, steps)
  claim every i, segment in result { are_chosen(segment.lineups, steps[i], lines) }

  var segments = List<Segment>(), rota = Rota {}
  for i, step in steps {
    invariant segments.size == i and marks_every_change(segments, steps)
    invariant every region: Size {
      rota.turn.regions.has(region) == was_on_air(segments, steps, i, 0, region)
    }

    invariant if i < steps.size {
      rota.turn.start <= steps[i].bulletin.time
        and (alert.list_before(steps, i).is_empty()
          or (steps[i].bulletin.time <= rota.turn.end and not rota.turn.regions.is_empty()))
    }

    if step.listed.is_empty() {
      last_list = if i > 0 { steps[i - 1].listed[..] } else { [] }
      rota.end_turn(step.bulletin.time)
      segments.push(Segment { missed: rota.still_waiting(last_list) })
      rota = Rota {}
    } else {
      segments.push(Segment { lineups: rota.air(step, end_of(steps, i), lines, turn_ms) })
    }
  }

  segments
}

data Turn { start: Int = 0, end: Int = 0, regions: Set<Size> = Set() }

// An alert's turns so far. The latest isn't in `last_turns` until it's over.
type Rota { turn: Turn = Turn {}, last_turns: LastTurns = Map() }
  claim every _, start in @last_turns { start <= @turn.start }

// Returns the lineups from the step's bulletin until just before `until`. A turn that ends at that
// very time is left running, so that the next bulletin is applied first.
fn Rota.air(edit self, step: Step, until: Int, lines: Lines, turn_ms: TurnMs) -> List<Lineup> {
  proved require @turn.start <= step.bulletin.time < until and not step.listed.is_empty()
  proved require every region in @turn.regions { alert.is_listed(step.listed, region) }
  proved require step.is_new(step.listed[0])
    or (step.bulletin.time <= @turn.end and not @turn.regions.is_empty())
  claim Segment { lineups: result }.covers(step, until)
  claim @turn.start <= until <= @turn.end and not @turn.regions.is_empty()
  claim every region: Size {
    @turn.regions.has(region) == is_left_on_air(result, result.size, step, region)
  }

  claim follow_on(result, step, old @turn.regions)
  claim are_chosen(result, step, lines)

  listed = step.listed
  var now = @turn.actual_end(step)
  var lineups = @turn.carry_over(step, now), queue = Queue.new(listed)
  while now < until {
    invariant @turn.start <= min(now, until) and queue.is_for(listed, @last_turns, now)

    // Every change so far is marked, and the last lineup has the running turn's regions.
    invariant follow_on(lineups, step, old @turn.regions)
    invariant if lineups.is_empty() {
      now == step.bulletin.time and @turn.regions == old @turn.regions
    } else {
      @turn.is_last_of(lineups, step, now, until)
    }

    places = @choose_next(edit queue, listed, now, lines)
    end = now + @length_of_turn(places, listed, now, until, turn_ms)
    next = Turn { start: now, end, regions: Set.of(places.map(place => listed[place].region)) }
    proof hands_over(@turn, next, places, lineups, step, old @turn.regions)
    @turn.hand_over(next, places, edit lineups)
    (@turn, now) = (next, end)
  }

  lineups
}

// A bulletin that announces a region cuts the running turn short.
fn Turn.actual_end(self, step: Step) -> Int {
  if step.listed.any(listing => step.is_new(listing)) { step.bulletin.time } else { @end }
}

// Returns the lineup that keeps the running turn's regions on the air until `end`, at their places
// in the step's new list. There's none if the turn ends with the bulletin.
fn Turn.carry_over(self, step: Step, end: Int) -> List<Lineup> {
  proved require every region in @regions { alert.is_listed(step.listed, region) }
  claim result.is_empty() == (end <= step.bulletin.time) and follow_on(result, step, @regions)

  if end <= step.bulletin.time { return [] }
  [Lineup { start: step.bulletin.time, places: places_of(@regions, step.listed) }]
}

// Ends the running turn, and returns the places of the next one's regions.
fn Rota.choose_next(
  edit self,
  edit queue: Queue,
  listed: [Listing],
  now: Int,
  lines: Lines,
) -> List<Size> {
  proved require queue.is_for(listed, @last_turns, now)

  spec before = @last_turns
  @end_turn(now)

  // Counting that turn improves nobody's rank, so the queue needn't be built again.
  proof turn_queue.still_serves(queue, listed, before, now, @last_turns, now)
  queue.choose(listed, @last_turns, now, lines)
}

// Once none of the chosen is waiting or has time left, every turn until the next bulletin is the
// same. So they're taken as one, which may last for 999 hours.
fn Rota.length_of_turn(
  self,
  places: [Size],
  listed: [Listing],
  now: Int,
  until: Int,
  turn_ms: TurnMs,
) -> Int {
  is_settled = places.all(place => {
    @last_turns.has(listed[place].region) and listed[place].forecast.arrival <= now
  })

  if is_settled { (until - now).round_up(turn_ms) } else { turn_ms }
}

// Adds the next turn's lineup, as a handover if its regions aren't this turn's. If they are, it
// only needs one as the first of its step.
fn Turn.hand_over(self, next: Turn, take places: List<Size>, edit lineups: List<Lineup>) {
  is_handover = next.regions != @regions
  if is_handover or lineups.is_empty() {
    lineups.push(Lineup { start: next.start, places, is_handover })
  }
}

fn Rota.end_turn(edit self, now: Int) {
  claim identical(@turn, old @turn)

  // A region stops waiting just when it has been in a turn of at least a second.
  claim every region: Size {
    @last_turns.get(region)
      == if now - @turn.start >= 1000 and @turn.regions.has(region) {
        @turn.start
      } else {
        (old @last_turns).get(region)
      }
  }

  if now - @turn.start < counted_ms { return }
  for region in @turn.regions { @last_turns[region] = @turn.start }
}

fn Rota.still_waiting(self, listed: [Listing]) -> List<Size> {
  listed.map(listing => listing.region).filter(region => not @last_turns.has(region))
}

fn places_of(regions: Set<Size>, listed: [Listing]) -> List<Size> {
  claim turn_queue.are_places(result, listed)
  claim every place, listing in listed { result.has(place) == regions.has(listing.region) }

  var places = List<Size>()
  for place, listing in listed {
    if regions.has(listing.region) { places.push(place) }
  }

  places
}
