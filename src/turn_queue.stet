// Chooses the regions for each turn, while one bulletin's list stands.
//
// An alert can have as many turns as regions, so a turn mustn't sort the whole list. Under one list
// a region's rank only gets worse, as it has a turn or the shaking reaches it. So the ranks are
// kept in a heap, and each is brought up to date only when it comes to the top.
part proofs/turn_queue

import ./alert { Listing }

// When each region's latest counted turn began. A listed region that has had none is waiting.
pub type LastTurns = Map<Size, Int>

// The lowest goes first. It's the group, the order within that, and the place in the desk's list.
type Rank = (Int, Int, Size)

const waiting = 1
const not_reached = 2
const reached = 3

fn rank_of(listed: [Listing], place: Size, last_turns: LastTurns, now: Int) -> Rank {
  listing = listed[place]
  last_turn = last_turns.get(listing.region) else return (waiting, 0, place)
  if now < listing.forecast.arrival { return (not_reached, last_turn, place) }
  (reached, -Int(listing.forecast.intensity), place)
}

// Whether the region at place a has the better right to a line than the one at place b.
pub spec fn goes_before(
  listed: [Listing],
  a: Int,
  b: Int,
  last_turns: LastTurns,
  now: Int,
) -> Bool {
  first = listed.get(a) else return false
  second = listed.get(b) else return false
  second_turn = last_turns.get(second.region) else return not last_turns.has(first.region) and a < b
  first_turn = last_turns.get(first.region) else return true
  (one, other) = (first.forecast, second.forecast)
  if now < other.arrival {
    now < one.arrival and (first_turn < second_turn or (first_turn == second_turn and a < b))
  } else {
    now < one.arrival
      or one.intensity > other.intensity
      or (one.intensity == other.intensity and a < b)
  }
}

// They're places in the list, each once and from the top down.
pub spec fn are_places(places: [Size], listed: [Listing]) -> Bool {
  every j, place in places {
    place < listed.size and every i in 0..j { places[i] < place }
  }
}

// Every place has one rank, which is no worse than its true one.
spec fn are_ranks(ranks: [Rank], listed: [Listing], last_turns: LastTurns, now: Int) -> Bool {
  ranks.size == listed.size <= Size.max_items()
    and (every place in 0..listed.size { ranks.count(rank => rank.2 == place) == 1 })
    and every rank in ranks {
      rank.2 < listed.size and rank <= rank_of(listed, rank.2, last_turns, now)
    }
}

pub type Queue { ranks: Heap<Rank> }
  claim is_heap(@ranks.items(), (a, b) => a < b)

pub spec fn Queue.is_for(self, listed: [Listing], last_turns: LastTurns, now: Int) -> Bool {
  are_ranks(@ranks.items(), listed, last_turns, now)
}

// Time passes and turns are counted, and neither improves a rank.
pub proof fn still_serves(
  queue: Queue,
  listed: [Listing],
  before: LastTurns,
  then: Int,
  last_turns: LastTurns,
  now: Int,
) {
  require queue.is_for(listed, before, then) and then <= now
  require every region, start in before {
    last_turns.get(region) is some(latest) and start <= latest
  }

  claim queue.is_for(listed, last_turns, now)
}

pub fn Queue.new(listed: [Listing]) -> Queue {
  claim every last_turns: LastTurns, now: Int { result.is_for(listed, last_turns, now) }

  best_ranks: List<Rank> = List.filled_by(listed.size, place => (waiting, 0, Size(place)))
  Queue { ranks: Heap.of(best_ranks, (a, b) => a < b) }
}

// Returns the places of the regions for a turn that begins now, in the desk's order.
pub fn Queue.choose(
  edit self,
  listed: [Listing],
  last_turns: LastTurns,
  now: Int,
  lines: Int,
) -> List<Size> {
  proved require @is_for(listed, last_turns, now) and lines >= 1
  claim @is_for(listed, last_turns, now)
  claim result.size == min(lines, listed.size) and are_places(result, listed)
  claim every shown in result {
    every hidden in 0..listed.size {
      result.has(hidden) or goes_before(listed, shown, hidden, last_turns, now)
    }
  }

  // A waiting region is only left out for others that are waiting, and weren't announced earlier.
  claim if alert.is_ranked(listed) {
    every place, hidden in listed {
      if not result.has(place) and not last_turns.has(hidden.region) {
        every shown in result {
          not last_turns.has(listed[shown].region)
            and listed[shown].announced_at >= hidden.announced_at
        }
      }
    }
  }

  var chosen = List<Rank>()
  while chosen.size < lines {
    invariant is_heap(@ranks.items(), (a, b) => a < b) and chosen.size <= lines
    invariant are_ranks(chosen + @ranks.items(), listed, last_turns, now)
    invariant every rank in chosen {
      rank == rank_of(listed, rank.2, last_turns, now)
        and every other in @ranks.items() { rank <= other }
    }

    top = @ranks.pop((a, b) => a < b) else break
    rank = rank_of(listed, top.2, last_turns, now)
    if rank == top { chosen.push(rank) } else { @ranks.push(rank, (a, b) => a < b) }
  }

  places = chosen.map(rank => rank.2).sorted()
  proof are_the_best(chosen, @ranks.items(), places, listed, last_turns, now)
  for at, rank in chosen {
    // Each place's rank is either back in the heap, or still to be put there.
    invariant are_ranks(chosen[at..] + @ranks.items(), listed, last_turns, now)

    spec earlier = @ranks.items()
    @ranks.push(rank, (a, b) => a < b)
    proof puts_back(chosen[at..], earlier, @ranks.items(), listed, last_turns, now)
  }

  places
}
