// Chooses the regions for each turn, while one bulletin's list stands.
//
// An alert can have as many turns as regions, so a turn mustn't sort the whole list. Under one list
// a region's rank only gets worse, as it has a turn or the shaking reaches it. So the ranks are
// kept in a heap, and each is brought up to date only when it comes to the top.
import ./alert { Listing }

// When each region's latest counted turn began. A listed region that has had none is waiting.
pub type LastTurns = Map<Size, Int>

// The lowest goes first. It's the group, the order within that, and the place in the desk's list.
type Rank = (Int, Int, Size)

const waiting = 1
const not_reached = 2
const reached = 3

fn rank_of(listed: [Listing], place: Size, last_turns: LastTurns, now: Int) -> Rank {
  listing = listed[place]
  last_turn = last_turns.get(listing.region) else return (waiting, 0, place)
  if now < listing.forecast.arrival { return (not_reached, last_turn, place) }
  (reached, -Int(listing.forecast.intensity), place)
}

pub type Queue { ranks: Heap<Rank> }

pub fn Queue.new(listed: [Listing]) -> Queue {
  best_ranks: List<Rank> = List.filled_by(listed.size, place => (waiting, 0, Size(place)))
  Queue { ranks: Heap.of(best_ranks, (a, b) => a < b) }
}

// Returns the places of the regions for a turn that begins now, in the desk's order.
pub fn Queue.choose(
  edit self,
  listed: [Listing],
  last_turns: LastTurns,
  now: Int,
  lines: Int,
) -> List<Size> {
  var chosen = List<Rank>()
  while chosen.size < lines {
    top = @ranks.pop((a, b) => a < b) else break
    rank = rank_of(listed, top.2, last_turns, now)
    if rank == top { chosen.push(rank) } else { @ranks.push(rank, (a, b) => a < b) }
  }

  for rank in chosen { @ranks.push(rank, (a, b) => a < b) }
  chosen.map(rank => rank.2).sorted()
}
