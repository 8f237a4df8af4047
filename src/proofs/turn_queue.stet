// Lemmas for Queue.choose.
part of turn_queue

// The ranks that came off the heap up to date are for different places, and beat all that are left.
proof fn are_the_best(
  chosen: [Rank],
  rest: [Rank],
  places: [Size],
  listed: [Listing],
  last_turns: LastTurns,
  now: Int,
) {
  require are_ranks(chosen + rest, listed, last_turns, now)
  require every rank in chosen {
    rank == rank_of(listed, rank.2, last_turns, now) and every other in rest { rank <= other }
  }

  require is_permutation(places, chosen.map(rank => rank.2)) and places.is_sorted()
  claim are_places(places, listed)
  claim every shown in places {
    every hidden in 0..listed.size {
      places.has(hidden) or goes_before(listed, shown, hidden, last_turns, now)
    }
  }

  prove every place in places { place < listed.size }
  prove every place in places { places.count_of(place) <= 1 } by {
    is_chosen_once(chosen, rest, places, place)
  }

  prove every place in 0..listed.size {
    places.has(place) or any rank in rest { rank.2 == place }
  }
}

// Moving a rank back to the heap leaves every place with one.
proof fn puts_back(
  out: [Rank],
  before: [Rank],
  after: [Rank],
  listed: [Listing],
  last_turns: LastTurns,
  now: Int,
) {
  require out.size > 0 and is_permutation(after, before + [out[0]])
  require are_ranks(out + before, listed, last_turns, now)
  claim are_ranks(out[1..] + after, listed, last_turns, now)
}

proof fn is_chosen_once(chosen: [Rank], rest: [Rank], places: [Size], place: Int) {
  require is_permutation(places, chosen.map(rank => rank.2)) and 0 <= place <= Size.max_items()
  require (chosen + rest).count(rank => rank.2 == place) == 1
  claim places.count_of(place) <= 1
}
