// What `Rota.air` keeps true as it goes, from which `plan`'s claims follow.
part of running_order

// Only a handover changes who is on the air. `before` has those who were, before the first lineup.
spec fn follow_on(lineups: [Lineup], step: Step, before: Set<Size>) -> Bool {
  every k, lineup in lineups {
    lineup.is_handover or every region: Size {
      lineup.has(step, region)
        == if k > 0 { lineups[k - 1].has(step, region) } else { before.has(region) }
    }
  }
}

// The lineups cover the step until `now`, when the turn ends. The last of them has its regions.
spec fn Turn.is_last_of(self, lineups: [Lineup], step: Step, now: Int, until: Int) -> Bool {
  now == @end
    and not @regions.is_empty()
    and Segment { lineups }.covers(step, min(now, until))
    and every region: Size {
      @regions.has(region) == is_left_on_air(lineups, lineups.size, step, region)
    }
}

// The next turn's lineup follows on, if it's marked as a handover whenever its regions differ.
proof fn hands_over(
  turn: Turn,
  next: Turn,
  places: [Size],
  lineups: [Lineup],
  step: Step,
  before: Set<Size>,
) {
  spec lineup = Lineup { start: next.start, places, is_handover: next.regions != turn.regions }

  require follow_on(lineups, step, before)
  require every region: Size { next.regions.has(region) == lineup.has(step, region) }
  require if lineups.is_empty() {
    turn.regions == before
  } else {
    every region: Size {
      turn.regions.has(region) == is_left_on_air(lineups, lineups.size, step, region)
    }
  }

  claim follow_on(lineups + [lineup], step, before)
}
