// The list of the worst crossings so far.
import ./crossings { Crossing }
import ./units { Effect }

pub type Room = Int where it >= 1

pub type Ranking {
  pub readonly room: Room,
  pub readonly listed: List<Crossing>,
  pub readonly offered: ProofOnly<List<Crossing>>,
}
  // The worst comes first.
  claim every j in 0..@listed.size {
    every i in 0..j { not outranks(@listed[j], @listed[i]) }
  }

  // The list is as long as it can be, and has only crossings that were offered.
  claim @listed.size == min(@room, @offered.size)
  claim every crossing in @listed { @offered.has(crossing) }

  // None is listed twice.
  claim if crossings.are_apart(@offered) { crossings.are_apart(@listed) }

  // A crossing is only left out if none that's listed is milder.
  claim every crossing in @offered {
    @listed.has(crossing) or (@listed.size == @room and not outranks(crossing, @listed[@room - 1]))
  }

pub fn Ranking.new(room: Room) -> Ranking { Ranking { room, listed: [], offered: proof_only([]) } }

// Of two that are equally bad, the earlier goes first.
fn outranks(one: Crossing, other: Crossing) -> Bool {
  claim if one.severity != other.severity { result == (one.severity > other.severity) }
  claim if one.severity == other.severity { result == (one.moment < other.moment) }

  one.severity > other.severity or (one.severity == other.severity and one.moment < other.moment)
}

pub fn Ranking.offer(edit self, crossing: Crossing) {
  claim @room == old @room and @offered == old @offered + [crossing]

  // It takes a crossing that's worse than a bound to put the list out of that bound's reach.
  claim every bound: i128 {
    if crossing.severity <= bound and @is_beyond(bound) { (old self).is_beyond(bound) }
  }

  place = @listed.partition_point(other => not outranks(crossing, other))
  @listed.insert(place, crossing)
  @listed.truncate(@room)
  @offered = proof_only(@offered + [crossing])
}

// A bound that only ties with the last on the list still reaches it, since it may win by being
// earlier.
pub fn Ranking.can_be_reached(self, bound: Effect) -> Bool {
  claim result == not @is_beyond(bound)

  @listed.size < @room or bound >= @listed[@room - 1].severity
}

// The list is full of crossings that are worse than `bound`.
pub spec fn Ranking.is_beyond(self, bound: Int) -> Bool {
  @listed.size == @room and every crossing in @listed { crossing.severity > bound }
}
