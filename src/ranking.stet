// The list of the worst crossings.
import ./crossings { Crossing }
import ./units { Effect }

pub type Room = Int where it >= 1

pub type Ranking {
  pub readonly room: Room,
  pub readonly listed: List<Crossing>,
  pub readonly offered: ProofOnly<List<Crossing>>,
}
  // The worst comes first.
  claim every j in 0..@listed.size {
    every i in 0..j { not outranks(@listed[j], @listed[i]) }
  }

  // The list is as long as it can be, and has only crossings that were offered.
  claim @listed.size == min(@room, @offered.size)
  claim every crossing in @listed { @offered.has(crossing) }

  // None is listed twice.
  claim if crossings.are_apart(@offered) { crossings.are_apart(@listed) }

  // A crossing is only left out if none that's listed is milder.
  claim every crossing in @offered {
    @listed.has(crossing) or (@listed.size == @room and not outranks(crossing, @listed[@room - 1]))
  }

// The list is full of crossings that are worse than `bound`.
pub spec fn Ranking.is_beyond(self, bound: Int) -> Bool {
  @listed.size == @room and every crossing in @listed { crossing.severity > bound }
}

// Of two that are equally bad, the earlier goes first.
fn outranks(one: Crossing, other: Crossing) -> Bool {
  claim if one.severity != other.severity { result == (one.severity > other.severity) }
  claim if one.severity == other.severity { result == (one.moment < other.moment) }

  one.severity > other.severity or (one.severity == other.severity and one.moment < other.moment)
}

fn is_milder(one: Crossing, other: Crossing) -> Bool { outranks(other, one) }

// The worst crossings so far. Until the end, it only matters which is the mildest, so they're in a
// heap, where an offer stays quick however many there are.
pub type Shortlist {
  pub readonly room: Room,
  kept: Heap<Crossing>,
  pub readonly offered: ProofOnly<List<Crossing>>,
}
  claim is_heap(@kept.items(), is_milder)
  claim @kept.size == min(@room, @offered.size)
  claim every crossing in @kept.items() { @offered.has(crossing) }
  claim if crossings.are_apart(@offered) { crossings.are_apart(@kept.items()) }
  claim every crossing in @offered {
    @kept.items().has(crossing)
      or (@kept.size == @room and every other in @kept.items() { not outranks(crossing, other) })
  }

pub fn Shortlist.new(room: Room) -> Shortlist {
  Shortlist { room, kept: Heap(), offered: proof_only([]) }
}

pub fn Shortlist.offer(edit self, crossing: Crossing) {
  claim @room == old @room and @offered == old @offered + [crossing]

  // It takes a crossing that's worse than a bound to put the list out of that bound's reach.
  claim every bound: i128 {
    if crossing.severity <= bound and @is_beyond(bound) { (old self).is_beyond(bound) }
  }

  spec before = @kept.items()
  proof heap_root_is_minimum(before, is_milder)
  if @kept.size < @room {
    @kept.push(crossing, is_milder)
    proof stay_apart(@kept.items(), before + [crossing])
  } else if @kept.peek() is some(mildest) and outranks(crossing, mildest) {
    @kept.replace_first(crossing, is_milder)
    proof stay_apart(@kept.items(), before.with_item_at(0, crossing))
    prove @kept.items().has(crossing)
    prove every i in 1..before.size { @kept.items().has(before[i]) }
    prove every other in @kept.items() { not outranks(before[0], other) }
  }

  @offered = proof_only(@offered + [crossing])
}

proof fn stay_apart(shuffled: [Crossing], found: [Crossing]) {
  require is_permutation(shuffled, found)
  claim if crossings.are_apart(found) { crossings.are_apart(shuffled) }
}

// A bound that only ties with the last on the list still reaches it, since it may win by being
// earlier.
pub fn Shortlist.can_be_reached(self, bound: Effect) -> Bool {
  claim result == not @is_beyond(bound)

  mildest = @kept.peek() else return true
  @kept.size < @room or bound >= mildest.severity
}

pub spec fn Shortlist.is_beyond(self, bound: Int) -> Bool {
  @kept.size == @room and every crossing in @kept.items() { crossing.severity > bound }
}

pub fn Shortlist.into_ranking(take self) -> Ranking {
  claim result.room == old @room and result.offered == old @offered
  claim every bound: i128 { result.is_beyond(bound) == (old self).is_beyond(bound) }

  Shortlist { room, kept, offered } = take self
  var listed = kept.into_list()
  listed.sort_with(outranks)
  Ranking { room, listed, offered }
}
