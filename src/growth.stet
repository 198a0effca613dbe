// Why a loop that only adds to sets, or only takes from them, has to end. Proofs don't know what
// BitSet.count returns, so this counts for itself. None of it is built.
import bitset { BitSet }

pub spec fn includes(later: BitSet, earlier: BitSet) -> Bool {
  every id: Int {
    if earlier.has(id) { later.has(id) }
  }
}

pub spec fn all_include(later: [BitSet], earlier: [BitSet]) -> Bool {
  later.size == earlier.size and every at in 0..later.size { includes(later[at], earlier[at]) }
}

// How many of the numbers that it could hold a set lacks.
pub spec fn room(set: BitSet) -> Int {
  opaque

  claim 0 <= result <= Int.max_value()

  room_below(set, Int.max_value())
}

pub spec fn size(set: BitSet) -> Int { Int.max_value() - room(set) }

spec fn room_below(set: BitSet, end: Int) -> Int {
  claim 0 <= result <= max(end, 0)

  if not (0 < end <= Int.max_value()) { return 0 }
  room_below(set, end - 1) + if set.has(end - 1) { 0 } else { 1 }
}

pub spec fn total_room(sets: [BitSet]) -> Int {
  opaque

  claim result >= 0

  sets.sum(set => room(set))
}

pub proof fn room_shrinks(earlier: BitSet, later: BitSet) {
  require includes(later, earlier)

  claim room(later) <= room(earlier)
  claim every id: Size {
    if later.has(id) and not earlier.has(id) { room(later) < room(earlier) }
  }
}

pub proof fn total_room_shrinks(earlier: [BitSet], later: [BitSet], at: Int, id: Size) {
  require all_include(later, earlier)

  claim total_room(later) <= total_room(earlier)
  claim if 0 <= at < later.size and later[at].has(id) and not earlier[at].has(id) {
    total_room(later) < total_room(earlier)
  }

  if later.size == 0 { return }
  last = later.size - 1
  room_shrinks(earlier[last], later[last])
  total_room_shrinks(earlier[..last], later[..last], at, id)
}
