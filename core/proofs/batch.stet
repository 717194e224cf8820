// Shows that sorting a batch into buckets loses nothing.

part of batch

spec fn includes<T: Exact>(items: [T], item: T) -> Bool {
  any each in items { identical(each, item) }
}

// Where bucket k's next item goes, once those before `at` have been put in.
spec fn slot(buckets: [u16], k: Int, at: Int) -> Int {
  opaque

  buckets.count(each => each < k)
    + buckets[..max(0, min(at, buckets.size))].count(each => each == k)
}

spec fn start_of(buckets: [u16], q: Int) -> Int {
  quarter = buckets.size / 4
  if q == 0 { 0 } else if q == 1 { quarter } else if q == 2 { 2 * quarter } else { 3 * quarter }
}

// How far quarter q has got, after some rounds and then the turns of the first few quarters.
spec fn reached(buckets: [u16], q: Int, rounds: Int, turns: Int) -> Int {
  start_of(buckets, q) + rounds + Int(q < turns)
}

spec fn are_counted(buckets: [u16], counts: [[u32; 4]], rounds: Int, turns: Int) -> Bool {
  every k, each in counts {
    every q in 0..4 {
      each[q]
        == slot(buckets, k, reached(buckets, q, rounds, turns))
          - slot(buckets, k, start_of(buckets, q))
    }
  }
}

spec fn are_counts_before(buckets: [u16], k: Int, counts: [u32; 4], end: Int) -> Bool {
  every q in 0..4 {
    counts[q]
      == slot(buckets, k, if q == 3 { end } else { start_of(buckets, q + 1) })
        - slot(buckets, k, start_of(buckets, q))
  }
}

spec fn are_counts(buckets: [u16], k: Int, counts: [u32; 4]) -> Bool {
  are_counts_before(buckets, k, counts, buckets.size)
}

spec fn are_slots(buckets: [u16], k: Int, slots: [u32; 4], rounds: Int, turns: Int) -> Bool {
  every q in 0..4 {
    slots[q] == slot(buckets, k, reached(buckets, q, rounds, turns))
  }
}

spec fn is_placed<T: Exact>(
  items: [T],
  buckets: [u16],
  next: [[u32; 4]],
  sorted: [T],
  at: Int,
) -> Bool {
  0 <= at < min(items.size, buckets.size)
    and buckets[at] < next.size
    and 0 <= slot(buckets, buckets[at], at) < sorted.size
    and identical(sorted[slot(buckets, buckets[at], at)], items[at])
}

spec fn is_reached(buckets: [u16], at: Int, rounds: Int, turns: Int) -> Bool {
  any q in 0..4 {
    start_of(buckets, q) <= at < reached(buckets, q, rounds, turns)
  }
}

spec fn are_placed<T: Exact>(
  items: [T],
  buckets: [u16],
  next: [[u32; 4]],
  sorted: [T],
  rounds: Int,
  turns: Int,
) -> Bool {
  (every k, slots in next { are_slots(buckets, k, slots, rounds, turns) })
    and every at in 0..items.size {
      if is_reached(buckets, at, rounds, turns) { is_placed(items, buckets, next, sorted, at) }
    }
}

proof fn a_bucket_ends_at_the_next(buckets: [u16], k: Int) {
  claim slot(buckets, k, buckets.size) == slot(buckets, k + 1, 0)
}

proof fn a_slot_is_its_own(buckets: [u16], at: Int) {
  require 0 <= at < buckets.size

  spec own = slot(buckets, buckets[at], at)

  claim every k: Int {
    slot(buckets, k, at + 1) == slot(buckets, k, at) + Int(buckets[at] == k)
  }

  claim slot(buckets, buckets[at], 0) <= own < slot(buckets, buckets[at] + 1, 0)
  claim every other in 0..buckets.size {
    other == at or slot(buckets, buckets[other], other) != own
  } by {
    slots_are_in_order(buckets, at, buckets[other], other)
    slots_are_in_order(buckets, other, buckets[at], at)
  }

  slots_are_in_order(buckets, at, buckets[at] + 1, 0)
}

proof fn slots_are_in_order(buckets: [u16], at: Int, k: Int, later: Int) {
  require 0 <= at < buckets.size, 0 <= later <= buckets.size

  claim if buckets[at] < k or (buckets[at] == k and at < later) {
    slot(buckets, buckets[at], at) < slot(buckets, k, later)
  }

  a_bucket_ends_at_the_next(buckets, buckets[at])
  prove slot(buckets, buckets[at], at) < slot(buckets, buckets[at], buckets.size)
}
