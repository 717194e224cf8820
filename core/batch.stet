// Sorts things into numbered buckets on several threads. Each thread sorts batches of its own, so
// nothing is shared, and a bucket is then collected from all of the batches.

part proofs/batch

// Bucket k is `items[bounds[k]..bounds[k + 1]]`.
pub type Batch<T: Plain> { items: List<T>, bounds: List<u32> }

pub spec fn Batch.holds(self, k: Int, item: T) -> Bool {
  0 <= k < @bounds.size - 1
    and any i in @bounds[k]..min(@bounds[k + 1], @items.size) { identical(@items[i], item) }
}

// Puts each item in the bucket that's at the same place in `buckets`. They keep their order there.
//
// Neighbors are often in one bucket, and would each wait for the last one's count to be stored.
// So the four quarters of the batch take turns, and have their own counts.
pub fn Batch.of(items: [T], buckets: [u16], bucket_count: Size) -> Batch<T> {
  require items.size == buckets.size

  claim every at in 0..items.size { result.holds(buckets[at], items[at]) }

  var next = count_quarters(buckets, bucket_count)
  bounds = add_up(buckets, edit next)

  quarter = items.size / 4
  var sorted = items.list()
  for at in 0..quarter {
    invariant are_placed(items, buckets, next, sorted, at, 0)

    for q in 0..4 {
      invariant are_placed(items, buckets, next, sorted, at, q)

      proof a_slot_is_its_own(buckets, q * quarter + at)
      put(items[q * quarter + at], edit next[buckets[q * quarter + at]][q], edit sorted)
    }
  }

  for at in 4 * quarter..items.size {
    invariant every k, slots in next { slots[3] == slot(buckets, k, at) }
    invariant every i in 0..at { is_placed(items, buckets, next, sorted, i) }

    proof a_slot_is_its_own(buckets, at)
    put(items[at], edit next[buckets[at]][3], edit sorted)
  }

  batch = Batch { items: sorted, bounds }
  prove every at in 0..items.size { batch.holds(buckets[at], items[at]) } by {
    a_slot_is_its_own(buckets, at)
  }

  batch
}

// Returns how many of each quarter's items are in each bucket. The last quarter has any extra ones.
inline fn count_quarters(buckets: [u16], bucket_count: Size) -> List<[u32; 4]> {
  claim result.size == bucket_count and every k, counts in result { are_counts(buckets, k, counts) }

  quarter = buckets.size / 4
  var counts = List.filled(bucket_count, [u32(0); 4])
  for at in 0..quarter {
    for q in 0..4 {
      invariant are_counted(buckets, counts, at, q)

      proof a_slot_is_its_own(buckets, q * quarter + at)
      counts[buckets[q * quarter + at]][q] += 1
    }
  }

  for at in 4 * quarter..buckets.size {
    invariant every k, each in counts { are_counts_before(buckets, k, each, at) }

    proof a_slot_is_its_own(buckets, at)
    counts[buckets[at]][3] += 1
  }

  counts
}

// Turns each count into where the first of those items goes, and returns the buckets' bounds.
inline fn add_up(_buckets: [u16], edit counts: [[u32; 4]]) -> List<u32> {
  proved require every k, each in counts { are_counts(_buckets, k, each) }

  claim result.size == counts.size + 1
    and every k, bound in result { bound == slot(_buckets, k, 0) }
  claim every k, each in counts { are_slots(_buckets, k, each, 0, 0) }

  var bounds = List.filled(counts.size + 1, u32(0)), total: u32 = 0
  for k in 0..counts.size {
    invariant total == slot(_buckets, k, 0)
      and every i in 0..k + 1 { bounds[i] == slot(_buckets, i, 0) }

    proof a_bucket_ends_at_the_next(_buckets, k)
    edit each = counts[k]
    for q in 0..4 { (each[q], total) = (total, total + each[q]) }
    bounds[k + 1] = total
  }

  bounds
}

inline fn put<T: Plain>(item: T, edit next: u32, edit sorted: [T]) {
  sorted[next] = item
  next += 1
}

pub inline fn Batch.bucket(self, k: Int) -> [T] { @items[@bounds[k]..@bounds[k + 1]] }

// Returns bucket k of every batch, one after another. `convert` is given each item's batch too.
pub inline fn collect_as<T: Plain, U: Plain>(
  batches: [Batch<T>],
  k: Int,
  convert: fn(Int, T) -> U,
) -> List<U> {
  claim every number, batch in batches {
    every item: T {
      if batch.holds(k, item) {
        any each in result { identical(each, convert(number, item)) }
      }
    }
  }

  // Each batch is somewhere else in memory, so everything is asked for well before it's needed.
  for batch in batches { batch.bounds.prefetch(k + 1) }

  var filled = List<(Int, [T])>(), total = 0
  for number, batch in batches {
    invariant every n in 0..number {
      every item: T {
        if batches[n].holds(k, item) {
          any entry in filled { entry.0 == n and includes(entry.1, item) }
        }
      }
    }

    bucket = batch.bucket(k)
    if not bucket.is_empty() { filled.push((number, bucket)) }
    total += bucket.size
  }

  var items = List<U>()
  items.reserve_exact(total)
  for at, (number, bucket) in filled {
    invariant every n in 0..at {
      every item in filled[n].1 { includes(items, convert(filled[n].0, item)) }
    }

    if filled.get(at + 8) is some((_, later)) {
      for ahead in 0..min(later.size + 7, 128) by 8 { later.prefetch(ahead) }
    }

    spec earlier = items
    for i, item in bucket {
      invariant every each in earlier { includes(items, each) }
      invariant every j in 0..i { includes(items, convert(number, bucket[j])) }

      items.push(convert(number, item))
    }
  }

  items
}

pub simd fn collect<T: Plain>(batches: [Batch<T>], k: Int) -> List<T> {
  claim every batch in batches {
    every item: T {
      if batch.holds(k, item) {
        any each in result { identical(each, item) }
      }
    }
  }

  collect_as(batches, k, (_, item) => item)
}

// Returns where each bucket would start if all were collected in order, and where the last would
// end.
pub fn collected_bounds<T: Plain>(batches: [Batch<T>], bucket_count: Size) -> List<Int> {
  var totals = List.filled(bucket_count + 1, 0)
  for batch in batches {
    for k, bound in batch.bounds[..totals.size] { totals[k] += bound }
  }

  totals
}

// Divides a drawing's segments into `count` blocks of 2^bits neighbors, to be used as buckets.
pub type Blocks { pub readonly bits: Int where 0 <= it <= 21, pub readonly count: Size }

// With more blocks than this, a batch would have too little in each.
const most_blocks = 2048

pub fn Blocks.of(segment_count: Size) -> Blocks {
  require segment_count <= 1 << 32

  bits = max(max(segment_count - 1, 0) / most_blocks, 15).bit_width()
  Blocks { bits, count: segment_count.ceil_div(1 << bits) }
}

pub inline fn Blocks.holding(self, id: u32) -> u16 { u16(id >> @bits) }

// A segment's place in its block.
pub inline fn Blocks.place_of(self, id: u32) -> u32 { id & u32((1 << @bits) - 1) }
