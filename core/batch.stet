// Sorts things into numbered buckets on several threads. Each thread sorts batches of its own, so
// nothing is shared, and a bucket is then collected from all of the batches.

import hint

// Bucket k is `items[bounds[k]..bounds[k + 1]]`.
pub type Batch<T: Plain> { items: List<T>, bounds: List<u32> }

// Puts each item in the bucket that's at the same place in `buckets`. They keep their order there.
pub fn Batch.of(items: [T], buckets: [u16], bucket_count: Size) -> Batch<T> {
  require items.size == buckets.size

  hint.no_inline()

  // Neighbors are often in one bucket, and would each wait for the last one's count to be stored.
  // So the four quarters of the batch take turns, and have their own counts.
  quarter = items.size / 4
  var next = List.filled(bucket_count, [u32(0); 4])
  for at in 0..quarter {
    for q in 0..4 { next[buckets[q * quarter + at]][q] += 1 }
  }

  for at in 4 * quarter..items.size { next[buckets[at]][3] += 1 }

  var bounds = List.filled(bucket_count + 1, u32(0)), total: u32 = 0
  for k, edit counts in next {
    for q in 0..4 { (counts[q], total) = (total, total + counts[q]) }
    bounds[k + 1] = total
  }

  var sorted = items.list()
  for at in 0..quarter {
    for q in 0..4 {
      put(items[q * quarter + at], edit next[buckets[q * quarter + at]][q], edit sorted)
    }
  }

  for at in 4 * quarter..items.size { put(items[at], edit next[buckets[at]][3], edit sorted) }
  Batch { items: sorted, bounds }
}

inline fn put<T: Plain>(item: T, edit next: u32, edit sorted: [T]) {
  sorted[next] = item
  next += 1
}

pub inline fn Batch.bucket(self, k: Int) -> [T] { @items[@bounds[k]..@bounds[k + 1]] }

// Returns bucket k of every batch, one after another.
pub fn collect<T: Plain>(batches: [Batch<T>], k: Int) -> List<T> {
  var items = List<T>()
  items.reserve_exact(batches.sum(batch => batch.bucket(k).size))
  for at, batch in batches {
    if batches.get(at + 4) is some(later) { later.bucket(k).prefetch(0) }
    items.extend(batch.bucket(k))
  }

  items
}

// Returns where each bucket would start if all were collected in order, and where the last would
// end.
pub fn collected_bounds<T: Plain>(batches: [Batch<T>], bucket_count: Size) -> List<Int> {
  var totals = List.filled(bucket_count + 1, 0)
  for batch in batches {
    for k, bound in batch.bounds[..totals.size] { totals[k] += bound }
  }

  totals
}

// Divides a drawing's segments into `count` blocks of 2^bits neighbors, to be used as buckets.
pub type Blocks { pub readonly bits: Int where 0 <= it <= 21, pub readonly count: Size }

// With more blocks than this, a batch would have too little in each.
const most_blocks = 2048

pub fn Blocks.of(segment_count: Size) -> Blocks {
  require segment_count <= 1 << 32

  bits = max(max(segment_count - 1, 0) / most_blocks, 15).bit_width()
  Blocks { bits, count: segment_count.ceil_div(1 << bits) }
}

pub inline fn Blocks.holding(self, id: u32) -> u16 { u16(id >> @bits) }

// A segment's place in its block.
pub inline fn Blocks.place_of(self, id: u32) -> u32 { id & u32((1 << @bits) - 1) }
