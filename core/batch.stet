// Sorts things into numbered buckets on several threads. Each thread sorts batches of its own, so
// nothing is shared, and a bucket is then collected from all of the batches.

// Bucket k is `items[bounds[k]..bounds[k + 1]]`.
pub type Batch<T: Plain> { items: List<T>, bounds: List<u32> }

// Puts each item in the bucket that's at the same place in `buckets`. They keep their order there.
pub fn Batch.of(items: [T], buckets: [u16], bucket_count: Size) -> Batch<T> {
  require items.size == buckets.size

  // Neighbors are often in one bucket, and would each wait for the last one's count to be stored.
  // So the four quarters of the batch take turns, and have their own counts.
  quarter = items.size / 4
  var next = List.filled(bucket_count, [u32(0); 4])
  for at in 0..quarter {
    for q in 0..4 { next[buckets[q * quarter + at]][q] += 1 }
  }

  for at in 4 * quarter..items.size { next[buckets[at]][3] += 1 }

  var bounds = List.filled(bucket_count + 1, u32(0)), total: u32 = 0
  for k, edit counts in next {
    for q in 0..4 { (counts[q], total) = (total, total + counts[q]) }
    bounds[k + 1] = total
  }

  var sorted = items.list()
  for at in 0..quarter {
    for q in 0..4 {
      put(items[q * quarter + at], edit next[buckets[q * quarter + at]][q], edit sorted)
    }
  }

  for at in 4 * quarter..items.size { put(items[at], edit next[buckets[at]][3], edit sorted) }
  Batch { items: sorted, bounds }
}

inline fn put<T: Plain>(item: T, edit next: u32, edit sorted: [T]) {
  sorted[next] = item
  next += 1
}

pub inline fn Batch.bucket(self, k: Int) -> [T] { @items[@bounds[k]..@bounds[k + 1]] }

// Returns bucket k of every batch, one after another. `convert` is given each item's batch too.
pub inline fn collect_as<T: Plain, U: Plain>(
  batches: [Batch<T>],
  k: Int,
  convert: fn(Int, T) -> U,
) -> List<U> {
  // Each batch is somewhere else in memory, so everything is asked for well before it's needed.
  for batch in batches { batch.bounds.prefetch(k + 1) }

  var filled = List<(Int, [T])>(), total = 0
  for number, batch in batches {
    bucket = batch.bucket(k)
    if not bucket.is_empty() { filled.push((number, bucket)) }
    total += bucket.size
  }

  var items = List<U>()
  items.reserve_exact(total)
  for at, (number, bucket) in filled {
    if filled.get(at + 8) is some((_, later)) {
      for ahead in 0..min(later.size + 7, 128) by 8 { later.prefetch(ahead) }
    }

    for item in bucket { items.push(convert(number, item)) }
  }

  items
}

pub simd fn collect<T: Plain>(batches: [Batch<T>], k: Int) -> List<T> {
  collect_as(batches, k, (_, item) => item)
}

// Returns where each bucket would start if all were collected in order, and where the last would
// end.
pub fn collected_bounds<T: Plain>(batches: [Batch<T>], bucket_count: Size) -> List<Int> {
  var totals = List.filled(bucket_count + 1, 0)
  for batch in batches {
    for k, bound in batch.bounds[..totals.size] { totals[k] += bound }
  }

  totals
}

// Divides a drawing's segments into `count` blocks of 2^bits neighbors, to be used as buckets.
pub type Blocks { pub readonly bits: Int where 0 <= it <= 21, pub readonly count: Size }

// With more blocks than this, a batch would have too little in each.
const most_blocks = 2048

pub fn Blocks.of(segment_count: Size) -> Blocks {
  require segment_count <= 1 << 32

  bits = max(max(segment_count - 1, 0) / most_blocks, 15).bit_width()
  Blocks { bits, count: segment_count.ceil_div(1 << bits) }
}

pub inline fn Blocks.holding(self, id: u32) -> u16 { u16(id >> @bits) }

// A segment's place in its block.
pub inline fn Blocks.place_of(self, id: u32) -> u32 { id & u32((1 << @bits) - 1) }
