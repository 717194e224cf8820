// Sorts things into numbered buckets on several threads. Each batch of the input has its own list
// for each bucket, so nothing is shared, and the order doesn't depend on the threads.

import parallel

pub const batch_count = 32

pub type Buckets<T: Plain> { batches: List<List<List<T>>> }

// Calls `place` for each number in `0..source_count`. It may push to any of the buckets.
pub fn Buckets.fill(
  bucket_count: Int,
  source_count: Size,
  place: pure fn(Int, edit [List<T>]),
) -> Buckets<T> {
  batches = parallel.filled_by(batch_count, batch => {
    var buckets = List.filled(bucket_count, List<T>())
    for source in source_count * batch / batch_count..source_count * (batch + 1) / batch_count {
      place(source, edit buckets)
    }

    buckets
  })

  Buckets { batches }
}

// Returns what was put in a bucket, in the order of its sources.
pub fn Buckets.contents(self, bucket: Int) -> List<T> {
  var items = List<T>()
  items.reserve_exact(@batches.sum(buckets => buckets[bucket].size))
  for buckets in @batches { items.extend(buckets[bucket]) }
  items
}
