// Lists the points at which each segment has to be cut.

part proofs/cuts

import sorted/numbers
import ./batch { Blocks }
import ./cut_keys { Cut, Key, Layout }
import ./exact { ExactPoint, comes_before, is_nearer }
import ./geometry { Segment }
import ./intersection { Intersection }
import ./mentions { Mention, Mentions, lookahead, point_of }

// The cut points of every segment in a drawing.
pub type CutPoints { pub readonly segment_count: Size, blocks: Blocks, cuts: List<BlockCuts> }

// The points of a block's kth segment are `points[bounds[k]..bounds[k + 1]]`.
data BlockCuts { number: Int, points: List<ExactPoint> = [], bounds: List<Int> = [] }

// Returns the cut points of the segment at this place in the list, in order from its start to its
// end. Each is there once, however many segments meet there, and the segment's own ends never are.
pub fn CutPoints.along(self, segment: Int) -> [ExactPoint] {
  require 0 <= segment < @segment_count

  block = @cuts[@blocks.holding(u32(segment))]
  k = Int(@blocks.place_of(u32(segment)))
  block.points[block.bounds[k]..block.bounds[k + 1]]
}

pub fn find_cut_points(segments: [Segment], found: [Intersection]) -> CutPoints {
  blocks = Blocks.of(segments.size)
  all = Mentions.of(segments, found, blocks)
  layout = Layout(blocks, found)
  var cuts = heaviest_first(all.bounds(blocks)).map(number => BlockCuts { number })
  cuts.threaded_each((_, edit each) => {
    block = Block { segments: segments.chunk_up_to(each.number, 1 << blocks.bits), found, layout }
    (each.points, each.bounds) = block.write(block.sorted_keys(all.of_block(each.number)))
  })

  cuts.sort_by(each => each.number)
  CutPoints { segment_count: segments.size, blocks, cuts }
}

// Returns the order to work on the blocks in. A few long lines can have many of the cuts, and if
// their block came last, the other threads would wait for it.
fn heaviest_first(bounds: [Int]) -> List<Int> {
  count = bounds.size - 1
  List.filled_by(count, k => k).sorted_by(k => -max(bounds[k + 1] - bounds[k], bounds[count] / 100))
}

data Block { segments: [Segment], found: [Intersection], layout: Layout }

// A block with more cuts than this, as one with long lines has, is divided among threads.
const chunk_size = 1 << 17

fn Block.sorted_keys(self, take keys: List<Mention>) -> List<Key> {
  claim if every mention in old keys { @layout.cut_of(@segments, @found, mention) is not none } {
    @are_ready(result)
      and (every mention in old keys {
        any key in result { @is_key_for(key, mention) }
      })
      and every key in result {
        any mention in old keys { @is_key_for(key, mention) }
      }
  }

  // The cuts come in no order, so it's worth loading the segments first unless few will be read.
  if keys.size > @segments.size / 8 {
    for k in 0..@segments.size by 4 { @segments.prefetch(k) }
  }

  keys.parallel_chunks(chunk_size, (start, edit chunk) => {
    invariant every at in 0..min(start, keys.size) {
      @layout.is_made_from(@segments, @found, keys[at], (old keys)[at])
    }

    invariant every at in start..keys.size { keys[at] == (old keys)[at] }

    @layout.make_keys(@segments, @found, edit chunk)
  })

  prove every at in 0..keys.size {
    if @layout.cut_of(@segments, @found, (old keys)[at]) is not none {
      @is_key(keys[at]) and @is_key_for(keys[at], (old keys)[at])
    }
  }

  numbers.sort_ints(edit keys)
  keys
}

// Whether the keys are sorted, and each is as `make_keys` makes one for a point on its segment.
spec fn Block.are_ready(self, keys: [Key]) -> Bool {
  opaque

  (every key in keys { @is_key(key) }) and every j in 0..keys.size {
    every i in 0..j { keys[i] <= keys[j] }
  }
}

// Whether `points[from..to]` are all the points that the keys have for one segment, in order.
spec fn Block.lists(
  self,
  keys: [Key],
  place: Int,
  points: [ExactPoint],
  from: Int,
  to: Int,
) -> Bool {
  0 <= place < @segments.size
    and 0 <= from <= to <= points.size
    and (every key in keys {
      if @cut(key).place == place {
        any i in from..to { points[i] == @cut(key).point }
      }
    })
    and (every i in from..to { @has_cut(keys, keys.size, place, points[i]) })
    and every i in from + 1..to { may_follow(@segments[place], points[i - 1], points[i]) }
}

spec fn may_follow(segment: Segment, point: ExactPoint, next: ExactPoint) -> Bool {
  point != next and not comes_before(segment, next, point)
}

// Returns the keys' points without repeats, and each segment's bounds among them.
simd fn Block.write(self, keys: [Key]) -> (List<ExactPoint>, List<Int>) {
  claim result.1.size == @segments.size + 1
  claim if @are_ready(keys) {
    every k in 0..@segments.size { @lists(keys, k, result.0, result.1[k], result.1[k + 1]) }
  }

  var points = List<ExactPoint>(), bounds = List.filled(@segments.size + 1, 0), at: Size = 0
  spec var places: List<Int> = []
  points.reserve_exact(keys.size)
  while at < keys.size {
    invariant if @are_ready(keys) {
      @has_written(keys, at, points, places) and are_ends(bounds, places)
    }

    spec (earlier, earlier_bounds) = (points, bounds)
    end = @write_tie(keys, at, edit points)
    place = @layout.place(keys[at])
    bounds[place + 1] = points.size
    spec more = places + range_list(earlier.size, points.size).map(_ => place)
    proof if @are_ready(keys) {
      a_tie_is_written(self, keys, at, end, earlier, places, points, more)
    }

    spec places = more
    at = end
  }

  spec ends = bounds
  fill_gaps(edit bounds)
  proof if @are_ready(keys) { all_are_listed(self, keys, points, places, ends, bounds) }
  if points.size < keys.size / 4 { points.shrink_to_fit() }
  (points, bounds)
}

// A segment with no cuts ends where the one before it does.
inline fn fill_gaps(edit bounds: [Int]) {
  claim are_filled(bounds, old bounds, bounds.size)

  var end = 0
  for k in 0..bounds.size {
    end = max(end, bounds[k])
    bounds[k] = end
  }
}

// Writes the point of the key at `start`, and those of the keys that tie with it, in their exact
// order. Returns where they end. They're nearly always one point.
inline fn Block.write_tie(self, keys: [Key], start: Size, edit out: List<ExactPoint>) -> Size {
  claim @is_whole_tie(keys, start, result) and start < result <= keys.size
  claim out.size >= old out.size and every i in 0..old out.size { out[i] == (old out)[i] }
  claim if @are_ready(keys) { @lists_tie(keys, start, result, out[old out.size..]) }

  point = @point(keys[start])
  var end = start + 1, is_one_point = true
  loop {
    invariant if is_one_point {
      every j in start..end { @cut(keys[j]).point == point }
    }

    if keys.get(end + lookahead) is some(later) {
      mentions.prefetch(@found, @layout.mention(later))
    }

    if end == keys.size or not @layout.is_tie(keys[end - 1], keys[end]) { break }
    if @point(keys[end]) != point { is_one_point = false }
    end += 1
  }

  if is_one_point {
    out.push(point)
  } else {
    points = @sorted_exactly(keys, start, end)
    out.extend(points)
  }

  end
}

fn Block.sorted_exactly(self, keys: [Key], start: Size, end: Size) -> List<ExactPoint> {
  claim if @are_ready(keys) and @are_tied(keys, start, end) { @lists_tie(keys, start, end, result) }

  segment = @segments[@layout.place(keys[start])]
  points = List.filled_by(end - start, k => @point(keys[start + k]))
  proof if @are_ready(keys) and @are_tied(keys, start, end) {
    tied_keys_share_a_segment(self, keys, start, end)
  }

  in_order_along(segment, points)
}

fn in_order_along(segment: Segment, take points: List<ExactPoint>) -> List<ExactPoint> {
  claim every point in result { (old points).has(point) }
  claim every point in old points { result.has(point) }
  claim if every point in old points { point.could_cut(segment) } {
    every i in 1..result.size { may_follow(segment, result[i - 1], result[i]) }
  }

  proof if every point in points { point.could_cut(segment) } {
    nearer_is_an_order(segment, points)
  }

  points.sort_with((a, b) => is_nearer(segment, a, b))
  proof if every point in old points { point.could_cut(segment) } {
    prove every point in points { point.could_cut(segment) }
    prove points.sorted((a, b) => is_nearer(segment, a, b))
    dedup_keeps_order(segment, points)
  }

  points.dedup()
  points
}

inline fn Block.point(self, key: Key) -> ExactPoint {
  claim result == @cut(key).point

  point_of(@found, @layout.mention(key))
}
