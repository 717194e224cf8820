// Lists the points at which each segment has to be cut.

import hint
import parallel
import sorted/numbers
import ./batch { Blocks }
import ./cut_keys { Key, Layout }
import ./exact { ExactPoint, is_nearer }
import ./geometry { Segment }
import ./intersection { Intersection }
import ./mentions { Mention, Mentions, lookahead, point_of }

// The cut points of every segment in a drawing. Those of block b's kth segment are
// `points[bounds[b][k]..bounds[b][k + 1]]`. A block's repeats leave a gap after it.
pub type CutPoints {
  pub readonly segment_count: Size,
  blocks: Blocks,
  points: List<ExactPoint>,
  bounds: List<List<Int>>,
}

// Returns the cut points of the segment at this place in the list, in order from its start to its
// end. Each is there once, however many segments meet there, and the segment's own ends never are.
pub fn CutPoints.along(self, segment: Int) -> [ExactPoint] {
  require 0 <= segment < @segment_count

  bounds = @bounds[@blocks.holding(u32(segment))]
  k = Int(@blocks.place_of(u32(segment)))
  @points[bounds[k]..bounds[k + 1]]
}

pub fn find_cut_points(segments: [Segment], found: [Intersection]) -> CutPoints {
  blocks = Blocks.of(segments.size)
  all = Mentions.of(segments, found, blocks)
  layout = Layout(blocks, found)
  starts = all.bounds(blocks)
  var points = List.filled(starts[blocks.count], exact.blank)
  bounds = parallel.map_parts(edit points, starts, (k, edit part) => {
    block = Block { segments: segments.chunk_up_to(k, 1 << blocks.bits), found, layout }
    block.write(block.sorted_keys(all.of_block(k)), starts[k], edit part)
  })

  CutPoints { segment_count: segments.size, blocks, points, bounds }
}

data Block { segments: [Segment], found: [Intersection], layout: Layout }

// A block with more cuts than this, as one with long lines has, is shared among threads.
const chunk_size = 1 << 17

fn Block.sorted_keys(self, take keys: List<Mention>) -> List<Key> {
  // The cuts come in no order, so it's worth loading the segments first unless few will be read.
  if keys.size > @segments.size / 8 {
    for k in 0..@segments.size by 4 { @segments.prefetch(k) }
  }

  keys.parallel_chunks(
    chunk_size,
    (_, edit chunk) => @layout.make_keys(@segments, @found, edit chunk),
  )
  numbers.sort_ints(edit keys)
  keys
}

// Writes the keys' points without repeats, and returns each segment's bounds, counting from
// `offset`.
simd fn Block.write(self, keys: [Key], offset: Int, edit out: [ExactPoint]) -> List<Int> {
  var bounds = List.filled(@segments.size + 1, offset), count = 0, at = 0
  while at < keys.size {
    if keys.get(at + lookahead) is some(later) { mentions.prefetch(@found, @layout.mention(later)) }
    key = keys[at]
    if at == 0 or not @layout.is_tie(keys[at - 1], key) {
      out[count] = @point(key)
      (count, at) = (count + 1, at + 1)
    } else if @point(key) == out[count - 1] {
      at += 1
    } else {
      hint.cold_path()
      (tied, written) = @write_tie(keys[at - 1..], edit out[count - 1..])
      (count, at) = (count - 1 + written, at - 1 + tied)
    }

    bounds[@layout.place(key) + 1] = offset + count
  }

  // A segment with no cuts ends where the one before it does.
  var end = 0
  for edit bound in bounds {
    end = max(end, bound)
    bound = end
  }

  bounds
}

// Writes the points of the first keys, which tie, in their exact order. Returns how many keys and
// how many different points there were.
fn Block.write_tie(self, keys: [Key], edit out: [ExactPoint]) -> (Int, Int) {
  hint.no_inline()
  var tied = 1
  while tied < keys.size and @layout.is_tie(keys[tied - 1], keys[tied]) { tied += 1 }

  segment = @segments[@layout.place(keys[0])]
  var points = keys[..tied].map(key => @point(key))
  points.sort_with((a, b) => is_nearer(segment, a, b))
  points.dedup()
  out[..points.size].copy_from(points)
  (tied, points.size)
}

inline fn Block.point(self, key: Key) -> ExactPoint { point_of(@found, @layout.mention(key)) }
