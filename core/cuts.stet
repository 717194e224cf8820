// Lists the points at which each segment has to be cut.

import sorted/numbers
import ./batch { Blocks }
import ./cut_keys { Key, Layout }
import ./exact { ExactPoint, is_nearer }
import ./geometry { Segment }
import ./intersection { Intersection }
import ./mentions { Mention, Mentions, lookahead, point_of }

// The cut points of every segment in a drawing.
pub type CutPoints { pub readonly segment_count: Size, blocks: Blocks, cuts: List<BlockCuts> }

// The points of a block's kth segment are `points[bounds[k]..bounds[k + 1]]`.
data BlockCuts { number: Int, points: List<ExactPoint> = [], bounds: List<Int> = [] }

// Returns the cut points of the segment at this place in the list, in order from its start to its
// end. Each is there once, however many segments meet there, and the segment's own ends never are.
pub fn CutPoints.along(self, segment: Int) -> [ExactPoint] {
  require 0 <= segment < @segment_count

  block = @cuts[@blocks.holding(u32(segment))]
  k = Int(@blocks.place_of(u32(segment)))
  block.points[block.bounds[k]..block.bounds[k + 1]]
}

pub fn find_cut_points(segments: [Segment], found: [Intersection]) -> CutPoints {
  blocks = Blocks.of(segments.size)
  all = Mentions.of(segments, found, blocks)
  layout = Layout(blocks, found)
  var cuts = heaviest_first(all.bounds(blocks)).map(number => BlockCuts { number })
  cuts.threaded_each((_, edit each) => {
    block = Block { segments: segments.chunk_up_to(each.number, 1 << blocks.bits), found, layout }
    (each.points, each.bounds) = block.write(block.sorted_keys(all.of_block(each.number)))
  })

  cuts.sort_by(each => each.number)
  CutPoints { segment_count: segments.size, blocks, cuts }
}

// Returns the order to work on the blocks in. A few long lines can have a large share of the cuts,
// and if their block came last, the other threads would wait for it.
fn heaviest_first(bounds: [Int]) -> List<Int> {
  count = bounds.size - 1
  List.filled_by(count, k => k).sorted_by(k => -max(bounds[k + 1] - bounds[k], bounds[count] / 100))
}

data Block { segments: [Segment], found: [Intersection], layout: Layout }

// A block with more cuts than this, as one with long lines has, is shared among threads.
const chunk_size = 1 << 17

fn Block.sorted_keys(self, take keys: List<Mention>) -> List<Key> {
  // The cuts come in no order, so it's worth loading the segments first unless few will be read.
  if keys.size > @segments.size / 8 {
    for k in 0..@segments.size by 4 { @segments.prefetch(k) }
  }

  keys.parallel_chunks(
    chunk_size,
    (_, edit chunk) => @layout.make_keys(@segments, @found, edit chunk),
  )
  numbers.sort_ints(edit keys)
  keys
}

// Returns the keys' points without repeats, and each segment's bounds among them.
simd fn Block.write(self, keys: [Key]) -> (List<ExactPoint>, List<Int>) {
  var points = List<ExactPoint>(), bounds = List.filled(@segments.size + 1, 0), at = 0
  points.reserve_exact(keys.size)
  while at < keys.size {
    if keys.get(at + lookahead) is some(later) { mentions.prefetch(@found, @layout.mention(later)) }
    key = keys[at]
    if at == 0 or not @layout.is_tie(keys[at - 1], key) {
      points.push(@point(key))
      at += 1
    } else if @point(key) == points[points.size - 1] {
      at += 1
    } else {
      points.pop()
      at += @write_tie(keys[at - 1..], edit points) - 1
    }

    bounds[@layout.place(key) + 1] = points.size
  }

  // A segment with no cuts ends where the one before it does.
  var end = 0
  for edit bound in bounds {
    end = max(end, bound)
    bound = end
  }

  if points.size < keys.size / 4 { points.shrink_to_fit() }
  (points, bounds)
}

// Writes the points of the first keys, which tie, in their exact order. Returns how many keys tie.
fn Block.write_tie(self, keys: [Key], edit out: List<ExactPoint>) -> Int {
  var tied = 1
  while tied < keys.size and @layout.is_tie(keys[tied - 1], keys[tied]) { tied += 1 }

  segment = @segments[@layout.place(keys[0])]
  var points = keys[..tied].map(key => @point(key))
  points.sort_with((a, b) => is_nearer(segment, a, b))
  points.dedup()
  out.append(points)
  tied
}

inline fn Block.point(self, key: Key) -> ExactPoint { point_of(@found, @layout.mention(key)) }
