// Lists the points at which each segment has to be cut.

import hint
import parallel
import sorted/numbers
import ./batch { Blocks }
import ./exact { ExactPoint, is_nearer, rough_share }
import ./geometry { Segment }
import ./intersection { Intersection }
import ./mentions { Mention, Mentions, id_of, point_of }

// The cut points of every segment in a drawing.
pub type CutPoints { pub readonly segment_count: Size, blocks: Blocks, cuts: List<BlockCuts> }

// The points of the block's kth segment are `points[bounds[k]..bounds[k + 1]]`.
data BlockCuts { points: List<ExactPoint>, bounds: List<Int> }

// Returns the cut points of the segment at this place in the list, in order from its start to its
// end. Each is there once, however many segments meet there, and the segment's own ends never are.
pub fn CutPoints.along(self, segment: Int) -> [ExactPoint] {
  require 0 <= segment < @segment_count

  block = @cuts[@blocks.holding(u32(segment))]
  k = Int(@blocks.place_of(u32(segment)))
  block.points[block.bounds[k]..block.bounds[k + 1]]
}

pub fn find_cut_points(segments: [Segment], found: [Intersection]) -> CutPoints {
  blocks = Blocks.of(segments.size)
  all = Mentions.of(segments, found, blocks)
  layout = Layout(blocks, found)
  cuts = parallel.filled_by(blocks.count, k => {
    own = segments.chunk_up_to(k, 1 << blocks.bits)
    var keys = all.of_block(k)
    make_keys(own, found, layout, edit keys)
    numbers.sort_ints(edit keys)
    settle_ties(own, found, layout, edit keys)
    BlockCuts { points: points_of(found, layout, keys), bounds: bounds_of(own.size, layout, keys) }
  })

  CutPoints { segment_count: segments.size, blocks, cuts }
}

// A block's cuts are sorted as numbers. From the top, one has its segment's place in the block, a
// spare bit, roughly how far along the segment it is, and its mention.
type Key = Int
type Bits = Int where 0 <= it < 63
data Layout { blocks: Blocks, mention_bits: Bits, share_bits: Bits, place_shift: Bits }

fn Layout.new(blocks: Blocks, found: [Intersection]) -> Layout {
  mention_bits = mentions.bits_for(found)
  share_bits = min(62 - blocks.bits - mention_bits, 40)
  Layout { blocks, mention_bits, share_bits, place_shift: mention_bits + share_bits + 1 }
}

inline fn Layout.mention(self, key: Key) -> Mention { key & ((1 << @mention_bits) - 1) }

inline fn Layout.place(self, key: Key) -> Int { key >> @place_shift }

// A share can be rounded either way, so keys that are a step apart may be in the wrong order.
inline fn Layout.is_tie(self, key: Key, next: Key) -> Bool {
  (next >> @mention_bits) - (key >> @mention_bits) <= 1
}

// How many cuts ahead to ask for an intersection, since they're scattered through memory.
const lookahead = 32

// Turns mentions into keys.
fn make_keys(segments: [Segment], found: [Intersection], layout: Layout, edit keys: [Key]) {
  hint.no_inline()
  most = (1 << layout.share_bits) - 1
  for at in 0..keys.size {
    if keys.get(at + lookahead) is some(later) { mentions.prefetch(found, later) }
    mention = keys[at]
    place = Int(layout.blocks.place_of(id_of(found, mention)))
    share =
      (rough_share(segments[place], point_of(found, mention)) * F64(most)).to_int_clamped(0, most)
    keys[at] = (place << layout.place_shift) | (share << layout.mention_bits) | mention
  }
}

// Puts cuts that are too close for their keys in their exact order, and removes repeats.
fn settle_ties(segments: [Segment], found: [Intersection], layout: Layout, edit keys: List<Key>) {
  hint.no_inline()
  var kept = 0, start = 0, tied = List<Key>()
  for end in 1..=keys.size {
    if end < keys.size and layout.is_tie(keys[end - 1], keys[end]) { continue }

    if end - start == 1 {
      keys[kept] = keys[start]
      kept += 1
    } else {
      segment = segments[layout.place(keys[start])]
      tied.clear()
      tied.extend(keys[start..end])
      tied.sort_with(
        (a, b) => is_nearer(
          segment,
          point_of(found, layout.mention(a)),
          point_of(found, layout.mention(b)),
        )
      )
      tied.dedup_by(key => point_of(found, layout.mention(key)))
      for key in tied {
        keys[kept] = key
        kept += 1
      }
    }

    start = end
  }

  keys.truncate(kept)
}

fn points_of(found: [Intersection], layout: Layout, keys: [Key]) -> List<ExactPoint> {
  hint.no_inline()
  List.filled_by(keys.size, at => {
    if keys.get(at + lookahead) is some(later) { mentions.prefetch(found, layout.mention(later)) }
    point_of(found, layout.mention(keys[at]))
  })
}

fn bounds_of(segment_count: Size, layout: Layout, keys: [Key]) -> List<Int> {
  hint.no_inline()
  var bounds = List.filled(segment_count + 1, 0)
  for at, key in keys { bounds[layout.place(key) + 1] = at + 1 }

  var end = 0
  for edit bound in bounds {
    end = max(end, bound)
    bound = end
  }

  bounds
}
