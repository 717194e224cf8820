// Finds which intersections cut which segments.

import parallel
import ./batch { Batch, Blocks }
import ./exact { ExactPoint }
import ./geometry { Point, Segment, has_end }
import ./intersection { Intersection }
import ./terms { is_end }

// Says that an intersection cuts one of its segments. It's the intersection's place in the list,
// followed by two flags.
pub type Mention = Int

const flag_bits = 2
const cuts_second = 1     // Otherwise it cuts the first.
const at_overlap_end = 2  // Otherwise it's at an overlap's start, or at the only point.

// How many bits it takes to mention any of these.
pub fn bits_for(found: [Intersection]) -> Int {
  claim every mention: Mention {
    if is_mention(found, mention) { mention < 1 << result }
  }

  found.size.bit_width() + flag_bits
}

pub spec fn is_mention(found: [Intersection], mention: Int) -> Bool {
  mention >= 0 and mention >> flag_bits < found.size
}

// How many mentions ahead to ask for an intersection, since they're scattered through memory.
pub const lookahead = 64

pub inline fn prefetch(found: [Intersection], mention: Mention) {
  found.prefetch(mention >> flag_bits)
}

pub inline fn id_of(found: [Intersection], mention: Mention) -> u32 {
  each = found[mention >> flag_bits]
  if mention & cuts_second == 0 { each.first } else { each.second }
}

pub inline fn point_of(found: [Intersection], mention: Mention) -> ExactPoint {
  match found[mention >> flag_bits].meeting {
    :cross(point) => point
    :touch(point) => ExactPoint.of(point)
    :overlap(stretch) =>
      ExactPoint.of(if mention & at_overlap_end == 0 { stretch.start } else { stretch.end })
  }
}

const batch_size = 1 << 16

// The mentions of each block's segments. Those in a batch count from its first intersection, so
// that they fit in a u32.
pub type Mentions { batches: List<Batch<u32>> }

pub fn Mentions.of(segments: [Segment], found: [Intersection], blocks: Blocks) -> Mentions {
  batches = parallel.filled_by(found.size.ceil_div(batch_size), k => {
    batch_of(segments, found.chunk_up_to(k, batch_size), blocks)
  })

  Mentions { batches }
}

fn batch_of(segments: [Segment], found: [Intersection], blocks: Blocks) -> Batch<u32> {
  cuts = Unsorted.of(segments, found, blocks)
  Batch.of(cuts.mentions, cuts.buckets, blocks.count)
}

// Whether a mention is of a crossing, or else of a touch or an overlap's end that isn't an end of
// the segment.
spec fn is_cut(segments: [Segment], found: [Intersection], mention: Int) -> Bool {
  each = found.get(mention / 4) else return false
  segment = segments.get(if mention % 2 == 0 { each.first } else { each.second }) else return false
  match each.meeting {
    :cross(_) => mention % 4 < 2
    :touch(point) => mention % 4 < 2 and not is_end(segment, point)
    :overlap(stretch) =>
      not is_end(segment, if mention % 4 < 2 { stretch.start } else { stretch.end })
  }
}

fn Unsorted.of(segments: [Segment], found: [Intersection], blocks: Blocks) -> Unsorted {
  require found.size <= batch_size

  claim every mention: u32 {
    result.mentions.has(mention) == is_cut(segments, found, mention)
  }

  var cuts = Unsorted { blocks }
  cuts.mentions.reserve_exact(2 * found.size)
  cuts.buckets.reserve_exact(2 * found.size)
  for at, each in found {
    invariant every other: u32 {
      cuts.mentions.has(other) == (other < 4 * at and is_cut(segments, found, other))
    }

    found.prefetch(at + lookahead)
    if max(each.first, each.second) >= segments.size {
      panic("an intersection names a segment that isn't in the list")
    }

    mention = u32(at << flag_bits)
    match each.meeting {
      :cross(_) => {
        cuts.add(each.first, mention)
        cuts.add(each.second, mention | cuts_second)
      }
      :touch(point) => cuts.add_unless_end(segments, each, point, mention)
      :overlap(stretch) => {
        cuts.add_unless_end(segments, each, stretch.start, mention)
        cuts.add_unless_end(segments, each, stretch.end, mention | at_overlap_end)
      }
    }
  }

  cuts
}

// A batch's mentions, and the block of the segment that each one cuts.
data Unsorted { blocks: Blocks, mentions: List<u32> = [], buckets: List<u16> = [] }

inline fn Unsorted.add(edit self, id: u32, mention: u32) {
  @mentions.push(mention)
  @buckets.push(@blocks.holding(id))
}

inline fn Unsorted.add_unless_end(
  edit self,
  segments: [Segment],
  each: Intersection,
  point: Point,
  mention: u32,
) {
  if not has_end(segments[each.first], point) { @add(each.first, mention) }
  if not has_end(segments[each.second], point) { @add(each.second, mention | cuts_second) }
}

// Returns how many mentions come before each block's, and then how many there are in all.
pub fn Mentions.bounds(self, blocks: Blocks) -> List<Int> {
  batch.collected_bounds(@batches, blocks.count)
}

pub simd fn Mentions.of_block(self, block: Int) -> List<Mention> {
  per_batch = batch_size << flag_bits
  batch.collect_as(@batches, block, (number, mention) => (number * per_batch) | mention)
}
