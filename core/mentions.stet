// Finds which intersections cut which segments.

import parallel
import ./batch { Batch, Blocks }
import ./exact { ExactPoint }
import ./geometry { Point, Segment }
import ./intersection { Intersection }

// Says that an intersection cuts one of its segments. It's the intersection's place in the list,
// followed by two flags.
pub type Mention = Int

const flag_bits = 2
const cuts_second = 1     // Otherwise it cuts the first.
const at_overlap_end = 2  // Otherwise it's at an overlap's start, or at the only point.

// How many bits it takes to mention any of these.
pub fn bits_for(found: [Intersection]) -> Int { found.size.bit_width() + flag_bits }

// How many mentions ahead to ask for an intersection, since they're scattered through memory.
pub const lookahead = 64

pub inline fn prefetch(found: [Intersection], mention: Mention) {
  found.prefetch(mention >> flag_bits)
}

pub inline fn id_of(found: [Intersection], mention: Mention) -> u32 {
  each = found[mention >> flag_bits]
  if mention & cuts_second == 0 { each.first } else { each.second }
}

pub inline fn point_of(found: [Intersection], mention: Mention) -> ExactPoint {
  match found[mention >> flag_bits].meeting {
    :cross(point) => point
    :touch(point) => ExactPoint.of(point)
    :overlap(stretch) =>
      ExactPoint.of(if mention & at_overlap_end == 0 { stretch.start } else { stretch.end })
  }
}

const batch_size = 1 << 16

// The mentions of each block's segments. Those in a batch count from its first intersection, so
// that they fit in a u32.
pub type Mentions { batches: List<Batch<u32>> }

pub fn Mentions.of(segments: [Segment], found: [Intersection], blocks: Blocks) -> Mentions {
  batches = parallel.filled_by(found.size.ceil_div(batch_size), k => {
    batch_of(segments, found.chunk_up_to(k, batch_size), blocks)
  })

  Mentions { batches }
}

fn batch_of(segments: [Segment], found: [Intersection], blocks: Blocks) -> Batch<u32> {
  require found.size <= batch_size

  var mentions = List<u32>(), buckets = List<u16>()
  mentions.reserve_exact(2 * found.size)
  buckets.reserve_exact(2 * found.size)
  for at, each in found {
    found.prefetch(at + lookahead)
    if max(each.first, each.second) >= segments.size {
      panic("an intersection names a segment that isn't in the list")
    }

    mention = u32(at << flag_bits)
    match each.meeting {
      :cross(_) => {
        mentions.extend([mention, mention | cuts_second])
        buckets.extend([blocks.holding(each.first), blocks.holding(each.second)])
      }
      :touch(point) =>
        add_unless_end(segments, blocks, each, point, mention, edit mentions, edit buckets)
      :overlap(stretch) => {
        add_unless_end(segments, blocks, each, stretch.start, mention, edit mentions, edit buckets)
        add_unless_end(
          segments,
          blocks,
          each,
          stretch.end,
          mention | at_overlap_end,
          edit mentions,
          edit buckets,
        )
      }
    }
  }

  Batch.of(mentions, buckets, blocks.count)
}

inline fn add_unless_end(
  segments: [Segment],
  blocks: Blocks,
  each: Intersection,
  point: Point,
  mention: u32,
  edit mentions: List<u32>,
  edit buckets: List<u16>,
) {
  if not has_end(segments[each.first], point) {
    mentions.push(mention)
    buckets.push(blocks.holding(each.first))
  }

  if not has_end(segments[each.second], point) {
    mentions.push(mention | cuts_second)
    buckets.push(blocks.holding(each.second))
  }
}

inline fn has_end(segment: Segment, point: Point) -> Bool {
  (start, end) = (segment.start, segment.end)
  Int((point.x ^ start.x) | (point.y ^ start.y)) * ((point.x ^ end.x) | (point.y ^ end.y)) == 0
}

pub fn Mentions.bounds(self, blocks: Blocks) -> List<Int> {
  batch.collected_bounds(@batches, blocks.count)
}

pub simd fn Mentions.of_block(self, block: Int) -> List<Mention> {
  batch.collect_as(
    @batches,
    block,
    (number, mention) => (number * (batch_size << flag_bits)) | mention,
  )
}
