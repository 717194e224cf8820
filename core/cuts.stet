// Lists the points at which each segment has to be cut.

import parallel
import ./buckets { Buckets }
import ./exact { ExactPoint, is_nearer, rough_distance }
import ./geometry { Point, Segment }
import ./intersection { Intersection, Meeting }

// Neighboring segments are handled together, in at most this many blocks.
const most_blocks = 1024

// The cut points of every segment in a drawing.
pub type CutPoints { pub readonly segment_count: Size, block_size: Size, blocks: List<Block> }

// The points of the block's kth segment are `points[bounds[k]..bounds[k + 1]]`.
data Block { points: List<ExactPoint>, bounds: List<Int> }

// Returns the cut points of the segment at this place in the list, in order from its start to its
// end. Each is there once, however many segments meet there, and the segment's own ends never are.
pub fn CutPoints.along(self, segment: Int) -> [ExactPoint] {
  require 0 <= segment < @segment_count

  block = @blocks[segment / @block_size]
  k = segment % @block_size
  block.points[block.bounds[k]..block.bounds[k + 1]]
}

// Says that a segment is one of the two in `found[at]`.
data Mention { segment: u32, at: Int }

pub fn find_cut_points(segments: [Segment], found: [Intersection]) -> CutPoints {
  block_size = segments.size / most_blocks + 1
  block_count = segments.size.ceil_div(block_size)
  mentions = Buckets<Mention>.fill(block_count, found.size, (at, edit lists) => {
    for segment in [found[at].first, found[at].second] {
      if segment >= segments.size {
        panic("an intersection names a segment that isn't in the list")
      }

      lists[segment / block_size].push(Mention { segment, at })
    }
  })

  blocks = parallel.filled_by(block_count, k => {
    Block.of(segments.chunk_up_to(k, block_size), k * block_size, mentions.contents(k), found)
  })

  CutPoints { segment_count: segments.size, block_size, blocks }
}

fn Block.of(
  segments: [Segment],
  first_id: Int,
  take mentions: List<Mention>,
  found: [Intersection],
) -> Block {
  mentions.sort_by_int(mention => mention.segment)
  var points = List<ExactPoint>(), bounds: List<Int> = [0], cuts = List<Cut>(), next = 0
  for k, segment in segments {
    cuts.clear()
    while mentions.get(next) is some(mention) and mention.segment == first_id + k {
      if mentions.get(next + 16) is some(later) { found.prefetch(later.at) }
      add_cuts(segment, found[mention.at].meeting, edit cuts)
      next += 1
    }

    cuts.sort_with((a, b) => {
      if a.distance != b.distance {
        a.distance < b.distance
      } else {
        is_nearer(segment, a.point, b.point)
      }
    })

    for i, cut in cuts {
      if i == 0 or cut.point != cuts[i - 1].point { points.push(cut.point) }
    }

    bounds.push(points.size)
  }

  Block { points, bounds }
}

// The distance is rough, but settles nearly every comparison.
data Cut { distance: Int, point: ExactPoint }

fn Cut.new(segment: Segment, point: ExactPoint) -> Cut {
  Cut { distance: rough_distance(segment, point), point }
}

fn add_cuts(segment: Segment, meeting: Meeting, edit cuts: List<Cut>) {
  match meeting {
    :cross(point) => cuts.push(Cut(segment, point))
    :touch(point) => add_unless_end(segment, point, edit cuts)
    :overlap(stretch) => {
      add_unless_end(segment, stretch.start, edit cuts)
      add_unless_end(segment, stretch.end, edit cuts)
    }
  }
}

fn add_unless_end(segment: Segment, point: Point, edit cuts: List<Cut>) {
  if point != segment.start and point != segment.end {
    cuts.push(Cut(segment, ExactPoint.of(point)))
  }
}
