// A copy is a segment with the same two ends as another, either way round.

import parallel
import ./geometry { Segment, rank, rightward }

// Returns each segment once, pointing right, however many copies of it there are.
pub fn without_copies(segments: [Segment]) -> List<Segment> {
  claim result.size <= segments.size
  claim every segment in segments { result.has(rightward(segment)) }
  claim every j in 0..result.size {
    every i in 0..j { rightward(result[i]) != rightward(result[j]) }
  }

  var distinct = parallel.map(segments, segment => rightward(segment))
  parallel.sort_by(edit distinct, segment => (rank(segment.start), rank(segment.end)))
  distinct.dedup()
  distinct
}
