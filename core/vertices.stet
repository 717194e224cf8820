// Finds the whole points whose cells hold an end or a crossing.

import parallel
import ./cell
import ./geometry { Point, Segment, contact, rank }
import ./pairs { Pairs, id_of_second, place_of_first }

// Returns each vertex once, sorted by x and then by y. `found` has the pairs that meet.
pub fn find_vertices(segments: [Segment], found: Pairs) -> List<Point> {
  claim every at in 1..result.size { result[at - 1] < result[at] }

  var vertices =
    parallel.filled_by(found.blocks.count, block => of_block(segments, found, block)).flatten()
  parallel.sort_by_int(edit vertices, vertex => rank(vertex))
  vertices.dedup()
  vertices.shrink_to_fit()
  vertices
}

// Returns the ends of a block's segments, and the vertices where they cross later ones. Most
// repeats are within a block, so they're dropped here, on many threads.
fn of_block(segments: [Segment], found: Pairs, block: Int) -> List<Point> {
  own = segments.chunk_up_to(block, 1 << found.blocks.bits)
  var vertices = List<Point>()
  for segment in own { vertices.extend([segment.start, segment.end]) }
  keys = found.sorted_keys(block)
  for at, key in keys {
    if keys.get(at + 32) is some(later) { segments.prefetch(id_of_second(later)) }
    first = own[place_of_first(key)]
    if contact(first, segments[id_of_second(key)]) is :cross(share) {
      vertices.push(cell.holding(first, share))
    }
  }

  vertices.sort_by_int(vertex => rank(vertex))
  vertices.dedup()
  vertices.shrink_to_fit()
  vertices
}
