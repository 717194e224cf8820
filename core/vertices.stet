// Finds the whole points whose cells hold an end or a crossing.

part proofs/vertices

import parallel
import ./cell
import ./copies { without_copies }
import ./geometry { Point, Segment, rank }
import ./pairs { Key, Pairs, id_of_second, place_of_first }
import ./search

// Returns each vertex once, sorted by x and then by y.
pub fn find_vertices(segments: [Segment]) -> List<Point> {
  require segments.size <= 1 << 32

  claim are_in_order(result) and has_ends(result, segments) and has_crossings(result, segments)

  // Copies make no vertices of their own, and every two of them would be a pair.
  distinct = without_copies(segments)
  found = search.find_pairs(distinct)
  vertices = of_pairs(distinct, found)
  proof the_pairs_give_every_vertex(vertices, distinct, found)
  proof copies_add_no_vertex(vertices, distinct, segments)
  vertices
}

// `found` has the pairs that meet.
fn of_pairs(segments: [Segment], found: Pairs) -> List<Point> {
  require segments.size <= min(found.blocks.count << found.blocks.bits, 1 << 32)

  claim are_in_order(result)
  claim every i in 0..segments.size { has_vertices_on(result, segments, found, i) }

  in_blocks = parallel.filled_by(found.blocks.count, block => of_block(segments, found, block))
  vertices = sorted_without_repeats(in_blocks.flatten())

  prove every i in 0..segments.size { has_vertices_on(vertices, segments, found, i) } by {
    a_longer_list_has_the_vertices_on(
      in_blocks[i >> found.blocks.bits],
      vertices,
      segments,
      found,
      i,
    )
  }

  vertices
}

// Returns the ends of a block's segments, and the vertices where they cross later ones. Most
// repeats are within a block, so they're dropped here, on many threads.
fn of_block(segments: [Segment], found: Pairs, block: Int) -> List<Point> {
  claim every i in 0..segments.size {
    if segments.size <= 1 << 32 and i >> found.blocks.bits == block {
      has_vertices_on(result, segments, found, i)
    }
  }

  own = segments.chunk_up_to(block, 1 << found.blocks.bits)
  keys = found.sorted_keys(block)
  vertices = ends_and_crossings(segments, own, keys)
  prove every i in 0..segments.size {
    if segments.size <= 1 << 32 and i >> found.blocks.bits == block {
      has_vertices_on(vertices, segments, found, i)
    }
  } by {
    a_block_has_the_vertices_on(vertices, segments, own, keys, found, i)
  }

  vertices
}

fn ends_and_crossings(segments: [Segment], own: [Segment], keys: [Key]) -> List<Point> {
  claim has_ends(result, own)
    and every key in keys { has_crossing_of_key(result, segments, own, key) }

  var vertices = List<Point>()
  for segment in own {
    vertices.push(segment.start)
    vertices.push(segment.end)
  }

  for at, key in keys {
    invariant has_ends(vertices, own)
    invariant every k in 0..at { has_crossing_of_key(vertices, segments, own, keys[k]) }

    if keys.get(at + 32) is some(later) { segments.prefetch(id_of_second(later)) }
    if cell.of_crossing(own[place_of_first(key)], segments[id_of_second(key)]) is some(vertex) {
      vertices.push(vertex)
    }
  }

  sorted_without_repeats(vertices)
}

pub fn sorted_without_repeats(take vertices: List<Point>) -> List<Point> {
  claim are_in_order(result)
  claim every vertex in old vertices { result.has(vertex) }

  parallel.sort_by_int(edit vertices, vertex => rank(vertex))
  vertices.dedup()
  vertices.shrink_to_fit()
  vertices
}
