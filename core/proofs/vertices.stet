// Shows that no end or crossing is left without its vertex.

part of vertices

// Whether the list has the vertex for two segments' crossing, if they cross.
pub spec fn has_crossing(vertices: [Point], a: Segment, b: Segment) -> Bool {
  if cell.of_crossing(a, b) is some(vertex) { vertices.has(vertex) } else { true }
}

spec fn has_ends(vertices: [Point], segments: [Segment]) -> Bool {
  every segment in segments { vertices.has(segment.start) and vertices.has(segment.end) }
}

spec fn has_key(vertices: [Point], segments: [Segment], own: [Segment], key: Key) -> Bool {
  (place, id) = (place_of_first(key), id_of_second(key))
  0 <= place < own.size and id < segments.size and has_crossing(vertices, own[place], segments[id])
}

// Whether the list has a segment's ends, and each crossing that was found with a later one.
pub spec fn has_own(vertices: [Point], segments: [Segment], found: Pairs, i: Int) -> Bool {
  opaque

  0 <= i < segments.size <= 1 << 32
    and vertices.has(segments[i].start)
    and vertices.has(segments[i].end)
    and every j in i + 1..segments.size {
      if found.stores(u32(i), u32(j)) { has_crossing(vertices, segments[i], segments[j]) }
    }
}

proof fn a_block_has_them(
  vertices: [Point],
  segments: [Segment],
  own: [Segment],
  keys: [Key],
  found: Pairs,
  i: Int,
) {
  require 0 <= i < segments.size <= 1 << 32
  require own.get(found.blocks.place_of(u32(i))) == segments[i]
  require has_ends(vertices, own), every key in keys { has_key(vertices, segments, own, key) }
  require every j: u32 {
    if found.stores(u32(i), j) {
      any key in keys { pairs.is_key_of(key, found.blocks, u32(i), j) }
    }
  }

  claim has_own(vertices, segments, found, i)
}

proof fn more_have_them(fewer: [Point], more: [Point], segments: [Segment], found: Pairs, i: Int) {
  require has_own(fewer, segments, found, i), every vertex in fewer { more.has(vertex) }

  claim has_own(more, segments, found, i)
}
