// Says what a list of vertices promises, and shows that no end or crossing is left without one.

part of vertices

import ../geometry { Share, contact, rightward }

// Whether they're sorted by x and then by y, with none twice.
pub spec fn are_in_order(vertices: [Point]) -> Bool {
  every at in 1..vertices.size { vertices[at - 1] < vertices[at] }
}

// Whether the list has the vertex for two segments' crossing, if they cross.
pub spec fn has_crossing(vertices: [Point], a: Segment, b: Segment) -> Bool {
  if cell.of_crossing(a, b) is some(vertex) { vertices.has(vertex) } else { true }
}

pub spec fn has_crossings(vertices: [Point], segments: [Segment]) -> Bool {
  every i, segment in segments {
    every j in i + 1..segments.size { has_crossing(vertices, segment, segments[j]) }
  }
}

spec fn has_ends(vertices: [Point], segments: [Segment]) -> Bool {
  every segment in segments { vertices.has(segment.start) and vertices.has(segment.end) }
}

spec fn has_crossing_of_key(
  vertices: [Point],
  segments: [Segment],
  own: [Segment],
  key: Key,
) -> Bool {
  (place, id) = (place_of_first(key), id_of_second(key))
  0 <= place < own.size and id < segments.size and has_crossing(vertices, own[place], segments[id])
}

// Whether the list has the ends of segment i, and each crossing that was found with a later one.
pub spec fn has_vertices_on(vertices: [Point], segments: [Segment], found: Pairs, i: Int) -> Bool {
  opaque

  0 <= i < segments.size <= 1 << 32
    and vertices.has(segments[i].start)
    and vertices.has(segments[i].end)
    and every j in i + 1..segments.size {
      if found.stores(u32(i), u32(j)) { has_crossing(vertices, segments[i], segments[j]) }
    }
}

proof fn a_block_has_the_vertices_on(
  vertices: [Point],
  segments: [Segment],
  own: [Segment],
  keys: [Key],
  found: Pairs,
  i: Int,
) {
  require 0 <= i < segments.size <= 1 << 32
  require own.get(found.blocks.place_of(u32(i))) == segments[i]
  require has_ends(vertices, own),
    every key in keys { has_crossing_of_key(vertices, segments, own, key) }
  require every j: u32 {
    if found.stores(u32(i), j) {
      any key in keys { pairs.is_key_of(key, found.blocks, u32(i), j) }
    }
  }

  claim has_vertices_on(vertices, segments, found, i)
}

proof fn a_longer_list_has_the_vertices_on(
  fewer: [Point],
  more: [Point],
  segments: [Segment],
  found: Pairs,
  i: Int,
) {
  require has_vertices_on(fewer, segments, found, i), every vertex in fewer { more.has(vertex) }

  claim has_vertices_on(more, segments, found, i)
}

proof fn the_pairs_give_every_vertex(vertices: [Point], segments: [Segment], found: Pairs) {
  require every i in 0..segments.size { has_vertices_on(vertices, segments, found, i) }
  require every j in 0..segments.size {
    every i in 0..j { search.is_found(segments, i, j, found) }
  }

  claim has_ends(vertices, segments) and has_crossings(vertices, segments)
}

proof fn copies_add_no_vertex(vertices: [Point], distinct: [Segment], segments: [Segment]) {
  require has_ends(vertices, distinct), has_crossings(vertices, distinct)
  require every segment in segments { distinct.has(rightward(segment)) }

  claim has_ends(vertices, segments) and has_crossings(vertices, segments)

  prove every a in distinct {
    every b in distinct { has_crossing(vertices, a, b) }
  } by {
    order_doesnt_move_a_crossing(a, b)
  }

  prove every a in segments {
    every b in segments { has_crossing(vertices, a, b) }
  } by {
    direction_doesnt_move_a_crossing(a, b)
  }
}

proof fn order_doesnt_move_a_crossing(a: Segment, b: Segment) {
  claim cell.of_crossing(a, b) == cell.of_crossing(b, a)
  claim if a == b { cell.of_crossing(a, b) is none }

  if contact(a, b) is :cross(of_a)
      and contact(b, a) is :cross(of_b)
      and cell.of_crossing(a, b) is some(p)
      and cell.of_crossing(b, a) is some(q) {
    prove scaled(a.start.x, a.end.x, of_a) == scaled(b.start.x, b.end.x, of_b)
    prove scaled(a.start.y, a.end.y, of_a) == scaled(b.start.y, b.end.y, of_b)
    one_cell_holds_it(scaled(a.start.x, a.end.x, of_a), of_a.whole, p.x, q.x)
    one_cell_holds_it(scaled(a.start.y, a.end.y, of_a), of_a.whole, p.y, q.y)
  }
}

// A coordinate of a crossing, times `share.whole`.
spec fn scaled(from: Int, to: Int, share: Share) -> Int {
  from * share.whole + (to - from) * share.along
}

// The fraction is n / d.
proof fn one_cell_holds_it(n: Int, d: Int, center: Int, other: Int) {
  require -d <= 2 * (n - center * d) < d, -d <= 2 * (n - other * d) < d

  claim center == other
}

proof fn direction_doesnt_move_a_crossing(a: Segment, b: Segment) {
  claim cell.of_crossing(a, b) == cell.of_crossing(rightward(a), rightward(b))

  // Each takes its turn at being the second.
  the_second_may_be_reversed(a, b)
  order_doesnt_move_a_crossing(a, rightward(b))
  the_second_may_be_reversed(rightward(b), a)
  order_doesnt_move_a_crossing(rightward(b), rightward(a))
}

proof fn the_second_may_be_reversed(a: Segment, b: Segment) {
  claim cell.of_crossing(a, b) == cell.of_crossing(a, rightward(b))
}
