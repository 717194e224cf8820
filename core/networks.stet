// Cleans a drawing into a network of whole points. The method is known as snap rounding.

import ./angles { edges_around }
import ./edges { Edge, Source, find_edges }
import ./geometry { Point }
import ./groups { Groups }

// A drawing as edges that meet only at their ends. A vertex's or an edge's number is its place in
// its list.
pub type Network {
  pub readonly segment_count: Size,
  pub readonly vertices: List<Point>,  // These are sorted by x, and then by y.
  pub readonly edges: List<Edge>,      // These are sorted by `first`, and then by `second`.
  routes: Groups<Int>,
  edge_sources: Groups<Source>,
  vertex_edges: Groups<Int>,
}

// Returns the numbers of the vertices whose cells the segment at this place in the list reaches, in
// order from its start to its end. A loose vertex is among them only if it's exactly on the route.
pub fn Network.route(self, segment: Int) -> [Int] {
  require 0 <= segment < @segment_count

  @routes.group(segment)
}

// Returns the segments whose routes use an edge, in rising order.
pub fn Network.sources(self, edge: Int) -> [Source] {
  require 0 <= edge < @edges.size

  @edge_sources.group(edge)
}

// Returns the numbers of the edges at a vertex, by the angle at which they leave it. That runs from
// 0, along +x, through +y to just under a full turn.
pub fn Network.around(self, vertex: Int) -> [Int] {
  require 0 <= vertex < @vertices.size

  @vertex_edges.group(vertex)
}

pub fn build_network(take routes: Groups<Int>, take vertices: List<Point>) -> Network {
  claim result.vertices == old vertices

  segment_count = routes.bounds.size - 1
  (edges, edge_sources) = find_edges(routes, vertices.size)
  vertex_edges = edges_around(vertices, edges)
  Network { segment_count, vertices, edges, routes, edge_sources, vertex_edges }
}
