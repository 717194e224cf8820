// Cleans a drawing into a network of whole points. The method is known as snap rounding.

import ./geometry { Point, Segment }
import ./groups { Groups }
import ./routes { find_routes }
import ./search { Tuning }
import ./vertices { find_vertices }

// A drawing as edges that meet only at their ends. A vertex's number is its place in the list.
pub type Network {
  pub readonly segment_count: Size,
  pub readonly vertices: List<Point>,  // These are sorted by x, and then by y.
  routes: Groups<Int>,
}

// Returns the numbers of the vertices whose cells the segment at this place in the list reaches, in
// order from its start to its end.
pub fn Network.route(self, segment: Int) -> [Int] {
  require 0 <= segment < @segment_count

  @routes.group(segment)
}

pub fn build_network(segments: [Segment], tuning: Tuning = Tuning {}) -> Network {
  points = find_vertices(segments, search.find_pairs(segments, tuning))
  routes = find_routes(segments, points, tuning)
  Network { segment_count: segments.size, vertices: points, routes }
}
