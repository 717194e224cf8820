// Cleans a drawing into a network of whole points. The method is known as snap rounding.

import ./geometry { Point, Segment }
import ./search { Tuning }
import ./vertices { find_vertices }

// A drawing as edges that meet only at their ends. A vertex's number is its place in the list.
pub type Network {
  pub readonly segment_count: Size,
  pub readonly vertices: List<Point>,  // These are sorted by x, and then by y.
}

pub fn build_network(segments: [Segment], tuning: Tuning = Tuning {}) -> Network {
  points = find_vertices(segments, search.find_pairs(segments, tuning))
  Network { segment_count: segments.size, vertices: points }
}
