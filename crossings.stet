// Finds all intersections among line segments with integer endpoints, without rounding.

pub module

import ./core/cuts
import ./core/edges
import ./core/exact
import ./core/geometry
import ./core/intersection
import ./core/listing
import ./core/loose
import ./core/networks
import ./core/routes
import ./core/search
import ./core/vertices { find_vertices, has_crossing }

pub type Point = geometry.Point
pub type Segment = geometry.Segment
pub type ExactPoint = exact.ExactPoint
pub type Meeting = intersection.Meeting
pub type Intersection = intersection.Intersection
pub type CutPoints = cuts.CutPoints
pub type Network = networks.Network
pub type Edge = edges.Edge
pub type Source = edges.Source

// Whether a network's lines bend to its dots, which are the segments that are a single point.
pub type Dots = attached | loose

// Returns how two segments meet, or none if they have no point in common.
pub fn meeting(a: Segment, b: Segment) -> Meeting? {
  claim never panics

  intersection.meeting(a, b)
}

// Returns every pair of segments that meet, once each, sorted by `first` and then by `second`.
pub fn intersections(segments: [Segment]) -> List<Intersection> {
  require segments.size <= 1 << 32  // A segment's place has to fit in a u32.

  claim every j in 0..segments.size {
    every i in 0..j {
      if meeting(segments[i], segments[j]) is not none { listing.is_listed(result, i, j) }
    }
  }

  // These two rest on checks that are made as the list is written, and that panic if they fail.
  claim every each in result { each.is_true_of(segments) }
  claim intersection.are_sorted(result)

  listing.list_intersections(segments, search.find_pairs(segments))
}

// Returns the points inside each segment where it's crossed or touched, or where an overlap begins
// or ends. `found` has to come from `intersections(segments)`, but you may leave some of it out.
pub fn cut_points(segments: [Segment], found: [Intersection]) -> CutPoints {
  cuts.find_cut_points(segments, found)
}

// Cleans a drawing into edges that have whole coordinates, and meet only at their ends. Each end
// and crossing is rounded to a vertex, and each segment is bent to every vertex whose cell it
// reaches.
//
// With `dots: :loose`, no line is bent to a vertex that only dots make. Such a vertex has no edges,
// unless it lies exactly on one, which it then splits.
pub fn network(segments: [Segment], dots: Dots = :attached) -> Network {
  require segments.size <= 1 << 32  // A segment's place has to fit in a u32.

  claim every at in 1..result.vertices.size { result.vertices[at - 1] < result.vertices[at] }
  claim every i, segment in segments {
    result.vertices.has(segment.start)
      and result.vertices.has(segment.end)
      and every j in i + 1..segments.size { has_crossing(result.vertices, segment, segments[j]) }
  }

  match dots {
    :attached => {
      points = find_vertices(segments)
      networks.build_network(routes.find_routes(segments, points), points)
    }
    :loose => {
      marked = loose.mark_vertices(segments)
      networks.build_network(loose.find_loose_routes(segments, marked), marked.points)
    }
  }
}
